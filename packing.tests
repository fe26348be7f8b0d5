import random { Rng }
import ./masks { Mask, family_of, mask_of }

fn first_items(count: Size) -> List<Item> { List.filled_by(count, item => Item(item)) }

// Draws up to 8 sets, each of up to 4 of 14 items.
fn drawn_sets(edit rng: Rng) -> List<Mask> {
  var sets = List<Mask>()
  for _ in 0..rng.between(1, 8) {
    var set = 0
    for _ in 0..rng.between(2, 4) { set |= 1 << rng.below(14) }
    sets.push(set)
  }

  sets
}

test "sets are found exactly when trying every choice finds some" {
  set_time_limit(120s)

  // None of the families is joined, or some are, or all, and at once or after a little searching.
  max_pairs = each(0, 200, usual_max_pairs)
  patience = each(0, 2)
  var rng = random.new(1), found_count = 0
  for _ in 0..1500 {
    var choices = List<List<Mask>>()
    for _ in 0..rng.below(7) { choices.push(drawn_sets(edit rng)) }
    items = first_items(14).filter(_ => rng.chance(0.95))

    var unions = Set<Mask>.of([mask_of(first_items(14)) - mask_of(items)])
    for sets in choices { unions = Set.of(masks.disjoint_unions(unions.keys(), sets)) }

    buyers = choices.map(sets => family_of(sets).within(Set.of(items)))
    found = disjoint_sets(buyers, patience, max_pairs)
    expect (found is none) == unions.is_empty()

    sets = found else continue
    found_count += 1
    expect sets.size == choices.size
    for at, set in sets { expect choices[at].has(mask_of(set)) }
    used = sets.flat_map(set => set)
    expect Set.of(used).size == used.size and used.all(item => items.has(item))
  }

  expect 500 < found_count < 1200
}

// Every set is a pair, mostly from one batch, and nearly every item is needed. So fractions of sets
// often do where no whole ones would, and the prices alone don't decide.
test "sets are found exactly when trying every choice finds some, where prices can't tell" {
  set_time_limit(120s)
  max_pairs = each(0, usual_max_pairs)
  patience = each(1, usual_patience)
  var rng = random.new(2), outcomes = Map<Bool, Int>()
  for _ in 0..400 {
    var pairs = List<Mask>(), choices = List<List<Mask>>(), unions = Set<Mask>.of([0])
    batch_size = rng.between(3, 7)
    for a in 0..12 {
      for b in 0..a {
        if rng.chance(if a / batch_size == b / batch_size { 0.9 } else { 0.03 }) {
          pairs.push((1 << a) | (1 << b))
        }
      }
    }

    for _ in 0..rng.between(5, 6) { choices.push(pairs.filter(_ => rng.chance(0.6))) }
    for sets in choices { unions = Set.of(masks.disjoint_unions(unions.keys(), sets)) }

    buyers = choices.map(sets => family_of(sets))
    found = disjoint_sets(buyers, patience, max_pairs)
    expect (found is none) == unions.is_empty()
    if found is some(sets) {
      for at, set in sets { expect choices[at].has(mask_of(set)) }
      expect Set.of(sets.flat_map(set => set)).size == 2 * choices.size
    }

    if attempt(buyers, 1) is :undecided { outcomes.increment(found is none) }
  }

  expect outcomes.size == 2 and outcomes.all((_, count) => count > 10)
}

// Returns every set of `count` of the items.
fn any_of(count: Size, items: [Item]) -> Family {
  any_one = family_of(items.map(item => mask_of([item])))
  var family = family_of([0])
  for _ in 0..count { family = family.join(any_one) }
  family
}

test "a shortage is seen without trying each way to be short" {
  items = first_items(40)
  plenty = List.filled(5, any_of(3, items))
  short = List.filled(12, any_of(2, items[15..]))
  expect disjoint_sets(plenty + short, max_pairs: 0) is not none
  expect disjoint_sets(plenty[1..] + short + short[..1], max_pairs: 0) is none
}

test "odd items are seen to be left over, without trying each way to pair the rest" {
  items = first_items(30)
  batches = List.filled_by(6, batch => items[5 * batch..5 * batch + 5])
  two_of_a_kind = family_of(batches.flat_map(batch => masks.sets_of(any_of(2, batch))))
  expect disjoint_sets(List.filled(12, two_of_a_kind)) is not none
  expect disjoint_sets(List.filled(13, two_of_a_kind)) is none
}

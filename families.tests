import random { Rng }
import ./masks { Mask, disjoint_unions, family_of, mask_of, sets_of, smallest }

// Draws up to 11 sets of 9 items. Most are small, so that many pairs have no item in common.
fn drawn_sets(edit rng: Rng) -> List<Mask> {
  var sets = List<Mask>()
  for _ in 0..rng.below(12) { sets.push(rng.below(512) & rng.below(512)) }
  sets
}

test "a trimmed family has just the sets that contain no other" {
  var rng = random.new(1)
  for _ in 0..2000 {
    sets = drawn_sets(edit rng)
    expect sets_of(family_of(sets).trimmed()) == smallest(sets)
  }
}

test "a join has the unions of sets that share no item" {
  var rng = random.new(2)
  for _ in 0..2000 {
    (left, right) = (drawn_sets(edit rng), drawn_sets(edit rng))
    expect sets_of(family_of(left).join(family_of(right)).trimmed())
      == smallest(disjoint_unions(left, right))
  }
}

test "an item that's dropped from a join still can't be in both sets" {
  var rng = random.new(3)
  for _ in 0..2000 {
    (left, right) = (drawn_sets(edit rng), drawn_sets(edit rng))
    joined = family_of(left).join_as(family_of(right), item => {
      if 2 <= item < 7 { item - 2 } else { none }
    })

    expect sets_of(joined.trimmed())
      == smallest(disjoint_unions(left, right).map(set => set / 4 % 32))
  }
}

test "no set costs less than the cheapest" {
  var rng = random.new(4)
  for _ in 0..2000 {
    family = family_of(drawn_sets(edit rng))
    var prices = List<Price>()
    for _ in 0..9 { prices.push(rng.between(-3, 9)) }
    costs = sets_of(family).map(set => {
      List.filled_by(9, item => prices[item] * ((set >> item) & 1)).sum()
    })

    cheapest = family.cheapest(prices)
    expect cheapest.map(set => set.sum(item => prices[item])) == costs.min()
    if cheapest is some(set) { expect sets_of(family).has(mask_of(set)) }
  }
}

test "two sets that share no item are found whenever there are any" {
  var rng = random.new(5)
  for _ in 0..2000 {
    (left, right) = (drawn_sets(edit rng), drawn_sets(edit rng))
    found = disjoint_pair(family_of(left), family_of(right))
    expect (found is none) == disjoint_unions(left, right).is_empty()
    if found is some((first, second)) {
      (a, b) = (mask_of(first), mask_of(second))
      expect left.has(a) and right.has(b) and (a & b) == 0
    }
  }
}

test "any 10 of 30 items take few nodes" {
  any_one = family_of(List.filled_by(30, item => 1 << item))
  var family = family_of([0])
  for _ in 0..10 { family = family.join(any_one) }
  expect family.nodes.size == 2 + 10 * 21
}

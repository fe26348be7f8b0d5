import random { Rng }
import ./masks { Mask, disjoint_unions, family_of, sets_of, smallest }

// Draws up to 11 sets of 9 items. Most are small, so that many pairs have no item in common.
fn drawn_sets(edit rng: Rng) -> List<Mask> {
  var sets = List<Mask>()
  for _ in 0..rng.below(12) { sets.push(rng.below(512) & rng.below(512)) }
  sets
}

test "a trimmed family has just the sets that contain no other" {
  var rng = random.new(1)
  for _ in 0..2000 {
    sets = drawn_sets(edit rng)
    expect sets_of(family_of(sets).trimmed()) == smallest(sets)
  }
}

test "a join has the unions of sets that share no item" {
  var rng = random.new(2)
  for _ in 0..2000 {
    (left, right) = (drawn_sets(edit rng), drawn_sets(edit rng))
    expect sets_of(family_of(left).join(family_of(right)).trimmed())
      == smallest(disjoint_unions(left, right))
  }
}

test "an item that's dropped from a join still can't be in both sets" {
  var rng = random.new(3)
  for _ in 0..2000 {
    (left, right) = (drawn_sets(edit rng), drawn_sets(edit rng))
    joined = family_of(left).join_as(family_of(right), item => {
      if 2 <= item < 7 { item - 2 } else { none }
    })

    expect sets_of(joined.trimmed())
      == smallest(disjoint_unions(left, right).map(set => set / 4 % 32))
  }
}

test "any 10 of 30 items take few nodes" {
  any_one = family_of(List.filled_by(30, item => 1 << item))
  var family = family_of([0])
  for _ in 0..10 { family = family.join(any_one) }
  expect family.nodes.size == 2 + 10 * 21
}

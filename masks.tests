// Small families, written out in full with a bit for each item, to compare the diagrams with.
import ./families { Builder, Family, Item, Part, complete, impossible }

pub type Mask = Int

pub fn mask_of(items: [Item]) -> Mask { items.sum(item => 1 << Int(item)) }

pub fn family_of(sets: [Mask]) -> Family {
  var builder = Builder()
  root = part_of(edit builder, sets, 0)
  builder.finish(root)
}

fn part_of(edit builder: Builder, sets: [Mask], item: Item) -> Part {
  if sets.is_empty() { return impossible }
  if sets.has(0) { return complete }
  skipped = part_of(edit builder, sets.filter(set => set % 2 == 0).map(set => set / 2), item + 1)
  taken = part_of(edit builder, sets.filter(set => set % 2 == 1).map(set => set / 2), item + 1)
  builder.node(item, skipped, taken)
}

// Returns the sets in ascending order.
pub fn sets_of(family: Family) -> List<Mask> {
  var parts: List<List<Mask>> = [[], [0]]
  for node in family.nodes[2..] {
    parts.push(parts[node.skipped] + parts[node.taken].map(set => set + mask_of([node.item])))
  }

  parts[family.root].sorted()
}

// Returns the sets that contain no other, in ascending order.
pub fn smallest(sets: [Mask]) -> List<Mask> {
  var kept = sets.filter(set => sets.all(other => other == set or (other & set) != other)).sorted()
  kept.dedup()
  kept
}

pub fn disjoint_unions(left: [Mask], right: [Mask]) -> List<Mask> {
  left.flat_map(a => right.filter(b => (a & b) == 0).map(b => a | b))
}

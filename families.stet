// A family of sets, such as the sets of spares that would each be enough for a bus. An item is a
// tire's number. exact_sharing.stet says where this fits in.
//
// There can be millions of them, so they're kept as a zero-suppressed decision diagram. Each node
// splits the sets into those that have one item and those that don't, and equal parts are stored
// once. Any 10 of 30 tires take about 200 nodes, and tires that are nearly alike take few more.
//
// A set that contains another adds nothing to a family, so any operation may leave it out.

const max_trimmed_nodes = 10_000

pub type Item = u32
pub type Price = Int

// A part of a diagram, as an index into its nodes.
pub type Part = u32

// Every diagram begins with these two: the part that has no sets, and the one with the empty set.
pub const impossible: Part = 0
pub const complete: Part = 1

// `taken` has the rest of each set that has the item. Both parts only have larger items.
pub data Node { item: Item, skipped: Part, taken: Part }

// Each node comes after its parts.
pub type Family { pub readonly nodes: List<Node>, pub readonly root: Part }

// Returns the sets that are made of one from each family, with no item in both.
pub fn Family.join(self, other: Family) -> Family { @join_as(other, item => item) }

// Joins the families, and then renames each item, or drops it from its sets if it gets no name. The
// names have to be in the same order as the items.
pub fn Family.join_as(self, other: Family, name_of: fn(Item) -> Item?) -> Family {
  item_count = (@nodes[2..] + other.nodes[2..]).map(node => Int(node.item) + 1).max() else 0
  names = List.filled_by(item_count, item => name_of(Item(item)))
  var builder = Builder()
  a = builder.add(self)
  b = builder.add(other)
  joined = builder.join(a, b, names)
  builder.finish(joined)
}

// Leaves out every set that contains another. A large family is left as it is, since that would
// take far longer than it saves.
pub fn Family.trimmed(take self) -> Family {
  if @nodes.size > max_trimmed_nodes { return self }

  var builder = Builder(), parts: List<Part> = [impossible, complete]
  for node in @nodes[2..] {
    skipped = parts[node.skipped]
    taken = builder.without_supersets(parts[node.taken], skipped)
    parts.push(builder.node(node.item, skipped, taken))
  }

  builder.finish(parts[@root])
}

// Returns the sets that have no items but these.
pub fn Family.within(self, items: Set<Item>) -> Family {
  var builder = Builder(), parts: List<Part> = [impossible, complete]
  for node in @nodes[2..] {
    taken = if items.has(node.item) { parts[node.taken] } else { impossible }
    parts.push(builder.node(node.item, parts[node.skipped], taken))
  }

  builder.finish(parts[@root])
}

// Returns the items that are in any of the sets.
pub fn Family.items(self) -> Set<Item> { Set.of(@nodes[2..].map(node => node.item)) }

// Returns about how many nodes there are for each item. A join's work goes by the product of these.
pub fn Family.width(self) -> F64 { F64(@nodes.size) / F64(@items().size + 1) }

// Returns the set that costs least, or none if there's no set. `prices` has one for each item.
pub fn Family.cheapest(self, prices: [Price]) -> List<Item>? {
  if @root == impossible { return none }
  var costs = List.filled(@nodes.size, 0)
  costs[impossible] = Price.max_value()
  for part in 2..@nodes.size {
    node = @nodes[part]
    costs[part] = min(costs[node.skipped], prices[node.item] + costs[node.taken])
  }

  var set = List<Item>(), part = @root
  while part != complete {
    node = @nodes[part]
    if costs[node.skipped] == costs[part] {
      part = node.skipped
    } else {
      set.push(node.item)
      part = node.taken
    }
  }

  set
}

// Returns a set from each family, with no item in both. It tries each two nodes at most once.
pub fn disjoint_pair(a: Family, b: Family) -> (List<Item>, List<Item>)? {
  var tried = Set<(Part, Part)>()
  pair_from(a, b, (a.root, b.root), edit tried)
}

// allow(may-not-terminate): each call is on earlier nodes, whose items are larger.
fn pair_from(
  a: Family,
  b: Family,
  parts: (Part, Part),
  edit tried: Set<(Part, Part)>,
) -> (List<Item>, List<Item>)? {
  if parts == (complete, complete) { return ([], []) }
  if parts.0 == impossible or parts.1 == impossible or not tried.add(parts) { return none }

  (left, right) = split(a.nodes[parts.0], b.nodes[parts.1], parts)
  if pair_from(a, b, (left.taken, right.skipped), edit tried) is some((first, second)) {
    return ([left.item] + first, second)
  }

  if pair_from(a, b, (left.skipped, right.taken), edit tried) is some((first, second)) {
    return (first, [right.item] + second)
  }

  pair_from(a, b, (left.skipped, right.skipped), edit tried)
}

// The nodes of some diagrams, and what each operation has already returned for two parts.
pub type Builder {
  nodes: Set<Node>,
  unions: Map<(Part, Part), Part> = Map(),
  joins: Map<(Part, Part), Part> = Map(),
  differences: Map<(Part, Part), Part> = Map(),
}

pub fn Builder.new() -> Builder {
  ends = [impossible, complete].map(end => {
    Node { item: Item.max_value(), skipped: end, taken: impossible }
  })

  Builder { nodes: Set.of(ends) }
}

// Returns the sets of `skipped`, and those of `taken` with the item added.
pub fn Builder.node(edit self, item: Item, skipped: Part, taken: Part) -> Part {
  if taken == impossible or taken == skipped or skipped == complete { return skipped }
  node = Node { item, skipped, taken }
  if @nodes.position(node) is some(known) { return Part(known) }
  @nodes.add(node)
  Part(@nodes.size - 1)
}

// Returns one part as a family, with only the nodes that it needs.
pub fn Builder.finish(self, root: Part) -> Family {
  var is_needed = List.filled(@nodes.size, false)
  for part in [impossible, complete, root] { is_needed[part] = true }
  for part in reverse 0..@nodes.size {
    if is_needed[part] {
      is_needed[@nodes.key_at(part).skipped] = true
      is_needed[@nodes.key_at(part).taken] = true
    }
  }

  var nodes = List<Node>(), moved = List.filled(@nodes.size, impossible)
  for part in 0..@nodes.size {
    if is_needed[part] {
      node = @nodes.key_at(part)
      moved[part] = Part(nodes.size)
      nodes.push(Node { item: node.item, skipped: moved[node.skipped], taken: moved[node.taken] })
    }
  }

  Family { nodes, root: moved[root] }
}

fn Builder.add(edit self, family: Family) -> Part {
  var parts: List<Part> = [impossible, complete]
  for node in family.nodes[2..] {
    parts.push(@node(node.item, parts[node.skipped], parts[node.taken]))
  }

  parts[family.root]
}

fn Builder.split(self, a: Part, b: Part) -> (Node, Node) {
  split(@nodes.key_at(a), @nodes.key_at(b), (a, b))
}

// Splits two parts, which have these nodes, by the smallest item that either has.
fn split(left: Node, right: Node, parts: (Part, Part)) -> (Node, Node) {
  item = min(left.item, right.item)
  (
    if left.item == item { left } else { Node { item, skipped: parts.0, taken: impossible } },
    if right.item == item { right } else { Node { item, skipped: parts.1, taken: impossible } },
  )
}

// allow(may-not-terminate): each call is on earlier nodes, whose items are larger.
fn Builder.union(edit self, one: Part, other: Part) -> Part {
  (a, b) = (min(one, other), max(one, other))
  if a == impossible or a == b { return b }
  if a == complete { return complete }
  if @unions.get((a, b)) is some(known) { return known }

  (left, right) = @split(a, b)
  skipped = @union(left.skipped, right.skipped)
  taken = @union(left.taken, right.taken)
  part = @node(left.item, skipped, taken)
  @unions[(a, b)] = part
  part
}

// allow(may-not-terminate): each call is on earlier nodes, whose items are larger.
fn Builder.join(edit self, one: Part, other: Part, names: [Item?]) -> Part {
  (a, b) = (min(one, other), max(one, other))
  if a == impossible or b == complete { return a }
  if @joins.get((a, b)) is some(known) { return known }

  (left, right) = @split(a, b)
  skipped = @join(left.skipped, right.skipped, names)
  taken_by_left = @join(left.taken, right.skipped, names)
  taken_by_right = @join(left.skipped, right.taken, names)
  taken = @union(taken_by_left, taken_by_right)
  part = match names[left.item] {
    some(name) => @node(name, skipped, taken)
    none => @union(skipped, taken)
  }

  @joins[(a, b)] = part
  part
}

// Returns the sets of `a` that don't contain one of `b`'s.
// allow(may-not-terminate): each call is on earlier nodes, whose items are larger.
fn Builder.without_supersets(edit self, a: Part, b: Part) -> Part {
  if a == b or b == complete { return impossible }
  if a == impossible or a == complete or b == impossible { return a }
  if @nodes.key_at(b).item < @nodes.key_at(a).item {
    return @without_supersets(a, @nodes.key_at(b).skipped)
  }

  if @differences.get((a, b)) is some(known) { return known }

  (left, right) = @split(a, b)
  skipped = @without_supersets(left.skipped, right.skipped)
  still_taken = @without_supersets(left.taken, right.skipped)
  taken = @without_supersets(still_taken, right.taken)
  part = @node(left.item, skipped, taken)
  @differences[(a, b)] = part
  part
}

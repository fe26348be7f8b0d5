// Works out which axles a bus is short of spares for, and every set of spares that's enough for
// those to meet a standard. With that, a rack can be shared without looking at a wheel again.
// exact_sharing.stet says where this fits in.
import ./buses { Axle, Axles }
import ./checks
import ./faults { Standard }
import ./families { Builder, Family, Item, Part, complete, impossible }
import ./fleet { Limits, Neighbors }
import ./inspections
import ./search
import ./tires { Measure, Tire }

// What a bus needs from the rack, for the axles that it has been short of spares for. The work of
// joining them goes by `width`, which is the product of their families' widths.
pub type Need { pub readonly axles: List<Size>, pub readonly width: F64, sets: Sets }

// There's a family of the tires that would fill each axle, whether they're spares or the bus's own.
// Joining those gives one family, of the spares that would fill them all.
type Sets = by_axle(List<Family>) | joined(Family)

// Returns the families that each have to be given one of their sets, for the need to be met.
pub fn Need.buyers(self) -> List<Family> {
  match @sets {
    :by_axle(axle_sets) => axle_sets
    :joined(spare_sets) => [spare_sets]
  }
}

pub fn Need.buyer_count(self) -> Size {
  match @sets {
    :by_axle(axle_sets) => axle_sets.size
    :joined(_) => 1
  }
}

// Makes the bus one buyer, if it isn't already.
pub fn Need.join(edit self, rack: Rack) {
  if @sets is :by_axle(axle_sets) { @sets = :joined(rack.spare_sets(axle_sets)) }
}

// The spares, in order of one measure. Tires that could share an axle are then close together,
// which keeps the diagrams small. A spare's item is its index, and later items are buses' own
// tires.
pub type Rack { spares: List<Tire>, measure: Measure, item_count: Size }

// The measure is the one on which fewer spares match. The other can be a hundred times slower.
pub fn Rack.new(spares: [Tire], limits: Limits) -> Rack {
  by_tread = count_matches(spares, :tread, limits) <= count_matches(spares, :diameter, limits)
  measure: Measure = if by_tread { :tread } else { :diameter }
  Rack { spares: in_order(spares, measure), measure, item_count: spares.size }
}

fn in_order(tires: [Tire], measure: Measure) -> List<Tire> {
  tires.sorted_by(tire => (tire.measured(measure), tire.tread(), tire.diameter_mm))
}

// Counts the ways to pick two tires that are close enough in this measure for an axle, or a pair.
fn count_matches(tires: [Tire], measure: Measure, limits: Limits) -> Int {
  values = tires.map(tire => tire.measured(measure)).sorted()
  var count = 0
  for among in Neighbors.all {
    max_gap = limits.tolerance(among, measure).max
    for at, value in values {
      count += values[at..].partition_point(other => other - value <= max_gap)
    }
  }

  count
}

fn Rack.is_spare(self, item: Item) -> Bool { item < @spares.size }

// Returns the spares among these items, and leaves out a bus's own tires.
pub fn Rack.spares_among(self, items: [Item]) -> List<Tire> {
  items.filter(item => @is_spare(item)).map(item => @spares[item])
}

// Returns what a bus needs for its `short` axles, with each of them as a buyer.
pub fn Rack.need_for(
  edit self,
  axles: Axles,
  short: [Size],
  limits: Limits,
  standard: Standard,
) -> Need {
  own = inspections.mounted_tires(axles)
  axle_sets = @axle_sets(short.map(at => axles[at]), own, limits, standard)
  var width = 1.0
  for family in axle_sets { width *= family.width() }
  Need { axles: copy short, width, sets: :by_axle(axle_sets) }
}

// Returns the sets that would fill each of a bus's axles, from the rack and the bus's own tires.
// Those get items that no other call's families have.
fn Rack.axle_sets(
  edit self,
  axles: [Axle],
  own: [Tire],
  limits: Limits,
  standard: Standard,
) -> List<Family> {
  var stock = Map<Item, Tire>()
  for at, spare in @spares { stock[Item(at)] = spare }
  for at, tire in in_order(own, @measure) { stock[Item(@item_count + at)] = tire }
  @item_count += own.size
  axles.map(axle => tire_sets(axle, stock, limits, standard))
}

// Returns the sets of spares that would fill all of those axles at once, with the bus's own tires.
fn Rack.spare_sets(self, axle_sets: [Family]) -> Family {
  // Axles only affect each other by the tires that they use up. The first one has the fewest ways
  // to be filled, so it's kept for the slow join, in which the bus's own tires are dropped.
  var rear = Builder().finish(complete)
  for sets in axle_sets[1..] { rear = rear.join(sets) }
  axle_sets[0].join_as(rear, item => if @is_spare(item) { item } else { none }).trimmed()
}

// Returns the indexes of some axles that these tires can't all fill, for a bus that they can't. It
// has those that are `known`, and only as many others as it takes.
pub fn short_axles(
  axles: Axles,
  known: [Size],
  stock: [Tire],
  limits: Limits,
  standard: Standard,
) -> List<Size> {
  var short: List<Size> = List.filled_by(axles.size, at => at)
  for axle in reverse 0..axles.size {
    if known.has(axle) { continue }
    others = short.filter(at => at != axle)
    if not search.can_fill(others.map(at => axles[at]), stock, limits, standard) { short = others }
  }

  short
}

// No set that's enough has fewer spares than this. It's one for each wheel, less the bus's own
// tires that could run on one of its axles.
pub fn least_spares(axles: Axles, limits: Limits, standard: Standard) -> Int {
  usable = inspections.mounted_tires(axles).count(tire => {
    axles.any(axle => standard.allows_all(checks.check_tire(tire, axle, limits)))
  })

  axles.sum(axle => axle.tires.size) - usable
}

// The tires that could each run on an axle. Tires that match the same others are of one kind, so a
// rack of hundreds that are alike takes little work.
type Filling {
  wheel_count: Size,
  items: List<Item>,
  kinds: List<Size>,  // for each tire, the first one of its kind
  matches: List<Matches>,
  builder: Builder = Builder(),
  known: Map<(List<Size>, Size), Part> = Map(),
}

// Whether a tire matches each of the others, on the axle and beside it.
type Matches { on_axle: List<Bool>, in_pair: List<Bool> }

// Returns the sets of tires that would fill an axle so that it meets the standard.
fn tire_sets(axle: Axle, stock: Map<Item, Tire>, limits: Limits, standard: Standard) -> Family {
  var items = List<Item>()
  for item, tire in stock {
    if standard.allows_all(checks.check_tire(tire, axle, limits)) { items.push(item) }
  }

  tires = items.map(item => stock[item])
  matches = tires.map(tire => Matches {
    on_axle: tires.map(other => do_match(tire, other, :axle, limits, standard)),
    in_pair: tires.map(other => do_match(tire, other, :pair, limits, standard)),
  })

  var kinds = List<Size>(), firsts = Map<Matches, Size>()
  for index, own in matches { kinds.push(firsts.get_or_insert(own, index)) }

  var filling = Filling { wheel_count: axle.tires.size, items, kinds, matches }
  root = filling.completions([], 0)
  filling.builder.finish(root)
}

fn do_match(a: Tire, b: Tire, among: Neighbors, limits: Limits, standard: Standard) -> Bool {
  Measure.all.all(measure => {
    a.gap_to(b, measure) <= standard.max_gap(limits.tolerance(among, measure))
  })
}

// Returns the ways to fill the axle with the kinds that are `chosen`, and tires from `next` on.
// allow(may-not-terminate): each call is for a later tire.
fn Filling.completions(edit self, chosen: [Size], next: Size) -> Part {
  if chosen.size == @wheel_count {
    return if @can_pair_up(chosen) { complete } else { impossible }
  }

  if next == @items.size { return impossible }
  if not chosen.all(kind => @matches[kind].on_axle[next]) { return @completions(chosen, next + 1) }
  state = (copy chosen, next)
  if @known.get(state) is some(part) { return part }

  skipped = @completions(chosen, next + 1)
  taken = @completions((chosen + [@kinds[next]]).sorted(), next + 1)
  part = @builder.node(@items[next], skipped, taken)
  @known[state] = part
  part
}

// A single axle has no pairs, and four tires can be paired in three ways.
fn Filling.can_pair_up(self, kinds: [Size]) -> Bool {
  [a, b, c, d] = kinds else return true
  [(b, c, d), (c, b, d), (d, b, c)].any(((beside_a, third, fourth)) => {
    @matches[a].in_pair[beside_a] and @matches[third].in_pair[fourth]
  })
}

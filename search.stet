// Finds the fewest changes that bring a bus up to a standard. It only proposes, and plans.stet
// decides.
//
// This is a branch and bound. Each branch lists the tires that each position may still take. The
// cheapest way to give every position its own tire, ignoring neighbors, is an assignment problem.
// If its answer has no mismatch, that's the best in the branch. Otherwise the branch is split in
// two, so that neither half allows that mismatch again. Splitting by a measurement, and not a tire
// at a time, rules out a whole rack of similar spares at once.
import graph
import ./buses { Axle, Position }
import ./checks
import ./diagnosis
import ./faults { Standard, Verdict }
import ./fleet { Limits, Neighbors }
import ./inspections { Inspection }
import ./plans { Change }
import ./tires { Depth, Measure, Tire }

// For a plan that may change any number of wheels.
const no_limit = Size.largest()

// An index into `Search.stock`.
type TireIndex = Size

// For each slot, the tires that it may still take.
type Candidates = List<List<TireIndex>>

// A part of the search that's still to do, and the axle whose mismatch it came from.
type Branch { candidates: Candidates, split_axle: Size }

// A wheel position, with the tire that it has now, and which tires would have a fault of their own
// there.
type Slot { position: Position, current: TireIndex?, is_on_watch: List<Bool> }

// The tires in two slots may differ by at most `max_gap`.
type Link { a: Size, b: Size, measure: Measure, max_gap: Depth }

type Search {
  stock: List<Tire>,
  slots: List<Slot>,
  links: List<Link>,
  floors: List<Size>,  // for each axle, a number of changes that it can't do without
}

// Returns the changes to offer for a bus with this verdict, or none if nothing would improve it.
pub fn propose(
  inspection: Inspection,
  limits: Limits,
  verdict: Verdict,
  aim: Standard,
) -> List<Change>? {
  // So a fit bus gets no plan without ever reaching the checks in `advise`, which would panic.
  claim if verdict == :fit { result is none }

  match verdict {
    :fit => none
    :watch => fewest_changes(inspection, limits, :fit)
    :off_the_road => {
      // Getting back on the road comes first, but the same amount of work may leave the bus fit.
      // If that's the aim, it's worth any amount.
      passing = try fewest_changes(inspection, limits, :passes)
      max_changes = if aim is :fit { no_limit } else { passing.size }
      fewest_changes(inspection, limits, :fit, max_changes) else passing
    }
  }
}

// Returns none only if there's no way to do it in `max_changes` changes.
pub fn fewest_changes(
  inspection: Inspection,
  limits: Limits,
  standard: Standard,
  max_changes: Size = no_limit,
) -> List<Change>? {
  stock = inspections.mounted_tires(inspection.axles) + inspection.spares
  changes_from(stock, inspection.axles, limits, standard, max_changes)
}

// Says whether these tires could fill some of a bus's axles, whatever becomes of the others.
pub fn can_fill(axles: [Axle], stock: [Tire], limits: Limits, standard: Standard) -> Bool {
  changes_from(stock, axles, limits, standard, no_limit) is not none
}

fn changes_from(
  stock: [Tire],
  axles: [Axle],
  limits: Limits,
  standard: Standard,
  max_changes: Size,
) -> List<Change>? {
  // An axle needs at least the changes that it would if it had the pick of every tire. Without that
  // bound, each way to mend one axle would be tried with each way to mend the others.
  var floors = List<Size>()
  for axle in axles {
    (alone, start) = prepare([axle], [0], stock, limits, standard)
    floors.push(alone.count_changes(try alone.best_lineup(start, max_changes)))
  }

  (search, candidates) = prepare(axles, floors, stock, limits, standard)
  lineup = try search.best_lineup(candidates, max_changes)
  var changes = List<Change>()
  for index, slot in search.slots {
    if slot.current != lineup[index] {
      changes.push(Change { position: slot.position, tire: stock[lineup[index]] })
    }
  }

  changes
}

fn prepare(
  axles: [Axle],
  floors: [Size],
  stock: [Tire],
  limits: Limits,
  standard: Standard,
) -> (Search, Candidates) {
  var slots = List<Slot>(), links = List<Link>(), candidates: Candidates = []
  for index, axle in axles {
    first = slots.size
    for (left, right) in axle.pairs() {
      links += links_between(first + left, first + right, :pair, limits, standard)
    }

    faults = stock.map(tire => checks.check_tire(tire, axle, limits))
    var allowed = List<TireIndex>()
    for tire, found in faults {
      if standard.allows_all(found) { allowed.push(tire) }
    }

    for wheel, mounted in axle.tires {
      for left in 0..wheel {
        links += links_between(first + left, first + wheel, :axle, limits, standard)
      }

      candidates.push(allowed)
      slots.push(Slot {
        position: Position { axle: index, wheel },
        current: stock.find_where(tire => mounted == tire),
        is_on_watch: faults.map(found => not found.is_empty()),
      })
    }
  }

  (Search { stock: copy stock, slots, links, floors: copy floors }, candidates)
}

fn links_between(
  a: Size,
  b: Size,
  among: Neighbors,
  limits: Limits,
  standard: Standard,
) -> List<Link> {
  Measure.all.map(measure => {
    Link { a, b, measure, max_gap: standard.max_gap(limits.tolerance(among, measure)) }
  })
}

// Returns a tire for each slot.
fn Search.best_lineup(self, take start: Candidates, max_changes: Size) -> List<TireIndex>? {
  var best: List<TireIndex>? = none, budget: Int = max_changes
  var branches: List<Branch> = [Branch { candidates: start, split_axle: 0 }]

  // The axle with the most dead ends is split first. If it can't be mended, that's then found once,
  // and not again for each way to mend the others.
  var dead_ends = List.filled(@floors.size, 0)
  while branches.pop() is some(branch) {
    (candidates, lineup) = @relax(branch.candidates, budget) else {
      dead_ends[branch.split_axle] += 1
      continue
    }

    broken = @links.filter(link => @is_broken(link, lineup))
    if broken.max_by(link => dead_ends[@axle_of(link)]) is some(link) {
      (first, second) = @split(candidates, link, lineup)
      branches.push(Branch { candidates: second, split_axle: @axle_of(link) })
      branches.push(Branch { candidates: first, split_axle: @axle_of(link) })
    } else {
      best = lineup
      budget = @count_changes(lineup) - 1
    }
  }

  best
}

// Narrows a branch, and finds its cheapest lineup if neighbors are ignored. Returns none if that
// shows that it has no good lineup within the budget.
fn Search.relax(self, branch: Candidates, budget: Int) -> (Candidates, List<TireIndex>)? {
  candidates = try @narrowed(branch)
  if @least_changes(candidates) > budget { return none }
  lineup = try @cheapest_lineup(candidates)
  if @count_changes(lineup) > budget { return none }
  (candidates, lineup)
}

fn Search.axle_of(self, link: Link) -> Size { @slots[link.a].position.axle }

fn Search.measured(self, tire: TireIndex, measure: Measure) -> Depth {
  @stock[tire].measured(measure)
}

fn Search.is_broken(self, link: Link, lineup: [TireIndex]) -> Bool {
  @stock[lineup[link.a]].gap_to(@stock[lineup[link.b]], link.measure) > link.max_gap
}

fn Search.count_changes(self, lineup: [TireIndex]) -> Size {
  var count = 0
  for index, slot in @slots {
    if slot.current != lineup[index] { count += 1 }
  }

  count
}

// No lineup of these candidates has fewer changes than this.
fn Search.least_changes(self, candidates: Candidates) -> Size {
  var forced = List.filled(@floors.size, 0)
  for index, slot in @slots {
    if not candidates[index].any(tire => slot.current == tire) { forced[slot.position.axle] += 1 }
  }

  var total = 0
  for axle, floor in @floors { total += max(floor, forced[axle]) }
  total
}

// The lineup gives each slot one of its candidates.
spec fn is_in_branch(lineup: [TireIndex], candidates: [List<TireIndex>]) -> Bool {
  lineup.size == candidates.size and every slot, tire in lineup { candidates[slot].has(tire) }
}

spec fn Search.has_no_mismatch(self, lineup: [TireIndex]) -> Bool {
  every link in @links {
    lineup.get(link.a) is some(i)
      and lineup.get(link.b) is some(j)
      and @stock.get(i) is some(a)
      and @stock.get(j) is some(b)
      and diagnosis.differ_by(a, b, link.measure) <= link.max_gap
  }
}

spec fn Search.keeps_matches(self, after: [List<TireIndex>], before: [List<TireIndex>]) -> Bool {
  every lineup: List<TireIndex> {
    if is_in_branch(lineup, before) and @has_no_mismatch(lineup) { is_in_branch(lineup, after) }
  }
}

// Drops each tire that's too large or too small for all of a neighbor's candidates. Returns none if
// that leaves a slot with nothing.
fn Search.narrowed(self, take candidates: Candidates) -> Candidates? {
  // No lineup is lost, unless it has a mismatch.
  claim every lineup: List<TireIndex> {
    if is_in_branch(lineup, old candidates) and @has_no_mismatch(lineup) {
      result is some(left) and is_in_branch(lineup, left)
    }
  }

  loop {
    invariant @keeps_matches(candidates, old candidates)

    before = candidates.sum(tires => tires.size)
    for link in @links {
      invariant @keeps_matches(candidates, old candidates)

      for (slot, neighbor) in [(link.a, link.b), (link.b, link.a)] {
        invariant @keeps_matches(candidates, old candidates)

        values = candidates[neighbor].map(tire => @measured(tire, link.measure))
        low = try values.min()
        high = try values.max()
        candidates[slot].retain(tire => {
          value = @measured(tire, link.measure)
          low - value <= link.max_gap and value - high <= link.max_gap
        })
      }
    }

    if candidates.sum(tires => tires.size) == before { return candidates }
  }
}

// Gives each slot a different one of its candidates, with the fewest changes, and then with the
// fewest tires to watch. Returns none if there aren't enough to go around. upgrades.stet says why
// that preference is needed, as well as its own trades.
fn Search.cheapest_lineup(self, candidates: Candidates) -> List<TireIndex>? {
  forbidden = u32.max_value()
  change_cost = u32(@slots.size + 1)  // It outweighs a tire to watch in every slot.
  var costs = List.filled(@slots.size * @stock.size, forbidden)
  for index, slot in @slots {
    for tire in candidates[index] {
      costs[index * @stock.size + tire] = (if slot.current == tire { 0 } else { change_cost })
        + (if slot.is_on_watch[tire] { 1 } else { 0 })
    }
  }

  var lineup = List<TireIndex>()
  for index, assigned in graph.min_cost_assignment(@slots.size, @stock.size, costs) {
    tire = Int(try assigned)
    if costs[index * @stock.size + tire] == forbidden { return none }
    lineup.push(tire)
  }

  lineup
}

// Splits a branch whose lineup breaks a link. Every lineup is in exactly one half.
fn Search.split(
  self,
  candidates: Candidates,
  link: Link,
  lineup: [TireIndex],
) -> (Candidates, Candidates) {
  claim every other: List<TireIndex> {
    if is_in_branch(other, candidates) {
      is_in_branch(other, result.0) != is_in_branch(other, result.1)
    }
  }

  // Whether a tire stays where it is decides the cost, so that's settled first.
  for slot in [link.a, link.b] {
    if @slots[slot].current is some(current)
        and candidates[slot].size > 1
        and candidates[slot].has(current) {
      return partition(candidates, slot, tire => tire == current)
    }
  }

  // The smaller tire's slot either takes one that's within reach of the larger tire, or it doesn't.
  a = @measured(lineup[link.a], link.measure)
  b = @measured(lineup[link.b], link.measure)
  slot = if a < b { link.a } else { link.b }
  excess = (a - b).abs() - link.max_gap
  cutoff = min(a, b) + excess.div(2, :down)
  partition(candidates, slot, tire => @measured(tire, link.measure) > cutoff)
}

fn partition(
  candidates: Candidates,
  slot: Size,
  goes_first: fn(TireIndex) -> Bool,
) -> (Candidates, Candidates) {
  var first = copy candidates, second = copy candidates
  first[slot].retain(tire => goes_first(tire))
  second[slot].retain(tire => not goes_first(tire))
  (first, second)
}

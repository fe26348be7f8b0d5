// Shares a depot's rack among its buses. It only proposes, and depot_plans.stet decides.
import ./checks
import ./depots { Depot, Name }
import ./families { Family }
import ./faults { Standard, Verdict }
import ./fleet { Limits }
import ./inspections { Inspection }
import ./needs { Need, Rack }
import ./packing
import ./plans { Change, Plan }
import ./search
import ./tires { Serial, Tire }
import ./upgrades

// `short_of_spares` has the buses with no changes that the whole rack would have given some.
pub data Proposal { changes: List<List<Change>?>, short_of_spares: List<Name> }

// An index into the depot's buses.
type BusIndex = Size

type Plans = Map<BusIndex, Plan>

// These only affect the speed. A need is joined at once if its width is at most `max_width`, and
// otherwise once a search has tried `patience` branches.
pub data Tuning { max_width: F64 = 200.0, patience: Size = packing.usual_patience }

type Sharing {
  depot: Depot,
  limits: Limits,
  verdicts: List<Verdict>,
  rack: Rack,
  tuning: Tuning = Tuning {},
  kept_fit: Set<BusIndex> = Set(),  // the buses off the road whose plans have to leave them fit
  needs: Map<(BusIndex, Standard), Need> = Map(),  // for those that have been short of spares
}

pub fn propose(
  depot: Depot,
  limits: Limits,
  aim: Standard,
  tuning: Tuning = Tuning {},
) -> Proposal {
  claim result.changes.size == depot.buses.size

  verdicts = checks.check_depot(depot, limits).map(judgment => judgment.verdict)
  var sharing = Sharing { depot, limits, verdicts, rack: Rack(depot.spares, limits), tuning }
  var plans = Plans(), is_short = List.filled(verdicts.size, false)
  for bus, verdict in verdicts {
    if verdict != :off_the_road or sharing.plan_from_rest(edit plans, bus) { continue }
    first_choice = sharing.plan_with(bus, depot.spares) else continue
    if sharing.make_room(plans, bus, first_choice) is some(rearranged) {
      plans = rearranged
    } else {
      is_short[bus] = true
    }
  }

  // It's settled who gets back on the road, so no bus is made fit at the cost of another's plan.
  if aim is :fit {
    for bus in plans.keys().sorted() { sharing.make_fit(edit plans, bus) }
  }

  sharing.improve(edit plans)

  for bus, verdict in verdicts {
    if verdict != :watch or sharing.plan_from_rest(edit plans, bus) { continue }
    is_short[bus] = sharing.plan_with(bus, depot.spares) is not none
  }

  var short_of_spares = List<Name>()
  for index, bus in depot.buses {
    if is_short[index] { short_of_spares.push(bus.name) }
  }

  changes = List.filled_by(depot.buses.size, bus => plans.get(bus).map(plan => copy plan.changes))
  Proposal { changes, short_of_spares }
}

fn Sharing.standard_for(self, bus: BusIndex) -> Standard {
  if @kept_fit.has(bus) { :fit } else { :passes }
}

fn Sharing.inspection(self, bus: BusIndex, spares: [Tire]) -> Inspection {
  Inspection(@depot.buses[bus].axles, copy spares) catch _ {
    panic("a depot repeats no serial number")
  }
}

// Returns the plan that a bus would get by itself, if it had just these spares. A bus that's kept
// fit gets none that would leave it on watch.
fn Sharing.plan_with(self, bus: BusIndex, spares: [Tire]) -> Plan? {
  inspection = @inspection(bus, spares)
  changes = try match @standard_for(bus) {
    :passes => search.propose(inspection, @limits, @verdicts[bus], :passes)
    :fit => search.fewest_changes(
      inspection,
      @limits,
      :fit,
      inspection.axles.sum(axle => axle.tires.size),
    )
  }

  Plan(inspection, @limits, changes) catch _ { panic("the search's changes fail the check") }
}

fn serials_in(plan: Plan) -> List<Serial> { plan.changes.map(change => change.tire.serial) }

fn Sharing.left_by_others(self, plans: Plans, bus: BusIndex) -> List<Tire> {
  var used = Set<Serial>()
  for other, plan in plans {
    if other != bus { used.extend(serials_in(plan)) }
  }

  @depot.spares.filter(spare => not used.has(spare.serial))
}

// Plans a bus with the spares that the others leave. Returns whether that gave it a plan, or one
// that's better than it had.
fn Sharing.plan_from_rest(self, edit plans: Plans, bus: BusIndex) -> Bool {
  plan = @plan_with(bus, @left_by_others(plans, bus)) else return false
  if plans.get(bus) is some(current) and rank(current) <= rank(plan) { return false }
  plans[bus] = plan
  true
}

// A lower rank is better.
fn rank(plan: Plan) -> (Size, Bool) { (plan.changes.size, plan.judgment.verdict != :fit) }

// Gives a bus a plan that leaves it fit, and keeps it fit from then on, if every other bus that has
// a plan can still meet its standard. Otherwise nothing changes.
fn Sharing.make_fit(edit self, edit plans: Plans, bus: BusIndex) {
  @kept_fit.add(bus)
  var trial = copy plans
  _ = trial.swap_remove(bus)
  if @plan_from_rest(edit trial, bus) {
    plans = trial
  } else if @plan_with(bus, @depot.spares) is some(first_choice)
      and @make_room(trial, bus, first_choice) is some(rearranged) {
    plans = rearranged
  } else {
    _ = @kept_fit.swap_remove(bus)
  }
}

// The rack often just runs out. Counting shows that at once, with no need to work out every bus's
// sets of spares.
fn Sharing.has_too_few_spares(self, buses: [BusIndex]) -> Bool {
  needed =
    buses.sum(bus => needs.least_spares(@depot.buses[bus].axles, @limits, @standard_for(bus)))
  needed > @depot.spares.size
}

// Returns plans for the newcomer and every bus that has one, or none if they can't all meet their
// standards.
//
// The newcomer takes its first choice, and the buses that lose a spare to it look among the rest.
// Any that can't manage become its rivals, and it's tried again with the rack shared exactly among
// those. If they can't all manage with the whole rack, neither can all the buses. So a bus that can
// make do stays out of the slow search.
fn Sharing.make_room(edit self, plans: Plans, newcomer: BusIndex, first_choice: Plan) -> Plans? {
  if @has_too_few_spares(plans.keys() + [newcomer]) { return none }

  var rivals = Plans.of_pairs([(newcomer, first_choice)])
  loop {
    taken = Set.of(rivals.values().flat_map(plan => serials_in(plan)))
    var trial = copy rivals, displaced = List<BusIndex>()
    for bus, plan in plans {
      if rivals.has(bus) { continue }
      if serials_in(plan).any(serial => taken.has(serial)) {
        displaced.push(bus)
      } else {
        trial[bus] = plan
      }
    }

    var stuck = List<BusIndex>()
    for bus in displaced {
      if not @plan_from_rest(edit trial, bus) { stuck.push(bus) }
    }

    if stuck.is_empty() { return trial }
    rivals = try @share_exactly(rivals.keys() + stuck)
  }
}

// Returns a plan for each of the buses, or none if no way to share the rack meets their standards.
//
// A large rack can fill an axle in millions of ways, but such an axle is seldom the trouble. So
// spares are only set aside for the axles that have been found short. If those can't all be filled,
// neither can the buses. Otherwise each bus fills its other axles from what's left. If one can't,
// another of its axles is short, and it's all tried again.
fn Sharing.share_exactly(edit self, buses: [BusIndex]) -> Plans? {
  loop {
    shares = try @set_aside(buses)
    var plans = Plans(), taken = Set.of(shares.values().join([]).map(spare => spare.serial))
    for bus in buses {
      share = shares.get(bus) else []
      spares = share + @depot.spares.filter(spare => not taken.has(spare.serial))

      // The share alone is quicker to search, and leaves more for the others.
      if (@plan_with(bus, share) else @plan_with(bus, spares)) is some(plan) {
        taken.extend(serials_in(plan))
        plans[bus] = plan
      } else {
        @widen_need(bus, spares)
      }
    }

    if plans.size == buses.size { return plans }
  }
}

// Returns enough spares for each bus that has a need, or none if the rack can't meet them all.
fn Sharing.set_aside(edit self, buses: [BusIndex]) -> Map<BusIndex, List<Tire>>? {
  demands = buses.map(bus => (bus, @standard_for(bus))).filter(demand => @needs.has(demand))
  sets = match packing.attempt(@buyers(demands, has_dragged_on: false), @tuning.patience) {
    :found(found) => found
    :shortage => return none
    :undecided => try packing.disjoint_sets(@buyers(demands, has_dragged_on: true))
  }

  var shares = Map<BusIndex, List<Tire>>()
  owners = demands.flat_map(demand => List.filled(@needs[demand].buyer_count(), demand.0))
  for at, bus in owners {
    shares.get_or_insert(bus, []).extend(@rack.spares_among(sets[at]))
  }

  shares
}

// Joins the needs that are due to be, and returns all of their buyers, in order.
//
// Joining a bus's axles can take seconds, so unless it's cheap, they first compete as if each were
// a bus. That usually decides it. But where the rack is only just enough, or only just not, prices
// can't see that a bus's axles want the same tire of its own, and the search drags on.
fn Sharing.buyers(
  edit self,
  demands: [(BusIndex, Standard)],
  has_dragged_on: Bool,
) -> List<Family> {
  for demand in demands {
    edit need = @needs[demand]
    is_cheap = need.width <= @tuning.max_width
    if is_cheap or (has_dragged_on and need.axles.size > 1) { need.join(@rack) }
  }

  demands.flat_map(demand => @needs[demand].buyers())
}

// Adds to the need of a bus that can't meet its standard with these spares.
fn Sharing.widen_need(edit self, bus: BusIndex, spares: [Tire]) {
  axles = @depot.buses[bus].axles
  own = inspections.mounted_tires(axles)
  standard = @standard_for(bus)
  known = @needs.get((bus, standard))?.axles else []
  short = needs.short_axles(axles, known, own + spares, @limits, standard)
  if short == known { panic("a bus's share is enough for the axles in its need") }
  @needs[(bus, standard)] = @rack.need_for(axles, short, @limits, standard)
}

// Gives each bus the best plan for the spares that the others leave. A better plan may free a spare
// for another, so this goes on until none gets better.
fn Sharing.improve(self, edit plans: Plans) {
  loop {
    var has_improved = false
    for bus in plans.keys().sorted() {
      if @plan_from_rest(edit plans, bus) { has_improved = true }
    }

    // A shorter plan for one bus comes before a better spare for another.
    if has_improved { continue }
    for bus in plans.keys().sorted() {
      if @upgrade(edit plans, bus) { has_improved = true }
    }

    if not has_improved { return }
  }
}

// Trades a plan's spares for better ones that the others leave. Returns whether there were any.
fn Sharing.upgrade(self, edit plans: Plans, bus: BusIndex) -> Bool {
  inspection = @inspection(bus, @left_by_others(plans, bus))
  current = Plan(inspection, @limits, plans[bus].changes) catch _ {
    panic("no other plan has this one's spares")
  }

  plans[bus] = upgrades.upgraded(current)
  plans[bus].changes != current.changes
}

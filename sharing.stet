// Decides which of a depot's buses are served from the rack, and in what order. It only proposes,
// and depot_plans.stet decides. Buses that compete for spares are left to exact_sharing.stet.
import ./depots { Depot, Name }
import ./exact_sharing { ExactSharing, Tuning }
import ./faults { Standard }
import ./fleet { Limits }
import ./needs
import ./planning { BusIndex, Demand, Planner, Plans, serials_in }
import ./plans { Change, Plan }
import ./tires { Serial, Tire }
import ./upgrades

// `short_of_spares` has the buses with no changes that the whole rack would have given some.
pub data Proposal { changes: List<List<Change>?>, short_of_spares: List<Name> }

type Sharing {
  planner: Planner,
  exact: ExactSharing,
  kept_fit: Set<BusIndex> = Set(),  // the buses off the road whose plans have to leave them fit
  short_of_spares: Set<BusIndex> = Set(),
}

fn Sharing.new(depot: Depot, limits: Limits, tuning: Tuning = Tuning {}) -> Sharing {
  planner = Planner(depot, limits)
  exact = ExactSharing(planner, tuning)
  Sharing { planner, exact }
}

pub fn propose(
  depot: Depot,
  limits: Limits,
  aim: Standard,
  tuning: Tuning = Tuning {},
) -> Proposal {
  claim result.changes.size == depot.buses.size

  var sharing = Sharing(depot, limits, tuning), plans = Plans()
  sharing.serve_off_the_road(edit plans)

  // It's settled who gets back on the road, so no bus is made fit at the cost of another's plan.
  if aim is :fit { sharing.make_each_fit(edit plans) }
  sharing.improve(edit plans)
  sharing.serve_on_watch(edit plans)

  Proposal {
    changes: List.filled_by(depot.buses.size, bus => plans.get(bus).map(plan => copy plan.changes)),
    short_of_spares: sharing.short_of_spares.keys().sorted().map(bus => depot.buses[bus].name),
  }
}

// Gives each bus that's off the road a plan, if it can pass along with the earlier ones that have.
fn Sharing.serve_off_the_road(edit self, edit plans: Plans) {
  for bus in @planner.buses_with(:off_the_road) {
    if @plan_from_rest(edit plans, bus) { continue }
    first_choice = @first_choice(bus) else continue
    if @make_room(plans, bus, first_choice) is some(rearranged) {
      plans = rearranged
    } else {
      @short_of_spares.add(bus)
    }
  }
}

// Gives each bus a plan that leaves it fit, and keeps it fit from then on, if every other bus that
// has a plan can still meet its standard.
fn Sharing.make_each_fit(edit self, edit plans: Plans) {
  for bus in plans.keys().sorted() {
    @kept_fit.add(bus)
    var trial = copy plans
    _ = trial.swap_remove(bus)
    if @plan_from_rest(edit trial, bus) {
      plans = trial
    } else if @first_choice(bus) is some(first_choice)
        and @make_room(trial, bus, first_choice) is some(rearranged) {
      plans = rearranged
    } else {
      _ = @kept_fit.swap_remove(bus)
    }
  }
}

// Gives each bus the best plan for the spares that the others leave. A better plan may free a spare
// for another, so this goes on until none gets better.
fn Sharing.improve(self, edit plans: Plans) {
  loop {
    var has_improved = false
    for bus in plans.keys().sorted() {
      if @plan_from_rest(edit plans, bus) { has_improved = true }
    }

    // A shorter plan for one bus comes before a better spare for another.
    if has_improved { continue }
    for bus in plans.keys().sorted() {
      if @upgrade(edit plans, bus) { has_improved = true }
    }

    if not has_improved { return }
  }
}

// Gives each bus on watch a plan from the spares that are still left. No other plan changes.
fn Sharing.serve_on_watch(edit self, edit plans: Plans) {
  for bus in @planner.buses_with(:watch) {
    if not @plan_from_rest(edit plans, bus) and @first_choice(bus) is not none {
      @short_of_spares.add(bus)
    }
  }
}

fn Sharing.demand_of(self, bus: BusIndex) -> Demand {
  Demand { bus, standard: if @kept_fit.has(bus) { :fit } else { :passes } }
}

// Returns the plan that a bus would get if it had the whole rack.
fn Sharing.first_choice(self, bus: BusIndex) -> Plan? {
  @planner.plan(@demand_of(bus), @planner.depot.spares)
}

fn Sharing.left_by_others(self, plans: Plans, bus: BusIndex) -> List<Tire> {
  var used = Set<Serial>()
  for other, plan in plans {
    if other != bus { used.extend(serials_in(plan)) }
  }

  @planner.spares_but(used)
}

// Plans a bus with the spares that the others leave. Returns whether that gave it a plan, or one
// that's better than it had.
fn Sharing.plan_from_rest(self, edit plans: Plans, bus: BusIndex) -> Bool {
  plan = @planner.plan(@demand_of(bus), @left_by_others(plans, bus)) else return false
  if plans.get(bus) is some(current) and rank(current) <= rank(plan) { return false }
  plans[bus] = plan
  true
}

// A lower rank is better.
fn rank(plan: Plan) -> (Size, Bool) { (plan.changes.size, plan.judgment.verdict != :fit) }

// The rack often just runs out. Counting shows that at once, with no need to work out every bus's
// sets of spares.
fn Sharing.has_too_few_spares(self, buses: [BusIndex]) -> Bool {
  depot = @planner.depot
  needed = buses.sum(bus => {
    needs.least_spares(depot.buses[bus].axles, @planner.limits, @demand_of(bus).standard)
  })

  needed > depot.spares.size
}

// Returns plans for the newcomer and every bus that has one, or none if they can't all meet their
// standards.
//
// The newcomer takes its first choice, and the buses that lose a spare to it look among the rest.
// Any that can't manage become its rivals, and it's tried again with the rack shared exactly among
// those. If they can't all manage with the whole rack, neither can all the buses. So a bus that can
// make do stays out of the slow search.
fn Sharing.make_room(edit self, plans: Plans, newcomer: BusIndex, first_choice: Plan) -> Plans? {
  if @has_too_few_spares(plans.keys() + [newcomer]) { return none }

  var rivals = Plans.of_pairs([(newcomer, first_choice)])
  loop {
    taken = Set.of(rivals.values().flat_map(plan => serials_in(plan)))
    var trial = copy rivals, displaced = List<BusIndex>()
    for bus, plan in plans {
      if rivals.has(bus) { continue }
      if serials_in(plan).any(serial => taken.has(serial)) {
        displaced.push(bus)
      } else {
        trial[bus] = plan
      }
    }

    var stuck = List<BusIndex>()
    for bus in displaced {
      if not @plan_from_rest(edit trial, bus) { stuck.push(bus) }
    }

    if stuck.is_empty() { return trial }
    demands = (rivals.keys() + stuck).map(bus => @demand_of(bus))
    rivals = try @exact.plans_for(demands, @planner)
  }
}

// Trades a plan's spares for better ones that the others leave. Returns whether there were any.
fn Sharing.upgrade(self, edit plans: Plans, bus: BusIndex) -> Bool {
  inspection = @planner.depot.inspection_with(bus, @left_by_others(plans, bus))
  current = Plan(inspection, @planner.limits, plans[bus].changes) catch _ {
    panic("no other plan has this one's spares")
  }

  plans[bus] = upgrades.upgraded(current)
  plans[bus].changes != current.changes
}

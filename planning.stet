// Plans one of a depot's buses with some of the rack. Sharing the rack does that again and again.
import ./checks
import ./depots { Depot }
import ./faults { Standard, Verdict }
import ./fleet { Limits }
import ./plans { Plan }
import ./search
import ./tires { Serial, Tire }

// An index into the depot's buses.
pub type BusIndex = Size

pub type Plans = Map<BusIndex, Plan>

// A bus, and the least that its plan has to achieve.
pub data Demand { bus: BusIndex, standard: Standard }

pub type Planner {
  pub readonly depot: Depot,
  pub readonly limits: Limits,
  verdicts: List<Verdict>,  // for each bus, as it stands
}

pub fn Planner.new(depot: Depot, limits: Limits) -> Planner {
  verdicts = checks.check_depot(depot, limits).map(judgment => judgment.verdict)
  Planner { depot, limits, verdicts }
}

// Returns the buses that have this verdict, in the depot's order.
pub fn Planner.buses_with(self, verdict: Verdict) -> List<BusIndex> {
  List<BusIndex>.filled_by(@verdicts.size, bus => bus).filter(bus => @verdicts[bus] == verdict)
}

// Returns the plan that a bus would get by itself, if it had just these spares. A bus that has to
// be fit gets none that would leave it on watch.
pub fn Planner.plan(self, demand: Demand, spares: [Tire]) -> Plan? {
  inspection = @depot.inspection_with(demand.bus, spares)
  changes = try match demand.standard {
    :passes => search.propose(inspection, @limits, @verdicts[demand.bus], :passes)
    :fit => search.fewest_changes(inspection, @limits, :fit)
  }

  Plan(inspection, @limits, changes) catch _ { panic("the search's changes fail the check") }
}

// Returns the rack's spares, apart from those that are taken.
pub fn Planner.spares_but(self, taken: Set<Serial>) -> List<Tire> {
  @depot.spares.filter(spare => not taken.has(spare.serial))
}

pub fn serials_in(plan: Plan) -> List<Serial> { plan.changes.map(change => change.tire.serial) }

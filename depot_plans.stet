// A depot's plans, once they've been checked together. Only `DepotPlan.new` makes one, so whatever
// shares out the rack doesn't have to be trusted.

pub module

import ./checks
import ./depots { Depot, Name }
import ./fleet { Limits }
import ./plans { Change, Plan }
import ./standards
import ./tires { Serial, Tire }

pub type DepotPlan {
  pub readonly depot: Depot,
  pub readonly limits: Limits,
  pub readonly plans: List<Plan?>,  // for each bus, in the depot's order
}
  claim @plans.size == @depot.buses.size

  // Each plan starts from its bus as it stands, and the rack. So all that's claimed of a Plan is
  // true of that bus, and none counts on a tire that another takes off.
  claim every bus, planned in @plans {
    if planned is some(plan) {
      plan.inspection.axles == @depot.buses[bus].axles
        and plan.inspection.spares == @depot.spares
        and plan.limits == @limits
    }
  }

  // No serial number is in two plans.
  claim every bus in 0..@plans.size {
    every earlier in 0..bus { not have_tire_in_common(@plans[earlier], @plans[bus]) }
  }

spec fn have_tire_in_common(one: Plan?, other: Plan?) -> Bool {
  one is some(a) and other is some(b) and any mine in a.changes {
    any theirs in b.changes { mine.tire.serial == theirs.tire.serial }
  }
}

// The harm to rule out is a mechanic sent for a tire that's on another bus. So whether or not the
// other's plan has been done, it has none of the tires that this bus runs on after its own.
pub proof fn jobs_are_independent(all: DepotPlan, bus: Size, other: Size, serial: Serial) {
  require bus < all.plans.size and other < all.plans.size and bus != other
  require all.plans[bus] is some(plan) and depots.carries(plan.after, serial)

  claim not depots.carries(all.depot.buses[other].axles, serial)
  claim if all.plans[other] is some(theirs) { not depots.carries(theirs.after, serial) }

  if depots.carries(all.depot.buses[bus].axles, serial) {
    depots.has_one_owner(all.depot, bus, serial)
  }

  if depots.carries(all.depot.buses[other].axles, serial) {
    depots.has_one_owner(all.depot, other, serial)
  }
}

pub type Refusal = bad_plan(Name, plans.Refusal) | in_two_plans(Serial)

// Checks changes that a search or a mechanic proposes. A bus that's left as it is has none.
pub fn DepotPlan.new(depot: Depot, limits: Limits, changes: [List<Change>?]) -> DepotPlan
    fails Refusal {
  require changes.size == depot.buses.size

  claim if succeeds {
    result.depot == depot
      and result.limits == limits
      and every bus, plan in result.plans { plan?.changes == changes[bus] }
  }

  var checked = List<Plan?>()
  for bus, proposed in changes {
    own = proposed else {
      checked.push(none)
      continue
    }

    plan = Plan(depot.inspection(bus), limits, own) catch reason {
      fail Refusal.bad_plan(depot.buses[bus].name, reason)
    }

    for change in own {
      if is_used(change.tire.serial, checked) { fail Refusal.in_two_plans(change.tire.serial) }
    }

    checked.push(plan)
  }

  DepotPlan { depot, limits, plans: checked }
}

fn is_used(serial: Serial, plans: [Plan?]) -> Bool {
  plans.any(planned => {
    planned is some(plan) and plan.changes.any(change => change.tire.serial == serial)
  })
}

// Returns the spares that no plan mounts, in the rack's order.
pub fn DepotPlan.spares_left(self) -> List<Tire> {
  claim every tire: Tire {
    result.has(tire)
      == (@depot.spares.has(tire) and every planned in @plans {
        if planned is some(plan) {
          every change in plan.changes { change.tire.serial != tire.serial }
        }
      })
  }

  @depot.spares.filter(spare => not is_used(spare.serial, @plans))
}

// Returns how many buses may run once every plan is done.
pub fn DepotPlan.running_count(self) -> Size {
  claim result == range_list(0, @plans.size).count(bus => {
    axles = if @plans[bus] is some(plan) { plan.after } else { @depot.buses[bus].axles }
    standards.bus_meets(axles, @limits, :passes)
  })

  var count = 0
  for index, bus in @depot.buses {
    if @plans[index] is not none or checks.check_bus(bus.axles, @limits).verdict != :off_the_road {
      count += 1
    }
  }

  count
}

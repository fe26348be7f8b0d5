// The exact search for a way to share the rack, among buses that compete for it.
//
// This is how its modules fit together, from the top down:
//
// 1. sharing.stet serves the buses in order, each with the spares that the others leave. Only when
//    that fails does it come here, with the buses that are in each other's way.
// 2. This module finds which of their axles are short of spares, has spares set aside for those,
//    and then plans each bus with its share.
// 3. needs.stet works out every set of tires that would fill such an axle, or all of a bus's.
// 4. families.stet stores those sets, of which there may be millions, as one small diagram.
// 5. packing.stet picks a set from each family, so that no tire is in two, or shows that it can't.
// 6. blends.stet works out the prices that guide its picks.
//
// The last three know nothing of buses, and have words of their own:
//
// - An item is a tire. It's either a spare or one of a bus's own, and needs.stet numbers them.
// - A buyer is one of a bus's short axles, or the bus itself once they've been joined.
// - A family has the sets of items that would each be enough for one buyer.
// - To join families is to make one whose sets are each enough for all of their buyers.
//
// For example, two buses lack a front tire, and spare 0 suits both, but spare 1 only the first.
// Their families have the sets {0} and {1}, and just {0}. So the first gets 1, and the second 0.
import ./families { Family }
import ./inspections
import ./needs { Need, Rack }
import ./packing
import ./planning { BusIndex, Demand, Planner, Plans, serials_in }
import ./tires { Tire }

// These affect the speed, and which way to share is found, but not whether one is. A need is joined
// at once if its width is at most `max_width`. A wider one is joined once a search has tried
// `patience` branches, unless it only has one axle.
pub data Tuning { max_width: F64 = 200.0, patience: Size = packing.usual_patience }

// `needs` has the demands that have been short of spares. It's kept from one search to the next.
pub type ExactSharing { rack: Rack, tuning: Tuning, needs: Map<Demand, Need> = Map() }

pub fn ExactSharing.new(planner: Planner, tuning: Tuning) -> ExactSharing {
  ExactSharing { rack: Rack(planner.depot.spares, planner.limits), tuning }
}

// Returns a plan for each demand's bus, or none if no way to share the rack meets them all.
//
// A large rack can fill an axle in millions of ways, but such an axle is seldom the trouble. So
// spares are only set aside for the axles that have been found short. If those can't all be filled,
// neither can the buses. Otherwise each bus fills its other axles from what's left. If one can't,
// another of its axles is short, and it's all tried again.
pub fn ExactSharing.plans_for(edit self, demands: [Demand], planner: Planner) -> Plans? {
  loop {
    shares = try @set_aside(demands.filter(demand => @needs.has(demand)))
    var plans = Plans(), taken = Set.of(shares.values().join([]).map(spare => spare.serial))
    for demand in demands {
      share = shares.get(demand.bus) else []
      spares = share + planner.spares_but(taken)

      // The share alone is quicker to search, and leaves more for the others.
      if (planner.plan(demand, share) else planner.plan(demand, spares)) is some(plan) {
        taken.extend(serials_in(plan))
        plans[demand.bus] = plan
      } else {
        @widen_need(demand, spares, planner)
      }
    }

    if plans.size == demands.size { return plans }
  }
}

// Returns enough spares for each demand's need, or none if the rack can't meet them all.
fn ExactSharing.set_aside(edit self, demands: [Demand]) -> Map<BusIndex, List<Tire>>? {
  sets = match packing.attempt(@buyers(demands, has_dragged_on: false), @tuning.patience) {
    :found(found) => found
    :shortage => return none
    :undecided => try packing.disjoint_sets(@buyers(demands, has_dragged_on: true))
  }

  var shares = Map<BusIndex, List<Tire>>()
  owners = demands.flat_map(demand => List.filled(@needs[demand].buyer_count(), demand.bus))
  for at, bus in owners {
    shares.get_or_insert(bus, []).extend(@rack.spares_among(sets[at]))
  }

  shares
}

// Joins the needs that are due to be, and returns all of their buyers, in order.
//
// Joining a bus's axles can take seconds, so unless it's cheap, they first compete as if each were
// a bus. That usually decides it. But where the rack is only just enough, or only just not, prices
// can't see that two of a bus's axles want the same tire of its own, and the search drags on.
fn ExactSharing.buyers(edit self, demands: [Demand], has_dragged_on: Bool) -> List<Family> {
  for demand in demands {
    edit need = @needs[demand]
    is_cheap = need.width <= @tuning.max_width
    if is_cheap or (has_dragged_on and need.axles.size > 1) { need.join(@rack) }
  }

  demands.flat_map(demand => @needs[demand].buyers())
}

// Adds to the need of a demand that these spares can't meet.
fn ExactSharing.widen_need(edit self, demand: Demand, spares: [Tire], planner: Planner) {
  axles = planner.depot.buses[demand.bus].axles
  stock = inspections.mounted_tires(axles) + spares
  known = @needs.get(demand)?.axles else []
  short = needs.short_axles(axles, known, stock, planner.limits, demand.standard)
  if short == known { panic("a bus's share is enough for the axles in its need") }
  @needs[demand] = @rack.need_for(axles, short, planner.limits, demand.standard)
}

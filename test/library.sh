#!/bin/sh
# Adds the library to a new program, as a user would, and has that judge the examples and its own bus.
set -eu
project=$(cd "$(dirname "$0")/.." && pwd)
work=$(mktemp -d)
trap 'rm -rf "$work"' EXIT

stet new "$work/depot" tool empty
cd "$work/depot"
stet add "$project" garage/tirefit
cp "$project"/examples/*.json src/
rm -f src/main.tests
cat > src/main.stet <<'END'
import garage/tirefit
import garage/tirefit/buses { Position }
import garage/tirefit/checks
import garage/tirefit/faults { Verdict }
import garage/tirefit/fleet
import garage/tirefit/inspections
import garage/tirefit/plans { Change, Plan }
import garage/tirefit/report
import garage/tirefit/tires { Wear }

const bus_json: Str = embed "bus.json"
const limits_json: Str = embed "limits.json"

fn main() {
  inspection = inspections.read(bus_json)
  limits = fleet.read(limits_json)
  Console.print("{checks.check_bus(inspection.axles, limits).verdict == Verdict.off_the_road}")
  Console.print("{inspection.axles[1].tires[3]?.uneven_wear(2) == Wear.one_shoulder}")

  retread_in_front = Change { position: Position { axle: 0, wheel: 0 }, tire: inspection.spares[0] }
  _ = Plan(inspection, limits, [retread_in_front]) catch _ { Console.print("refused") }

  text = report.advice_text(inspection.axles, tirefit.advise(inspection, limits))
  Console.print(text.lines().last() else "")
}
END

stet run src/main.stet > out
printf 'true\ntrue\nrefused\nAfterward: FIT\n' | diff - out

# It plans the example depot, and can't give one spare to two buses.
cat > src/main.stet <<'END'
import garage/tirefit
import garage/tirefit/depot_plans { DepotPlan }
import garage/tirefit/depots
import garage/tirefit/fleet
import garage/tirefit/report

const depot_json: Str = embed "depot.json"
const limits_json: Str = embed "limits.json"

fn main() {
  depot = depots.read(depot_json)
  limits = fleet.read(limits_json)
  answer = tirefit.advise_depot(depot, limits)
  Console.print("{answer.plan.running_count()} run, and {answer.short_of_spares[0]} waits")
  Console.print(report.depot_advice_text(answer).lines().last() else "")

  one_at_a_time = List.filled_by(3, bus => {
    tirefit.advise(depot.inspection(bus), limits).plan.map(plan => copy plan.changes)
  })
  _ = DepotPlan(depot, limits, one_at_a_time) catch :in_two_plans(serial) {
    Console.print("{serial} is wanted twice")
  }
}
END

stet run src/main.stet > out
printf '2 run, and GREEN waits\nSpares left: none\nS1 is wanted twice\n' | diff - out

# Nor can it make a depot, or its plans, without the checks.
cp src/main.stet checked
for edit in \
  's/depots.read(depot_json)/depots.Depot { ..depots.read(depot_json), spares: [] }/' \
  's/answer.plan.running/DepotPlan { depot, limits, plans: [] }.running/'
do
  sed "$edit" checked > src/main.stet
  if stet check src/main.stet > out 2>&1; then exit 1; fi
  grep -q 'error: private-field' out
done

# It can aim for fit, for a bus or a depot, and still pass either call as a function with no aim.
cat > src/main.stet <<'END'
import garage/tirefit { Advice, DepotAdvice }
import garage/tirefit/depots { Bus, Depot, Name }
import garage/tirefit/fleet { Limits }
import garage/tirefit/inspections { Inspection }
import garage/tirefit/plans { Plan }

const bus_json: Str = embed "half_worn.json"
const limits_json: Str = embed "limits.json"

data Advisers { bus: fn(Inspection, Limits) -> Advice, depot: fn(Depot, Limits) -> DepotAdvice }

fn show(planned: Plan?) {
  if planned is some(plan) { Console.print("{plan.changes.size} {plan.judgment.verdict.name}") }
}

fn main() {
  inspection = inspections.read(bus_json)
  limits = fleet.read(limits_json)
  depot = Depot([Bus { name: Name.read("RED") else return, axles: inspection.axles }], inspection.spares)
  show(tirefit.advise(inspection, limits, aim: :fit).plan)
  show(tirefit.advise_depot(depot, limits, aim: :fit).plan.plans[0])

  usual = Advisers { bus: tirefit.advise, depot: tirefit.advise_depot }
  show(usual.bus(inspection, limits).plan)
  show(usual.depot(depot, limits).plan.plans[0])
}
END

stet run src/main.stet > out
printf '2 fit\n2 fit\n1 watch\n1 watch\n' | diff - out

# A program that builds its own bus gets no verdict or plan with a tire that a file couldn't give.
cat > src/main.stet <<'END'
import garage/tirefit
import garage/tirefit/buses { Axle, DiameterRange }
import garage/tirefit/fleet
import garage/tirefit/inspections { Inspection }
import garage/tirefit/tires { Depth, Millimeters, Serial, Tire }

const limits_json: Str = embed "limits.json"

fn main() {
  [groove, single, dual, later_dual] = Env.args().filter_map(arg => arg.to_int()) else return
  grooves_mm: List<Depth> = [9, Millimeters(groove)]
  var spare = Tire {
    serial: Serial.read("S1") else return,
    grooves_mm,
    diameter_mm: 1000,
    repairs: [],
    is_retread: false,
    single_rating_kg: single,
    dual_rating_kg: dual,
  }

  spare.dual_rating_kg = later_dual
  front = Axle {
    role: :steer,
    wheels: :single,
    load_kg: 6600,
    diameter_mm: DiameterRange { min: 970, max: 1020 },
    tires: [none, none],
  }

  answer = tirefit.advise(Inspection([front], [spare]), fleet.read(limits_json))
  Console.print(answer.judgment.verdict.name)
}
END

stet build src/main.stet --dev -o own
test "$(./own 30 10000 10000 10000)" = off_the_road
for slip in "-1 3550 3250 3250" "31 3550 3250 3250" "9 10001 3250 3250" "9 3550 3551 3250" "9 3550 3250 3551"; do
  code=0
  ./own $slip > out 2> err || code=$?
  test "$code" = 101
  test ! -s out
  grep -q '^stopped: Where' err
done

# One that gives an axle no range doesn't compile.
cp src/main.stet with_range
for edit in '/DiameterRange { min/d' 's/DiameterRange { min.*}/none/'; do
  sed "$edit" with_range > src/main.stet
  if stet check src/main.stet > out 2>&1; then exit 1; fi
  grep -qE 'error: (missing-field: This .Axle.|type-mismatch: Expected .DiameterRange.)' out
done

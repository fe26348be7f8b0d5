#!/bin/sh
# Adds the library to a new program, as a user would, and has that judge the example bus.
set -eu
project=$(cd "$(dirname "$0")/.." && pwd)
work=$(mktemp -d)
trap 'rm -rf "$work"' EXIT

stet new "$work/depot" tool empty
cd "$work/depot"
stet add "$project" garage/tirefit
cp "$project/examples/bus.json" "$project/examples/limits.json" src/
rm -f src/main.tests
cat > src/main.stet <<'END'
import garage/tirefit
import garage/tirefit/buses { Position }
import garage/tirefit/checks
import garage/tirefit/faults { Verdict }
import garage/tirefit/fleet
import garage/tirefit/inspections
import garage/tirefit/plans { Change, Plan }
import garage/tirefit/report
import garage/tirefit/tires { Wear }

const bus_json: Str = embed "bus.json"
const limits_json: Str = embed "limits.json"

fn main() {
  inspection = inspections.read(bus_json)
  limits = fleet.read(limits_json)
  Console.print("{checks.check_bus(inspection.axles, limits).verdict == Verdict.off_the_road}")
  Console.print("{inspection.axles[1].tires[3]?.uneven_wear(2) == Wear.one_shoulder}")

  retread_in_front = Change { position: Position { axle: 0, wheel: 0 }, tire: inspection.spares[0] }
  _ = Plan(inspection, limits, [retread_in_front]) catch _ { Console.print("refused") }

  text = report.advice_text(inspection.axles, tirefit.advise(inspection, limits))
  Console.print(text.lines().last() else "")
}
END

stet run src/main.stet > out
printf 'true\ntrue\nrefused\nAfterward: FIT\n' | diff - out

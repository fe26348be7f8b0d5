import ./checks
import ./buses { DiameterRange }
import ./samples { axle, limits, tire }
import ./tires { Tire }

test "a fit bus takes one word" {
  axles = [axle(:steer, [tire("A"), tire("B")])]
  expect judgment_text(axles, checks.check_bus(axles, limits)) == "FIT\n"
}

test "each fault is put into words, with its place" {
  patched = Tire { ..tire("A", [3]), repairs: [:puncture, :puncture, :section], is_retread: true }
  single_only = Tire { ..tire("D", [12, 9, 12], 1005), dual_rating_kg: none }
  weak = Tire { ..tire("E", [12], 1020), dual_rating_kg: 2500 }
  rear = axle(:drive, [tire("C"), single_only, weak, none])
  axles = [
    axle(:steer, [patched, tire("B", [4.5])]),
    Axle { ..rear, diameter_mm: DiameterRange { min: 990, max: 1010 } },
  ]

  expect judgment_text(axles, checks.check_bus(axles, limits)).lines() == [
    "OFF THE ROAD",
    "  off the road  1L (A)            shallowest groove is 3 mm (minimum 3.2 mm)",
    "  off the road  1L (A)            2 puncture repairs (maximum 1)",
    "  off the road  1L (A)            1 section repair (maximum 0)",
    "  off the road  1L (A)            a retread isn't allowed on this axle",
    "  watch         1R (B)            shallowest groove is 4.5 mm (watch below 5 mm)",
    "  off the road  2LI (D)           has no dual rating, so it can't run in a pair",
    "  watch         2LI (D)           grooves differ by 3 mm (watch above 2 mm): "
      + "worn in the center, so check for overinflation",
    "  off the road  2RI (E)           rated for 2500 kg, but carries 3000 kg",
    "  off the road  2RI (E)           diameter is 1020 mm (the axle takes 990 mm to 1010 mm)",
    "  off the road  2RO               no tire",
    "  watch         2LO (C), 2LI (D)  diameters in the pair differ by 5 mm (watch above 4 mm)",
    "  watch         2LO (C), 2LI (D)  treads in the pair differ by 3 mm (watch above 2 mm)",
    "  off the road  2LO (C), 2RI (E)  diameters on the axle differ by 20 mm (maximum 13 mm)",
  ]
}

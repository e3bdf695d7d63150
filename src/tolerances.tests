import ./optics { Axis }
import ./samples { lens, lenses }

fn faults(ordered: Lens, actual: Lens) -> List<Property> {
  usual.lens_deviations(:right, ordered, actual).map(deviation => deviation.property)
}

test "a lens at a limit is good, and one just past it isn't" {
  expect faults(lens, Lens { ..lens, sphere: -2.13 }) == []
  expect faults(lens, Lens { ..lens, sphere: -2.14 }) == [:sphere]
  expect faults(lens, Lens { ..lens, cylinder: -1.62 }) == []
  expect faults(lens, Lens { ..lens, cylinder: -1.61 }) == [:cylinder]
  expect faults(lens, Lens { ..lens, addition: 0.13 }) == []
  expect faults(lens, Lens { ..lens, addition: 0.14 }) == [:addition]
  expect faults(lens, Lens { ..lens, pupil_distance: 30.5, height: 21 }) == []
  expect faults(lens, Lens { ..lens, pupil_distance: 30.4 }) == [:pupil_distance]
  expect faults(lens, Lens { ..lens, height: 21.1 }) == [:height]
}

test "179 degrees and 1 degree are two degrees apart" {
  expect faults(lens, Lens { ..lens, axis: 1 }) == []
  expect faults(lens, Lens { ..lens, axis: 2 }) == [:axis]
  expect faults(lens, Lens { ..lens, axis: 177 }) == []
  expect faults(lens, Lens { ..lens, axis: 176 }) == [:axis]
}

test "a strong lens may be off by a percentage" {
  strong = Lens { ..lens, sphere: -10 }
  expect faults(strong, Lens { ..lens, sphere: -10.20 }) == []
  expect faults(strong, Lens { ..lens, sphere: -10.21 }) == [:sphere]
}

test "a weaker cylinder's axis may be further off, in whatever order the steps are listed" {
  limits = each(usual, Tolerances { ..usual, weak_cylinders: usual.weak_cylinders.reversed() })
  (hundredths, degrees) = each((25, 14), (26, 7), (50, 7), (75, 5), (150, 3), (151, 2))
  ordered = Lens { ..lens, cylinder: Diopters.units(-hundredths), axis: 90 }
  expect limits.allows_axis(ordered, Lens { ..ordered, axis: 90 + degrees })
  expect not limits.allows_axis(ordered, Lens { ..ordered, axis: 91 + degrees })
}

test "a lens without a cylinder has no axis to get wrong" (axis: Axis) {
  round = Lens { ..lens, cylinder: 0 }
  expect faults(round, Lens { ..round, cylinder: -0.10, axis }) == []
  expect faults(Lens { ..round, cylinder: -0.10, axis }, round) == []
}

test "a measurement may be in the plus form, but a wrong sign alone is a fault" {
  expect faults(lens, Lens { ..lens, sphere: -3.75, cylinder: 1.75, axis: 89 }) == []
  expect faults(lens, Lens { ..lens, cylinder: 1.75 }) == [:sphere, :axis]
}

test "an order in the plus form is compared in the minus form" {
  ordered = Lens { ..lens, sphere: -3.75, cylinder: 1.75, axis: 89 }

  // Each number is within 0.13 as it's written, but the minus form's sphere is off by 0.24.
  expect faults(ordered, Lens { ..ordered, sphere: -3.63, cylinder: 1.87 }) == [:sphere]

  // The sphere is off by 0.25 as it's written, but only by 0.12 in the minus form.
  expect faults(ordered, Lens { ..ordered, sphere: -4.00, cylinder: 1.88 }) == []
}

test "a percentage is of the minus form's sphere" {
  ordered = Lens { ..lens, sphere: -14, cylinder: 4 }  // That's -10 in the minus form.
  expect faults(ordered, Lens { ..ordered, sphere: -14.20 }) == []
  expect faults(ordered, Lens { ..ordered, sphere: -14.21 }) == [:sphere]
}

test "each deviation names its eye" {
  actual = Lenses { right: Lens { ..lens, axis: 90 }, left: Lens { ..lens, height: 25 } }
  expect usual.deviations(lenses, actual)
    == [Deviation { eye: :right, property: :axis }, Deviation { eye: :left, property: :height }]
}

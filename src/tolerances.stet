// Compares lenses with what was ordered, allowing for the lab's tolerances.
import json { Json }
import ./optics { Diopters, Lens, Lenses, Position, degrees_apart, is_transposed }

pub type Percent = Int where 0 <= it <= 100
pub type Strength = Diopters where 0 <= it <= 50
pub type Degrees = Int where 0 <= it <= 90

// A weak cylinder's axis matters less, so it may be further off.
pub data WeakCylinder is Json { up_to: Strength, axis: Degrees }
pub type WeakCylinders = List<WeakCylinder> where it.size <= 20

// How far off a lens may be, either way. A lens that's exactly at a limit is good.
pub data Tolerances is Json {
  power: Strength,         // for the sphere, the cylinder and the addition
  power_percent: Percent,  // of the ordered power, which applies if that allows more
  axis: Degrees,
  weak_cylinders: WeakCylinders,
  centering: Position,  // for the pupil distance and the height
}

pub const usual = Tolerances {
  power: 0.13,
  power_percent: 2,
  axis: 2,
  weak_cylinders: [
    WeakCylinder { up_to: 0.25, axis: 14 },
    WeakCylinder { up_to: 0.50, axis: 7 },
    WeakCylinder { up_to: 0.75, axis: 5 },
    WeakCylinder { up_to: 1.50, axis: 3 },
  ],
  centering: 1.0,
}

pub type Eye = right | left
pub type Property = sphere | cylinder | axis | addition | pupil_distance | height

// One way in which a lens is outside tolerance.
pub data Deviation is Json { eye: Eye, property: Property }

// Lists the ways in which `actual` is outside tolerance of `ordered`.
pub fn Tolerances.deviations(self, ordered: Lenses, actual: Lenses) -> List<Deviation> {
  claim result.is_empty() == @accepts_pair(ordered, actual)
  claim @is_report(result, ordered, actual)

  @lens_deviations(:right, ordered.right, actual.right)
    + @lens_deviations(:left, ordered.left, actual.left)
}

fn Tolerances.lens_deviations(self, eye: Eye, ordered: Lens, actual: Lens) -> List<Deviation> {
  claim result.is_empty() == @accepts(ordered, actual)
  claim every deviation: Deviation {
    result.count_of(deviation)
      == if deviation.eye == eye and not @accepts_property(deviation.property, ordered, actual) {
        1
      } else {
        0
      }
  }

  Property.all
    .filter(property => not @allows(property, ordered, actual))
    .map(property => Deviation { eye, property })
}

fn Tolerances.allows(self, property: Property, ordered: Lens, actual: Lens) -> Bool {
  claim result == @accepts_property(property, ordered, actual)

  match property {
    :sphere => @allows_power(ordered.minus_sphere(), actual.minus_sphere())
    :cylinder => @allows_power(ordered.cylinder_strength(), actual.cylinder_strength())
    :axis => @allows_axis(ordered, actual)
    :addition => @allows_power(ordered.addition, actual.addition)
    :pupil_distance => (ordered.pupil_distance - actual.pupil_distance).abs() <= @centering
    :height => (ordered.height - actual.height).abs() <= @centering
  }
}

fn Tolerances.allows_power(self, ordered: Diopters, actual: Diopters) -> Bool {
  gap = (ordered - actual).abs()
  gap <= @power or gap * 100 <= ordered.abs() * @power_percent
}

fn Tolerances.allows_axis(self, ordered: Lens, actual: Lens) -> Bool {
  if ordered.cylinder == 0 or actual.cylinder == 0 { return true }  // Such a lens has no axis.

  gap = degrees_apart(ordered.minus_axis(), actual.minus_axis())
  gap <= @axis
    or @weak_cylinders.any(weak => ordered.cylinder_strength() <= weak.up_to and gap <= weak.axis)
}

// ## What "within tolerance" means
// These call none of the code above, or of optics.stet, so that one slip can't change both.

pub spec fn Tolerances.accepts_pair(self, ordered: Lenses, actual: Lenses) -> Bool {
  @accepts(ordered.right, actual.right) and @accepts(ordered.left, actual.left)
}

// Whether `report` names each eye and property that's outside tolerance once, and names no other.
pub spec fn Tolerances.is_report(
  self,
  report: [Deviation],
  ordered: Lenses,
  actual: Lenses,
) -> Bool {
  every deviation: Deviation {
    is_good = match deviation.eye {
      :right => @accepts_property(deviation.property, ordered.right, actual.right)
      :left => @accepts_property(deviation.property, ordered.left, actual.left)
    }

    report.count_of(deviation) == if is_good { 0 } else { 1 }
  }
}

spec fn Tolerances.accepts(self, ordered: Lens, actual: Lens) -> Bool {
  every property in Property.all { @accepts_property(property, ordered, actual) }
}

spec fn Tolerances.accepts_property(self, property: Property, ordered: Lens, actual: Lens) -> Bool {
  match property {
    :sphere => @accepts_power(highest_power(ordered), highest_power(actual))
    :cylinder => @accepts_power(ordered.cylinder.units.abs(), actual.cylinder.units.abs())
    :axis => ordered.cylinder == 0 or actual.cylinder == 0 or @accepts_axis(ordered, actual)
    :addition => @accepts_power(ordered.addition.units, actual.addition.units)
    :pupil_distance =>
      (ordered.pupil_distance.units - actual.pupil_distance.units).abs() <= @centering.units
    :height => (ordered.height.units - actual.height.units).abs() <= @centering.units
  }
}

// Powers are in hundredths of a diopter here. A lens's highest is its sphere in the minus form.
spec fn highest_power(lens: Lens) -> Int { lens.sphere.units + max(lens.cylinder.units, 0) }

spec fn Tolerances.accepts_power(self, ordered: Int, actual: Int) -> Bool {
  100 * (ordered - actual).abs() <= max(100 * @power.units, ordered.abs() * @power_percent)
}

spec fn Tolerances.accepts_axis(self, ordered: Lens, actual: Lens) -> Bool {
  quarter_turn = if (ordered.cylinder > 0) == (actual.cylinder > 0) { 0 } else { 90 }
  turn = (actual.axis + quarter_turn - ordered.axis + 180) % 180
  gap = min(turn, 180 - turn)
  gap <= @axis or any weak in @weak_cylinders {
    ordered.cylinder.units.abs() <= weak.up_to.units and gap <= weak.axis
  }
}

// The lab is never blamed for making exactly what was ordered, in whichever form it's written.
pub proof fn exact_lens_is_accepted(limits: Tolerances, ordered: Lens, actual: Lens) {
  require actual == ordered or is_transposed(ordered, actual)

  claim limits.accepts(ordered, actual)
}

// Nor does any verdict depend on the form in which a measurement or an order is written.
pub proof fn form_is_ignored(limits: Tolerances, other: Lens, a: Lens, b: Lens) {
  require is_transposed(a, b)

  claim every property: Property {
    limits.accepts_property(property, other, a) == limits.accepts_property(property, other, b)
      and limits.accepts_property(property, a, other) == limits.accepts_property(property, b, other)
  }

  claim limits.accepts(other, a) == limits.accepts(other, b)
  claim limits.accepts(a, other) == limits.accepts(b, other)
}

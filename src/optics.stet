// A lens's power, angle and centering, as they're prescribed or measured.
import json { Json }

pub type Diopters = Decimal(2)
pub type Millimeters = Decimal(1)

// These ranges are wider than any lens that can be made.
pub type Power = Diopters where -50 <= it <= 50
pub type Addition = Diopters where 0 <= it <= 50
pub type Position = Millimeters where 0 <= it <= 100

// The angle of a cylinder's axis, in degrees. 0 and 180 are the same angle.
pub type Axis = Int where 0 <= it <= 180

// No field has a default, since a measurement that was left out would look like a lab error.
pub data Lens is Json {
  sphere: Power,
  cylinder: Power,
  axis: Axis,
  addition: Addition,
  pupil_distance: Position,  // from the middle of the bridge to the lens's center
  height: Position,          // from the bottom of the lens to its center
}

pub data Lenses is Json { right: Lens, left: Lens }

// How far one axis has to turn to lie on the other, going the shorter way (NOTES.md, rule 2).
pub fn degrees_apart(a: Axis, b: Axis) -> Int {
  claim 0 <= result <= 90
  claim (a + result) % 180 == b % 180 or (b + result) % 180 == a % 180

  gap = (a - b).abs()
  min(gap, 180 - gap)
}

// The same lens can be written with a plus or a minus cylinder, and prescribers and lensmeters use
// both. Lenses are compared by these three values, which are those of the minus form.
pub fn Lens.minus_sphere(self) -> Diopters {
  if @cylinder > 0 { @sphere + @cylinder } else { @sphere }
}

pub fn Lens.cylinder_strength(self) -> Diopters { @cylinder.abs() }

pub fn Lens.minus_axis(self) -> Axis {
  if @cylinder > 0 { (@axis + 90) % 180 } else { @axis }
}

// Whether `a` and `b` are one lens, written in the two forms.
pub spec fn is_transposed(a: Lens, b: Lens) -> Bool {
  b.sphere == a.sphere + a.cylinder
    and b.cylinder == -a.cylinder
    and (b.axis - a.axis == 90 or a.axis - b.axis == 90)
    and b.addition == a.addition
    and b.pupil_distance == a.pupil_distance
    and b.height == a.height
}

// Sample values that the tests share.
import ./optics { Lens, Lenses }

pub const lens = Lens {
  sphere: -2.00,
  cylinder: -1.75,
  axis: 179,
  addition: 0,
  pupil_distance: 31.5,
  height: 20,
}

pub const lenses = Lenses { right: lens, left: lens }

// Sample values that the tests share.
import ./optics { Axis, Lens, Lenses }
import ./products { PriceList, Product, Specification }

pub const lens = Lens {
  sphere: -2.00,
  cylinder: -1.75,
  axis: 179,
  addition: 0,
  pupil_distance: 31.5,
  height: 20,
}

pub const lenses = Lenses { right: lens, left: lens }

// Each of these is well outside tolerance of `lenses`, and of the other.
pub const faulty = right_axis(5)
pub const stronger = Lenses { ..lenses, right: Lens { ..lens, sphere: -2.50 } }

pub fn right_axis(axis: Axis) -> Lenses { Lenses { ..lenses, right: Lens { ..lens, axis } } }

pub const prices = PriceList {
  single_vision: 40,
  bifocal: 70,
  progressive: 150,
  standard: 5,
  polycarbonate: 20,
  high_index: 55,
  anti_reflective: 30.50,
  photochromic: 60,
  polarized: 48,
}

// This costs 60.00.
pub const product = Product { design: :single_vision, material: :polycarbonate }
pub const specification = Specification { lenses, product }

// This costs 30.50 more.
pub const coated = Product { ..product, anti_reflective: true }

// What the lab makes, and what it charges for a pair.
import json { Json }
import ./optics { Lens, Lenses }

pub type Money = Decimal(2)
pub type Price = Money where 0 <= it <= 1_000_000

pub type Design = single_vision | bifocal | progressive
pub type Material = standard | polycarbonate | high_index

pub data Product is Json {
  design: Design,
  material: Material,
  anti_reflective: Bool = false,
  photochromic: Bool = false,
  polarized: Bool = false,
}

// A pair to be made. One that asked for the impossible would always come back as a lab error.
pub data Specification is Json { lenses: Lenses, product: Product }
  where product.design != :single_vision
      or (lenses.right.addition == 0 and lenses.left.addition == 0),
    "can't have an addition in a single vision lens"

// A pair costs the sum of its design, its material and its treatments.
pub data PriceList is Json {
  single_vision: Price,
  bifocal: Price,
  progressive: Price,
  standard: Price,
  polycarbonate: Price,
  high_index: Price,
  anti_reflective: Price,
  photochromic: Price,
  polarized: Price,
}

pub fn PriceList.price_of(self, product: Product) -> Money {
  claim result >= 0

  var price: Money = match product.design {
    :single_vision => @single_vision
    :bifocal => @bifocal
    :progressive => @progressive
  }

  price += match product.material {
    :standard => @standard
    :polycarbonate => @polycarbonate
    :high_index => @high_index
  }

  if product.anti_reflective { price += @anti_reflective }
  if product.photochromic { price += @photochromic }
  if product.polarized { price += @polarized }
  price
}

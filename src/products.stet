// What the lab makes, and what it charges for a pair.
import json { Json }
import ./optics { Lens, Lenses }

pub type Money = Decimal(2)
pub type Price = Money where 0 <= it <= 1_000_000

pub type Design = single_vision | bifocal | progressive
pub type Material = standard | polycarbonate | high_index

pub data Product is Json {
  design: Design,
  material: Material,
  anti_reflective: Bool = false,
  photochromic: Bool = false,
  polarized: Bool = false,
}

// A pair to be made. One that asked for the impossible would always come back as a lab error.
pub data Specification is Json { lenses: Lenses, product: Product }
  where product.design != :single_vision
      or (lenses.right.addition == 0 and lenses.left.addition == 0),
    "can't have an addition in a single vision lens"

// A pair costs the sum of its design, its material and its treatments.
pub data PriceList is Json {
  single_vision: Price,
  bifocal: Price,
  progressive: Price,
  standard: Price,
  polycarbonate: Price,
  high_index: Price,
  anti_reflective: Price,
  photochromic: Price,
  polarized: Price,
}

pub fn PriceList.price_of(self, product: Product) -> Money {
  claim result >= 0
  claim result.units == @cents_for(product)

  var price: Money = match product.design {
    :single_vision => @single_vision
    :bifocal => @bifocal
    :progressive => @progressive
  }

  price += match product.material {
    :standard => @standard
    :polycarbonate => @polycarbonate
    :high_index => @high_index
  }

  if product.anti_reflective { price += @anti_reflective }
  if product.photochromic { price += @photochromic }
  if product.polarized { price += @polarized }
  price
}

// ## What a pair costs
// This goes down the price list, where the code goes through the product, and the two share
// nothing, so that one slip can't change both.

pub spec fn PriceList.cents_for(self, product: Product) -> Int {
  // A new line in the price list won't compile until it's listed here.
  PriceList {
    single_vision,
    bifocal,
    progressive,
    standard,
    polycarbonate,
    high_index,
    anti_reflective,
    photochromic,
    polarized,
  } = self

  cents_if(product.design == :single_vision, single_vision)
    + cents_if(product.design == :bifocal, bifocal)
    + cents_if(product.design == :progressive, progressive)
    + cents_if(product.material == :standard, standard)
    + cents_if(product.material == :polycarbonate, polycarbonate)
    + cents_if(product.material == :high_index, high_index)
    + cents_if(product.anti_reflective, anti_reflective)
    + cents_if(product.photochromic, photochromic)
    + cents_if(product.polarized, polarized)
}

spec fn cents_if(is_ordered: Bool, price: Price) -> Int {
  if is_ordered { price.units } else { 0 }
}

// Leaving treatments off never costs more, so a shop that asks for less is never charged for an
// upgrade.
pub proof fn less_never_costs_more(prices: PriceList, less: Product, more: Product) {
  require less.design == more.design, less.material == more.material
  require more.anti_reflective or not less.anti_reflective
  require more.photochromic or not less.photochromic
  require more.polarized or not less.polarized

  claim prices.price_of(less) <= prices.price_of(more)
}

import json
import ./samples { prices, product, specification }

test "a pair costs the sum of its design, material and treatments" {
  expect prices.price_of(product) == 60
  expect prices.price_of(Product { design: :bifocal, material: :standard }) == 75
  expect prices.price_of(Product { design: :progressive, material: :high_index }) == 205
  expect prices.price_of(Product { ..product, anti_reflective: true }) == 90.50
  expect prices.price_of(Product { ..product, photochromic: true }) == 120
  expect prices.price_of(Product { ..product, polarized: true, photochromic: true }) == 168
}

test "a single vision lens can't have an addition" {
  text = json.encode(specification).replace(`"addition":0.00`, `"addition":2.00`)
  expect json.try_decode<Specification>(text) is none
  expect json.try_decode<Specification>(text.replace("single_vision", "bifocal")) is not none
}

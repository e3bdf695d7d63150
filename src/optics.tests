import json
import ./samples { lens }

test "angles wrap around" {
  expect degrees_apart(179, 1) == 2 and degrees_apart(1, 179) == 2
  expect degrees_apart(0, 180) == 0
  expect degrees_apart(45, 135) == 90
  expect degrees_apart(10, 101) == 89
}

test "a plus cylinder is read in its minus form" {
  plus = Lens { ..lens, sphere: -3.75, cylinder: 1.75, axis: 89 }
  for form in [lens, plus] {
    expect form.minus_sphere() == -2.00
    expect form.cylinder_strength() == 1.75
    expect form.minus_axis() == 179
  }
}

test "a lens that's incomplete or out of range isn't read" {
  text = json.encode(lens)
  expect json.try_decode<Lens>(text) == lens
  expect json.try_decode<Lens>(text.replace("179", "181")) is none
  expect json.try_decode<Lens>(text.replace("-2.00", "-2.005")) is none
  expect json.try_decode<Lens>(text.replace(`"axis":179,`, "")) is none
}

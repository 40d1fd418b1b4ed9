import ./samples { ball, xy }

test "a graze is contact and a gap of a hundred-millionth isn't, in any units" {
  unit = each(1e-250, 1.0, 1e49)
  a = Body { ..ball(1, xy(0.0, 0.0)), radius: 2.0 * unit }
  b = Body { ..ball(2, xy(3.0, 4.0) * unit, xy(100.0, 0.0) * unit), radius: 3.0 * unit }
  expect are_in_contact(a, b, 1.0)
  expect not are_in_contact(a, Body { ..b, position: b.position * (1.0 + 1e-8) }, 1.0)
}

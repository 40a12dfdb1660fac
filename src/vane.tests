test "rounding is undone, and other reports are left alone" {
  vane = Vane { points: 16 }
  expect vane.arc_center(each(22, 23) * degree) == 225_000
  expect vane.arc_center(turn - degree / 2) == 0
  expect vane.arc_center(200 * degree) == 200 * degree
}

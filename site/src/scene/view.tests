test "any window shows the whole height of the building ground, with square cells" {
  aspect: F32 = each(0.45, 1, 1.6, 2.4, 3.6)
  shown = camera(aspect)
  (top_left, bottom_right) = (place_under(shown, vec2(0, 0)), place_under(shown, vec2(1, 1)))
  expect top_left.x <= 38 and bottom_right.x >= 156
  expect top_left.y >= 116 and bottom_right.y < 0
  expect (shown.size.x / -shown.size.y - aspect).abs() < 0.001
}

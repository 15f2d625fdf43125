import ../rules/day { Weather }

fn light_at(second: Size) -> Light { Light(Weather.at(second * day.steps_per_second), 0, 0.2) }

test "the sky is blue at noon, red at sunset, and dark around the moon at night" {
  low = vec2(60, horizon + 2)
  (noon, sunset) = (color_at(low, light_at(0)), color_at(low, light_at(day.sunset_second)))
  expect noon.b > noon.r and sunset.r > 2 * sunset.b
  expect 0.01 < color_at(low, light_at(240)).g < 0.1
  expect color_at(moon_at, light_at(240)).g > 0.3
}

fn weather_at(second: Size) -> Weather { Weather.at(second * steps_per_second) }

test "the tide comes in through the afternoon, and is out again by the next noon" {
  expect weather_at(0).tide < weather_at(60).tide < weather_at(160).tide
  expect weather_at(seconds_per_day) == weather_at(0)
}

test "the sun dries the seaward side in the afternoon, the other in the morning, and none at night" {
  (afternoon, morning) = (weather_at(120).sunshine(), weather_at(290).sunshine())
  expect afternoon.right > afternoon.left > 0
  expect morning.left > morning.right > 0
  expect weather_at(each(sunset_second + 1, sunrise_second - 1)).sunshine() == Sunshine {}
}

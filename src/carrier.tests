fn carrier(uplink: Khz, downlink: Khz, bandwidth: Bandwidth) -> Carrier {
  Carrier { uplink, downlink, bandwidth }
}

test "carriers may touch, but not share even half a kilohertz" {
  expect not carrier(100, 150, 10).overlaps(carrier(110, 160, 10))
  expect carrier(100, 150, 10).overlaps(carrier(110, 160, 11))
  expect not carrier(100, 150, 1).overlaps(carrier(101, 151, 1))
}

test "one carrier's uplink can overlap another's downlink" {
  expect carrier(100, 150, 10).overlaps(carrier(155, 205, 10))
  expect carrier(155, 205, 10).overlaps(carrier(100, 150, 10))
}

test "a carrier can lie between another's halves" {
  expect not carrier(100, 150, 10).overlaps(carrier(125, 175, 10))
}

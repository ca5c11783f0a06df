import ./carrier { Bandwidth }

// The spacing is 50, and only "north" is licensed.
fn breach(blocks: [(Khz, Khz)], uplink: Khz, downlink: Khz, bandwidth: Bandwidth) -> Breach? {
  var plan = Plan { spacing: 50 }
  for (low, high) in blocks {
    plan.blocks.get_or_insert("north", []).push(Block { low, high })
  }

  plan.breach("north", Carrier { uplink, downlink, bandwidth })
}

test "a carrier may reach a block's edges, but not pass them by half a kilohertz" {
  expect breach([(100, 160)], 105, 155, 10) is none
  expect breach([(100, 200)], 105, 155, 11) == :outside_blocks
  expect breach([(0, 160)], 105, 155, 11) == :outside_blocks
  expect breach([(0, 160)], 0, 50, 1) == :outside_blocks
}

test "the halves are exactly the spacing apart, with either one above" {
  expect breach([(100, 200)], 160, 110, 10) is none
  expect breach([(100, 200)], 110, each(159, 161), 10) == :wrong_spacing
}

test "both halves have to be in the same block, wherever it's listed" {
  expect breach([(100, 130), (130, 200)], 110, 160, 10) == :outside_blocks
  expect breach([(300, 400), (100, 130), (100, 200)], 110, 160, 10) is none
}

test "an area with no blocks isn't licensed" { expect breach([], 110, 160, 10) == :unlicensed_area }

test "the reason for several breaches is the first of: area, spacing, blocks" {
  expect breach([], 500, 501, 10) == :unlicensed_area
  expect breach([(100, 200)], 500, 501, 10) == :wrong_spacing
}

import ./units { Khz }

fn id(station: Name, name: Name) -> CarrierId { CarrierId { station, name } }

// A carrier that's 10 kHz wide, with a spacing of 1 GHz.
fn at(uplink: Khz) -> Carrier {
  Carrier { uplink, downlink: uplink + 1_000_000, bandwidth: 10 }
}

test "a carrier keeps others out, even its own station's, until it's dropped" {
  var area = Area()
  area.announce(id("hill", "a"), at(100))
  expect area.announce(id("hill", "b"), at(109)) fails :overlap
  expect area.announce(id("quay", "a"), at(109)) fails :overlap
  expect area.drop(id("quay", "a")) fails :unknown_carrier

  area.drop(id("hill", "a"))
  area.announce(id("quay", "a"), at(109))
}

test "an announcement can be repeated, but can't move a carrier" {
  var area = Area()
  area.announce(id("hill", "a"), at(100))
  area.announce(id("hill", "a"), at(100))
  expect area.announce(id("hill", "a"), at(200)) fails :name_in_use
}

test "a retune may overlap where the carrier was, and a refused one leaves it there" {
  var area = Area()
  area.announce(id("hill", "a"), at(100))
  area.announce(id("quay", "a"), at(115))
  area.retune(id("hill", "a"), at(105))
  expect area.retune(id("hill", "a"), at(106)) fails :overlap
  expect area.retune(id("hill", "b"), at(200)) fails :unknown_carrier
  expect area.accepted.get(id("hill", "a")) == at(105)
}

test "a station at its limit can still retune, and leaves room for the others" {
  var area = Area()
  for i in 0..256 { area.announce(id("hill", "c{i}"), at(100 + 10 * i)) }
  expect area.announce(id("hill", "more"), at(9000)) fails :station_full
  area.retune(id("hill", "c0"), at(9000))
  area.announce(id("quay", "a"), at(100))
}

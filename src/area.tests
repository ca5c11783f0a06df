import codec
import sim
import ./plan { Block }
import ./units { Khz }

fn id(station: Name, name: Name) -> CarrierId { CarrierId { station, name } }

// A carrier that's 10 kHz wide, with a spacing of 1 GHz.
fn at(uplink: Khz) -> Carrier {
  Carrier { uplink, downlink: uplink + 1_000_000, bandwidth: 10 }
}

test "a carrier keeps others out, even its own station's, until it's dropped" {
  var area = Area()
  area.announce(id("hill", "a"), at(100))
  expect area.announce(id("hill", "b"), at(109)) fails :blocked(:overlap(_))
  expect area.announce(id("quay", "a"), at(109)) fails :blocked(:overlap(_))
  expect area.drop(id("quay", "a")) fails :unknown_carrier

  area.drop(id("hill", "a"))
  area.announce(id("quay", "a"), at(109))
}

test "an announcement can be repeated, but can't move a carrier" {
  var area = Area()
  area.announce(id("hill", "a"), at(100))
  area.announce(id("hill", "a"), at(100))
  expect area.announce(id("hill", "a"), at(200)) fails :name_in_use
}

test "a retune may overlap where the carrier was, and a refused one leaves it there" {
  var area = Area()
  area.announce(id("hill", "a"), at(100))
  area.announce(id("quay", "a"), at(115))
  area.retune(id("hill", "a"), at(105))
  expect area.retune(id("hill", "a"), at(106)) fails :blocked(:overlap(_))
  expect area.retune(id("hill", "b"), at(200)) fails :unknown_carrier
  expect area.accepted.get(id("hill", "a")) == at(105)
}

test "a station at its limit can still retune, and leaves room for the others" {
  var area = Area()
  for i in 0..256 { area.announce(id("hill", "c{i}"), at(100 + 10 * i)) }
  expect area.announce(id("hill", "more"), at(9000)) fails :station_full
  area.retune(id("hill", "c0"), at(9000))
  area.announce(id("quay", "a"), at(100))
}

// A plan that allows the carriers of `at` whose uplinks are from `low` + 5 upward.
fn plan_from(low: Khz) -> Plan {
  Plan { spacing: 1_000_000, blocks: Map.of_pairs([("north", [Block { low, high: 2_000_000 }])]) }
}

test "a revoked carrier frees its spectrum at once, and its name when it's dropped" {
  var area = Area()
  area.announce(id("hill", "a"), at(100))
  area.announce(id("hill", "b"), at(110))
  expect area.enforce("north", plan_from(105))
    == Map.of_pairs([(id("hill", "a"), Revocation { carrier: at(100), reason: :outside_blocks })])
  expect area.accepted.keys() == [id("hill", "b")]

  // A plan that would allow it again doesn't bring it back.
  expect area.enforce("north", plan_from(0)).is_empty()
  area.announce(id("quay", "a"), at(100))
  expect area.announce(id("hill", "a"), at(200)) fails :revoked
  expect area.retune(id("hill", "a"), at(200)) fails :revoked

  area.drop(id("hill", "a"))
  area.announce(id("hill", "a"), at(200))
}

test "revoked carriers count toward a station's limit until they're dropped" {
  var area = Area()
  for i in 0..256 { area.announce(id("hill", "c{i}"), at(100 + 10 * i)) }
  expect area.enforce("north", Plan {}).size == 256
  expect area.announce(id("hill", "more"), at(100)) fails :station_full
  area.drop(id("hill", "c0"))
  area.announce(id("hill", "more"), at(100))
}

test "a withdrawal revokes one station's accepted carriers, and an earlier reason stands" {
  var area = Area()
  area.announce(id("hill", "a"), at(100))
  area.announce(id("hill", "b"), at(110))
  area.announce(id("quay", "b"), at(120))
  earlier = area.enforce("north", plan_from(105))

  withdrawn = Revocation { carrier: at(110), reason: :withdrawn }
  expect area.withdraw("hill") == Map.of_pairs([(id("hill", "b"), withdrawn)])
  expect area.withdraw("hill").is_empty()
  expect area.accepted.keys() == [id("quay", "b")]
  expect area.revoked[id("hill", "a")].as_sent() == earlier[id("hill", "a")]

  // A plan that it would break doesn't change the reason either.
  expect area.enforce("north", Plan {}).keys() == [id("quay", "b")]
  expect area.revoked[id("hill", "b")].as_sent() == withdrawn
}

// ## Restoring

// Restores hill's carriers under a plan that allows them all, and returns their names.
fn Area.restore_hill(edit self) -> List<Name> {
  @restore("north", plan_from(0), "hill").restored.map((restored, _) => restored.name)
}

test "a restore brings back one station's revoked carriers, whatever revoked them" {
  var area = Area()
  area.announce(id("hill", "a"), at(100))
  area.announce(id("hill", "b"), at(110))
  area.announce(id("quay", "b"), at(120))
  _ = area.enforce("north", plan_from(105))
  _ = area.withdraw("hill")
  _ = area.withdraw("quay")
  of_quay = area.revoked.filter((each, _) => each.station == "quay")
  expect of_quay.size == 1

  of_hill = Map.of_pairs([(id("hill", "a"), at(100)), (id("hill", "b"), at(110))])
  expect area.restore("north", plan_from(0), "hill") == Restoration { restored: of_hill }
  expect area.restore_hill().is_empty()
  expect area.accepted == of_hill and area.revoked == of_quay
}

test "a carrier that the plan doesn't allow stays revoked, with its old reason" {
  var area = Area()
  area.announce(id("hill", "a"), at(100))
  area.announce(id("hill", "b"), at(110))
  _ = area.withdraw("hill")

  expect area.restore("north", plan_from(105), "hill").restored.keys() == [id("hill", "b")]
  expect area.revoked[id("hill", "a")].as_sent()
    == Revocation { carrier: at(100), reason: :withdrawn }
  expect area.restore_hill() == ["a"]
}

test "a carrier stays revoked while another has its spectrum, even one of its own station's" {
  newcomer = id(each("hill", "quay"), "new")
  var area = Area()
  area.announce(id("hill", "a"), at(100))
  area.announce(id("hill", "b"), at(119))
  _ = area.withdraw("hill")

  area.announce(newcomer, at(109))  // It overlaps a, and touches b.
  expect area.restore_hill() == ["b"]
  area.drop(newcomer)
  expect area.restore_hill() == ["a"]
}

test "of two revoked carriers that overlap, the one that was revoked last comes back" {
  (earlier, later) = each(("a", "b"), ("b", "a"))
  var area = Area()
  for name in [earlier, later] {
    area.announce(id("hill", name), at(100))
    _ = area.withdraw("hill")
  }

  expect area.restore_hill() == [later]
  expect area.restore_hill().is_empty()
}

test "a carrier that's been restored and revoked again goes by its latest revocation" {
  var area = Area()
  area.announce(id("hill", "b"), at(105))
  _ = area.withdraw("hill")
  area.announce(id("hill", "a"), at(100))
  _ = area.withdraw("hill")

  // This plan has room for b alone.
  expect area.restore("north", plan_from(100), "hill").restored.keys() == [id("hill", "b")]
  _ = area.withdraw("hill")
  expect area.restore_hill() == ["b"]
}

test "a station at its limit gets all of its carriers back" {
  var area = Area()
  for i in 0..256 { area.announce(id("hill", "c{i}"), at(100 + 10 * i)) }
  _ = area.withdraw("hill")
  expect area.restore_hill().size == 256
}

test "an area's last places go to the most recently revoked, and then by name" {
  var saved = SavedArea { last_order: 1 }
  for i in 0..9_999 { saved.accepted[id("s{i}", "a")] = at(100 + 10 * i) }
  saved.revoked[id("hill", "b")] = KeptRevocation { carrier: at(80), reason: :withdrawn }
  saved.revoked[id("hill", "a")] = KeptRevocation { carrier: at(90), reason: :withdrawn }
  saved.revoked[id("hill", "c")] = KeptRevocation { carrier: at(70), reason: :withdrawn, order: 1 }
  var area = Area.from_stand_in(saved) else panic("it breaks no rule")

  expect area.restore_hill() == ["c"]
  area.drop(id("s1", "a"))
  expect area.restore_hill() == ["a"]
  expect area.restore_hill().is_empty()
  area.drop(id("s0", "a"))
  expect area.restore_hill() == ["b"]
}

test "what's left has the first cause that's true of: the plan, an overlap, a full area" {
  var saved = SavedArea {}
  for i in 0..9_999 { saved.accepted[id("s{i}", "a")] = at(100 + 10 * i) }

  // a takes the last place. Each of b, c and d has every cause that the next has, and one more.
  uplinks: List<(Name, Khz)> = [("a", 60), ("b", 51), ("c", 65), ("d", 80), ("e", 110)]
  for (name, uplink) in uplinks {
    saved.revoked[id("hill", name)] = KeptRevocation { carrier: at(uplink), reason: :withdrawn }
  }

  var area = Area.from_stand_in(saved) else panic("it breaks no rule")
  left = area.restore("north", plan_from(50), "hill").left
  expect left.map((which, each) => (which.name, each.carrier, each.obstacle)) == [
    ("b", at(51), :breach(:outside_blocks)),
    ("c", at(65), :overlap(id("hill", "a"))),
    ("d", at(80), :area_full),
    ("e", at(110), :overlap(id("s1", "a"))),
  ]
}

// ## Saving

test "an area reads back as it was saved, and as the first release saved it" {
  var area = Area()
  area.announce(id("hill", "a"), at(100))
  area.announce(id("quay", "b"), at(110))
  _ = area.enforce("north", plan_from(105))

  expect bytes.try_decode<Area>(bytes.encode(area)) == area

  // That release gave its revocations no order.
  revoked =
    Map.of_pairs([(id("hill", "a"), KeptRevocation { carrier: at(100), reason: :outside_blocks })])
  hex = "82802a12b26282df30c48241624471756179830106a53842ee0a1aae420f186e6282df30c48241"
    + "614468696c6c823b8bd3cbc0b556830106a53842ee0a1aa4420f1864"
  expect bytes.try_decode<Area>(codec.from_hex(hex) else [])?.stand_in()
    == SavedArea { accepted: area.accepted, revoked }
}

test "a saved area isn't loaded if it breaks a rule" {
  var saved = SavedArea {}
  for i in 0..10_000 { saved.accepted[id("s{i}", "a")] = at(100 + 10 * i) }
  expect Area.from_stand_in(saved)?.accepted == saved.accepted

  match each(1, 2, 3, 4) {
    1 => saved.accepted[id("s0", "a")] = at(101)
    2 => saved.accepted[id("one-more", "a")] = at(90)
    3 => saved.revoked[id("s0", "b")] = KeptRevocation {
      carrier: at(90),
      reason: :withdrawn,
      order: 1,
    }
    else => saved.revoked[id("s0", "a")] = KeptRevocation {
      carrier: at(90),
      reason: :wrong_spacing,
    }
  }

  expect Area.from_stand_in(saved) is none
}

// ## Memory

type Count = Int where 0 <= it <= 250

// A step with a count is about the carriers that are numbered below it.
type Step = announce(Count) | revoke(Count) | drop(Count) | withdraw | restore
type Steps = List<Step> where it.size <= 6

fn Area.take_step(edit self, step: Step) {
  match step {
    :announce(count) => for i in 0..count {
      @announce(id("hill", "c{i}"), at(100 + 10 * i)) catch :revoked {}
    }
    :revoke(count) => _ = @enforce("north", plan_from(95 + 10 * count))
    :drop(count) => for i in 0..count {
      @drop(id("hill", "c{i}")) catch :unknown_carrier {}
    }
    :withdraw => _ = @withdraw("hill")
    :restore => _ = @restore_hill()
  }
}

// A copy of a Map gets a table of the same size, so this shows spare room too.
fn memory_of(area: Area) -> Int {
  var copies = List<Area>()
  copies.reserve(1)
  sim.bytes_allocated(() => copies.push(area))
}

test "an area's memory depends on what it holds, and not on what it once held" (steps: Steps) {
  var area = Area()
  for step in [Step.announce(250)] + steps {
    area.take_step(step)
    loaded = bytes.try_decode<Area>(bytes.encode(area)) else panic("an area reads back")
    expect memory_of(area) <= memory_of(loaded) * 5 / 4 + 256
  }
}

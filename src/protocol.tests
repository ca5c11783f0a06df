// A generated Name would mostly be refused, so names are spelled from these.
const name_alphabet = "abcdefghijklmnopqrstuvwxyzABCDEFGHIJKLMNOPQRSTUVWXYZ0123456789-_."

type Letter = Int where 0 <= it < 65
type Spelling = List<Letter> where 1 <= it.size <= 32

fn spell(spelling: Spelling) -> Name { spelling.map(at => "{Char(name_alphabet[at])}").join("") }

fn declaration(name: Name, change: Change) -> Request { :station(:declare(name, change)) }

test "every station's request is read as it was written" (spelling: Spelling, carrier: Carrier) {
  name = spell(spelling)
  numbers = "{carrier.uplink} {carrier.downlink} {carrier.bandwidth}"
  expect parse("ANNOUNCE {name} {numbers}") == declaration(name, :announce(carrier))
  expect parse("RETUNE {name} {numbers}") == declaration(name, :retune(carrier))
  expect parse("DROP {name}") == declaration(name, :drop)
  expect parse("LIST") == :station(:list)
}

test "every engineer's request is read as it was written" (
  spelling: Spelling,
  spacing: Khz,
  block: Block,
) {
  area = spell(spelling)
  expect parse("PLAN {spacing}") == :engineer(:begin_plan(spacing))
  expect parse("BLOCK {area} {block.low} {block.high}") == :engineer(:add_block(area, block))
  expect parse("COMMIT") == :engineer(:commit_plan)
  expect parse("SHOW") == :engineer(:show_plan)
  expect parse("IMPACT") == :engineer(:impact(none))
  expect parse("IMPACT {area}") == :engineer(:impact(area))
  expect parse("PROPOSE") == :engineer(:propose)
  expect parse("SHOW PROPOSED") == :engineer(:show_proposal)
  expect parse("CANCEL") == :engineer(:cancel)
  expect parse("ENACT {spacing}") == :engineer(:enact(spacing))
}

test "a withdrawal or a restore is read as it was written" (area: Spelling, name: Spelling) {
  station = Station { area: spell(area), name: spell(name) }
  expect parse("WITHDRAW {station.area}/{station.name}") == :engineer(:withdraw(station))
  expect parse("RESTORE {station.area}/{station.name}") == :engineer(:restore(station))
}

test "a withdrawal or a restore needs two names, joined by one slash" {
  rest = each("a", "a/", "/b", "/", "a b", "a /b", "a/ b", "a//b", "a/b/", "a/b/c", "a/b c/d")
  expect parse("WITHDRAW {rest}") is none
  expect parse("RESTORE {rest}") is none
}

test "a token is read as it was written, though it needn't be a name" {
  token = each("t", "Ab+/=~:#", "x".repeat(100))
  expect parse("HELLO {token}") == :hello(token)
}

// The requests that have a name, with * in its place.
const with_name: List<Str> = [
  "ANNOUNCE * 1 2 3", "RETUNE * 1 2 3", "DROP *", "BLOCK * 1 2", "WITHDRAW */b", "WITHDRAW a/*",
  "IMPACT *", "RESTORE */b", "RESTORE a/*",
]

test "a name has at most 32 characters" {
  line = each(with_name)
  expect parse(line.replace("*", "n".repeat(32))) is not none
  expect parse(line.replace("*", "n".repeat(33))) is none
}

test "a name has only letters, digits, hyphens, underscores and full stops" {
  line = each(with_name)
  for code in 0..256 {
    byte = u8(code)
    request = parse(line.bytes.replace("*", ['a', byte, 'z']))
    expect (request is not none) == name_alphabet.bytes.has(byte)
  }

  expect parse(line.replace("*", "café")) is none
}

test "a number is plain digits, up to 3,000,000,000" {
  line = each(
    "ANNOUNCE a * 2 3",
    "ANNOUNCE a 1 * 3",
    "ANNOUNCE a 1 2 *",
    "RETUNE a * 2 3",
    "RETUNE a 1 * 3",
    "RETUNE a 1 2 *",
    "PLAN *",
    "BLOCK a 0 *",
    "ENACT *",
  )
  expect parse(line.replace("*", "3000000000")) is not none
  expect parse(line.replace("*", "0".repeat(30) + "19")) == parse(line.replace("*", "19"))

  // The last two would be 5, if they wrapped at 32 or 64 bits.
  for bad in [
    "3000000001", "-1", "+1", "1.0", "1e3", "0x1", "1_0", "4294967301", "18446744073709551621",
  ] {
    expect parse(line.replace("*", bad)) is none
  }
}

test "a frequency or a spacing may be 0, but a carrier and a block need a width" {
  expect parse("ANNOUNCE a 0 0 1")
    == declaration("a", :announce(Carrier { uplink: 0, downlink: 0, bandwidth: 1 }))
  expect parse("PLAN 0") == :engineer(:begin_plan(0))
  expect parse("BLOCK a 2999999999 3000000000")
    == :engineer(:add_block("a", Block { low: 2_999_999_999, high: 3_000_000_000 }))
  expect parse(each("ANNOUNCE a 1 2 0", "RETUNE a 1 2 0", "BLOCK a 5 5", "BLOCK a 6 5")) is none
}

test "a request has just its own words, with any spaces or tabs around them" {
  line = each(
    "HELLO t",
    "ANNOUNCE a 1 2 3",
    "RETUNE a 1 2 3",
    "DROP a",
    "LIST",
    "PLAN 1",
    "BLOCK a 1 2",
    "COMMIT",
    "SHOW",
    "WITHDRAW a/b",
    "RESTORE a/b",
    "PROPOSE",
    "CANCEL",
    "ENACT 1",
  )
  expect parse(line) is not none
  expect parse(" {line.replace(" ", " \t ")}\t") == parse(line)

  words = line.words().list()
  expect parse(words[..words.size - 1].join(" ")) is none
  expect parse("{line} 4") is none
  expect parse(line.lower_ascii()) is none
}

test "a listing of carriers is sorted by name, even where one name begins another" {
  carrier = Carrier { uplink: 1, downlink: 2, bandwidth: 3 }
  names: List<Name> = ["b", "a.", "a0", "a", "a-", "B"]
  carriers = Map.of(names, name => (CarrierId { station: "hill", name }, carrier))
  expect carrier_listing(carriers)
    == "OK 6\n" + ["B", "a", "a-", "a.", "a0", "b"].map(name => "CARRIER {name} 1 2 3\n").join("")
}

test "an impact is sorted by area, or by station and then carrier, even where one name begins another" {
  names: List<Name> = ["b", "a.", "a0", "a", "a-", "B"]
  in_order = ["B", "a", "a-", "a.", "a0", "b"]
  expect impact_listing(Map.of(names, name => (name, Impact { at_risk: 1, accepted: 2 })))
    == "OK 6\n" + in_order.map(name => "AREA {name} 1 2\n").join("")

  risk = Risk { carrier: Carrier { uplink: 1, downlink: 2, bandwidth: 3 }, breach: :wrong_spacing }

  ids = names.flat_map(name => names.map(station => CarrierId { station, name }))
  lines = in_order.flat_map(
    station => in_order.map(name => "RISK x/{station} {name} 1 2 3 wrong-spacing\n")
  )
  expect risk_listing("x", Map.of(ids, id => (id, risk))) == "OK 36\n" + lines.join("")
}

// The numbers and names that the rest of the program is built from.
import bytes { Bytes }

const top_of_radio_spectrum = 3_000_000_000  // 3 THz
const max_name_size = 32

const name_characters =
  ascii_set_where(c => c is 'a'..='z' | 'A'..='Z' | '0'..='9' | '-' | '_' | '.')

// A frequency, or the distance between two, in kilohertz.
pub type Khz = Int where 0 <= it <= top_of_radio_spectrum

// The name of an area, a station or a carrier. It's always one word of the protocol.
pub type Name = Text
  where 1 <= it.size <= max_name_size and it.bytes.all(c => name_characters.has(c))

// Stations in different areas may have the same name.
pub data Station { area: Name, name: Name }

pub Station is Bytes

pub Station is Shown {
  fn text(self) -> Text { "{@area}/{@name}" }
}

// Reads `area/station`.
pub fn parse_station(text: Str) -> Station? {
  (area, name) = text.cut('/')
  Station { area: try Name.of(area), name: try Name.of(try name) }
}

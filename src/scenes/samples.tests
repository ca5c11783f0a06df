// The plans and lines that several files of scenes use.

// ## For `with_stations` and `with_carriers`

// It has no room for north/hill's a, whose uplink is at 105. The three lines are about that
// carrier.
pub const plan_from_110 = "PLAN 50\nBLOCK north 110 200\nBLOCK south 100 200"
pub const revocation = "REVOKED a 105 155 10 outside-blocks\n"
pub const warning = "WARNING a 105 155 10 outside-blocks\n"
pub const withdrawn = "REVOKED a 105 155 10 withdrawn\n"

// These are about north/hill's a and b.
pub const both_withdrawn = withdrawn + "REVOKED b 115 165 10 withdrawn\n"
pub const both_restored = "RESTORED a 105 155 10\nRESTORED b 115 165 10\n"
pub const both_listed = "OK 2\nCARRIER a 105 155 10\nCARRIER b 115 165 10\n"

// ## In the 900 MHz band

pub const carrier_a = "a 880100 925100 200"
pub const carrier_b = "b 885000 930000 200"
pub const carrier_c = "c 880150 925150 200"  // It overlaps a.

pub const north_plan = "PLAN 45000\nBLOCK north 880000 935000"  // It allows all three.
pub const high_plan = "PLAN 45000\nBLOCK north 882000 935000"   // It allows just b.
pub const low_plan = "PLAN 45000\nBLOCK north 880000 928000"    // It allows just a and c.

pub const south_block = "\nBLOCK south 880000 935000"
pub const west_block = "\nBLOCK west 880000 935000"

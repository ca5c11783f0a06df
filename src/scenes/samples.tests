// The plans and lines that several files of scenes use.

// ## For `with_stations` and `with_carriers`

// It no longer has room for a carrier at 105 in the north.
pub const narrower_plan = "PLAN 50\nBLOCK north 110 200\nBLOCK south 100 200"
pub const notice = "REVOKED a 105 155 10 outside-blocks\n"
pub const warning = "WARNING a 105 155 10 outside-blocks\n"
pub const withdrawn = "REVOKED a 105 155 10 withdrawn\n"

pub const both_withdrawn = withdrawn + "REVOKED b 115 165 10 withdrawn\n"
pub const both_restored = "RESTORED a 105 155 10\nRESTORED b 115 165 10\n"
pub const both_listed = "OK 2\nCARRIER a 105 155 10\nCARRIER b 115 165 10\n"

// ## In the 900 MHz band

pub const first_plan = "PLAN 45000\nBLOCK north 880000 935000\nBLOCK south 880000 935000"
pub const narrow_plan = "PLAN 45000\nBLOCK north 882000 935000\nBLOCK south 880000 935000"
pub const north_plan = "PLAN 45000\nBLOCK north 880000 935000"
pub const high_plan = "PLAN 45000\nBLOCK north 882000 935000"
pub const low_plan = "PLAN 45000\nBLOCK north 880000 928000"
pub const west_block = "\nBLOCK west 880000 935000"

pub const carrier_a = "a 880100 925100 200"
pub const carrier_b = "b 885000 930000 200"
pub const carrier_c = "c 880150 925150 200"

// The licence plan, and which carriers it allows.
import bytes { Bytes }
import ./carrier { Carrier }
import ./units { Khz, Name }

pub data Block { low: Khz, high: Khz } where low < high

// `blocks` has the licensed blocks of each area, which may overlap. The default plan licenses
// nothing.
pub data Plan { spacing: Khz = 0, blocks: Map<Name, List<Block>> = Map() }

pub Plan is Bytes

// Why a carrier is revoked: it breaks the plan, or an engineer has withdrawn it.
pub type Reason = unlicensed_area | wrong_spacing | outside_blocks | withdrawn

// How a carrier breaks a plan.
pub type Breach = Reason where it is not :withdrawn

// The spec's words: each half spans its centre plus and minus half its bandwidth. Both sides are
// doubled to keep the halves of an odd bandwidth exact.
pub spec fn Block.has_half(self, centre: Int, bandwidth: Int) -> Bool {
  2 * @low <= 2 * centre - bandwidth and 2 * centre + bandwidth <= 2 * @high
}

pub spec fn Plan.has_block_for(self, area: Name, carrier: Carrier) -> Bool {
  @blocks.get(area) is some(blocks) and any block in blocks {
    block.has_half(carrier.uplink, carrier.bandwidth)
      and block.has_half(carrier.downlink, carrier.bandwidth)
  }
}

pub spec fn Plan.has_spacing_of(self, carrier: Carrier) -> Bool {
  carrier.downlink == carrier.uplink + @spacing or carrier.uplink == carrier.downlink + @spacing
}

// Whether each block is wider than the spacing, as it has to be to hold both halves of a carrier.
// A plan that an earlier release saved may have narrower ones, so this isn't a claim on the type.
pub spec fn Plan.has_wide_blocks(self) -> Bool {
  every _, blocks in @blocks {
    every block in blocks { block.high - block.low > @spacing }
  }
}

// Returns the first way in which the carrier breaks the plan, or none if the plan allows it.
pub fn Plan.breach(self, area: Name, carrier: Carrier) -> Breach? {
  claim (result is none) == (@has_spacing_of(carrier) and @has_block_for(area, carrier))

  // The reason is the first that's true of: area, spacing, blocks.
  claim (result == :unlicensed_area) == not @blocks.has(area)
  claim (result == :wrong_spacing) == (@blocks.has(area) and not @has_spacing_of(carrier))
  claim (result == :outside_blocks)
    == (@blocks.has(area) and @has_spacing_of(carrier) and not @has_block_for(area, carrier))

  // An allowed carrier never transmits on a frequency that isn't licensed for its area.
  claim every slice: Int {
    if result is none and carrier.occupies(slice) {
      any block in @blocks[area] { 2 * block.low <= slice < 2 * block.high }
    }
  }

  blocks = @blocks.get(area) else return :unlicensed_area
  if (carrier.downlink - carrier.uplink).abs() != @spacing { return :wrong_spacing }

  // A block's edges are whole kilohertz, so rounding the carrier's outward loses nothing.
  reach = (carrier.bandwidth + 1) / 2
  low = min(carrier.uplink, carrier.downlink) - reach
  high = max(carrier.uplink, carrier.downlink) + reach
  if blocks.any(block => block.low <= low and high <= block.high) { none } else { :outside_blocks }
}

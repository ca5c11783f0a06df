// The licence plan.
import bytes { Bytes }
import ./units { Khz, Name }

pub data Block { low: Khz, high: Khz } where low < high

// `blocks` has the licensed blocks of each area. The default plan licenses nothing.
pub data Plan { spacing: Khz = 0, blocks: Map<Name, List<Block>> = Map() }

pub Plan is Bytes

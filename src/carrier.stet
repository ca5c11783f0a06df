// A carrier, and the spectrum that it takes up.
import ./units { Khz }

pub type Bandwidth = Khz where it > 0

// `uplink` and `downlink` are the centres of its two halves, which have the same bandwidth.
pub data Carrier { uplink: Khz, downlink: Khz, bandwidth: Bandwidth }

// An odd bandwidth puts an edge between two kilohertz, so claims divide the spectrum into slices of
// half a kilohertz. Slice n runs from n/2 kHz up to (n + 1)/2 kHz.
pub spec fn Carrier.occupies(self, slice: Int) -> Bool {
  2 * @uplink - @bandwidth <= slice < 2 * @uplink + @bandwidth
    or 2 * @downlink - @bandwidth <= slice < 2 * @downlink + @bandwidth
}

// Carriers whose edges only touch don't overlap.
pub fn Carrier.overlaps(self, other: Carrier) -> Bool {
  claim result == any slice: Int { @occupies(slice) and other.occupies(slice) }

  // Where two halves overlap, they share the first slice of the one that starts later.
  spec starts = [
    2 * @uplink - @bandwidth,
    2 * @downlink - @bandwidth,
    2 * other.uplink - other.bandwidth,
    2 * other.downlink - other.bandwidth,
  ]
  prove @occupies(starts[0]) and @occupies(starts[1])
  prove other.occupies(starts[2]) and other.occupies(starts[3])

  widths = @bandwidth + other.bandwidth
  2 * (@uplink - other.uplink).abs() < widths
    or 2 * (@uplink - other.downlink).abs() < widths
    or 2 * (@downlink - other.uplink).abs() < widths
    or 2 * (@downlink - other.downlink).abs() < widths
}

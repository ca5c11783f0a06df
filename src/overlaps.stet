// Checks a whole area for overlaps, without comparing every two of its carriers.
import ./area { CarrierId }
import ./carrier { Carrier }

// One half of a carrier, which takes up the slices from `start` up to `end`.
data Half { owner: CarrierId, start: Int, end: Int } where start < end

fn uplink_of(owner: CarrierId, carrier: Carrier) -> Half {
  Half {
    owner,
    start: 2 * carrier.uplink - carrier.bandwidth,
    end: 2 * carrier.uplink + carrier.bandwidth,
  }
}

fn downlink_of(owner: CarrierId, carrier: Carrier) -> Half {
  Half {
    owner,
    start: 2 * carrier.downlink - carrier.bandwidth,
    end: 2 * carrier.downlink + carrier.bandwidth,
  }
}

spec fn Half.clashes(self, other: Half) -> Bool {
  @owner != other.owner and @start < other.end and other.start < @end
}

pub fn are_apart(carriers: Map<CarrierId, Carrier>) -> Bool {
  claim result == every id, carrier in carriers {
    every other_id, other in carriers { not carrier.overlaps(other) or id == other_id }
  }

  var halves = halves_of(carriers)
  halves.sort_by_int(half => half.start)
  not has_clash(halves)
}

fn halves_of(carriers: Map<CarrierId, Carrier>) -> List<Half> {
  claim every id, carrier in carriers {
    result.has(uplink_of(id, carrier)) and result.has(downlink_of(id, carrier))
  }

  claim every half in result {
    carriers.get(half.owner) is some(carrier)
      and (half == uplink_of(half.owner, carrier) or half == downlink_of(half.owner, carrier))
  }

  var halves = List<Half>()
  for id, carrier in carriers {
    halves.push(uplink_of(id, carrier))
    halves.push(downlink_of(id, carrier))
  }

  halves
}

// Each half is only compared with those that start inside it.
fn has_clash(halves: [Half]) -> Bool {
  proved require halves.sorted((a, b) => a.start < b.start)
  claim result == any half in halves {
    any other in halves { half.clashes(other) }
  }

  for i, half in halves {
    for j in i + 1..halves.size {
      if halves[j].start >= half.end { break }
      if halves[j].owner != half.owner { return true }
    }
  }

  false
}

// The carriers of one area, which have to keep clear of each other. The register checks them
// against the plan.
import ./carrier { Carrier }
import ./plan { Breach }
import ./units { Name }

// These bound the work of a request, which looks at each carrier in its area.
pub const max_carriers_per_station = 256
pub const max_carriers_per_area = 10_000

// Each station chooses the names of its own carriers.
pub data CarrierId { station: Name, name: Name }

pub type Refusal =
  | breach(Breach)
  | overlap
  | name_in_use
  | unknown_carrier
  | station_full
  | area_full

pub type Area { pub readonly accepted: Map<CarrierId, Carrier> = Map() }
  // No two accepted carriers overlap.
  claim every id, carrier in @accepted {
    every other_id, other in @accepted { not carrier.overlaps(other) or id == other_id }
  }

pub fn Area.new() -> Area { Area {} }

// Whether `carrier` would keep clear of all but the one that it replaces.
pub spec fn Area.is_clear(self, id: CarrierId, carrier: Carrier) -> Bool {
  every other_id, other in @accepted { other_id == id or not carrier.overlaps(other) }
}

pub fn Area.count_for(self, station: Name) -> Int {
  @accepted.count((id, _) => id.station == station)
}

pub spec fn Area.can_announce(self, id: CarrierId, carrier: Carrier) -> Bool {
  @accepted.get(id) == carrier
    or (not @accepted.has(id)
      and @is_clear(id, carrier)
      and @count_for(id.station) < max_carriers_per_station
      and @accepted.size < max_carriers_per_area)
}

// Announcing the same carrier again succeeds, so a station that missed the reply can repeat itself.
pub fn Area.announce(edit self, id: CarrierId, carrier: Carrier) {
  claim succeeds == (old self).can_announce(id, carrier)
  claim if succeeds { @accepted.get(id) == carrier } else { identical(self, old self) }
  claim every other: CarrierId {
    other == id or @accepted.get(other) == (old @accepted).get(other)
  }

  if @accepted.get(id) is some(current) {
    if current == carrier { return }
    fail Refusal.name_in_use
  }

  if @count_for(id.station) >= max_carriers_per_station { fail Refusal.station_full }
  if @accepted.size >= max_carriers_per_area { fail Refusal.area_full }
  @place(id, carrier)
}

pub fn Area.retune(edit self, id: CarrierId, carrier: Carrier) {
  claim succeeds == ((old @accepted).has(id) and (old self).is_clear(id, carrier))
  claim if succeeds { @accepted.get(id) == carrier } else { identical(self, old self) }
  claim every other: CarrierId {
    other == id or @accepted.get(other) == (old @accepted).get(other)
  }

  if not @accepted.has(id) { fail Refusal.unknown_carrier }
  @place(id, carrier)
}

fn Area.place(edit self, id: CarrierId, carrier: Carrier) {
  if @accepted.any((other_id, other) => carrier.overlaps(other) and other_id != id) {
    fail Refusal.overlap
  }

  @accepted[id] = carrier
}

pub fn Area.drop(edit self, id: CarrierId) {
  claim succeeds == (old @accepted).has(id)
  claim not @accepted.has(id)
  claim every other: CarrierId {
    other == id or @accepted.get(other) == (old @accepted).get(other)
  }

  if @accepted.swap_remove(id) is none { fail Refusal.unknown_carrier }
}

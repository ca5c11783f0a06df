// The carriers of one area, which have to keep clear of each other. The register checks them
// against the plan.
import bytes { Bytes }
import ./carrier { Carrier }
import ./overlaps { are_apart }
import ./plan { Breach, Plan, Reason }
import ./units { Name }

// These bound the work of a request, which looks at each carrier in its area.
pub const max_carriers_per_station = 256
pub const max_carriers_per_area = 10_000

// Each station chooses the names of its own carriers.
pub data CarrierId { station: Name, name: Name }

// A revocation as it's sent to its station, and logged.
pub data Revocation { carrier: Carrier, reason: Reason }

pub type Revocations = Map<CarrierId, Revocation>

// A revocation as its area keeps it, with the order that a restore goes by. Those that one request
// made have the same order, and a later request's is higher. It's 0 if it was never recorded.
pub data KeptRevocation { carrier: Carrier, reason: Reason, order: Size = 0 }

// These are the names that earlier releases saved them under.
pub KeptRevocation is Bytes {
  reason as "breach"
  order as "serial"
}

pub fn KeptRevocation.as_sent(self) -> Revocation {
  Revocation { carrier: @carrier, reason: @reason }
}

fn Revocation.as_kept(self, order: Size) -> KeptRevocation {
  KeptRevocation { carrier: @carrier, reason: @reason, order }
}

// What keeps a carrier out, whether it's announced, retuned or restored. `overlap` has an accepted
// carrier that's in the way.
pub type Obstacle = breach(Breach) | overlap(CarrierId) | area_full

// Why a station can't announce, retune or drop a carrier.
pub type CarrierRefusal = blocked(Obstacle) | name_in_use | revoked | unknown_carrier | station_full

pub type Area {
  pub readonly accepted: Map<CarrierId, Carrier> = Map(),
  // A revocation stays here until the carrier is dropped or restored, so it can be sent again.
  pub readonly revoked: Map<CarrierId, KeptRevocation> = Map(),
  pub readonly last_order: Size = 0,
} where accepted.size <= max_carriers_per_area
  claim every _, kept in @revoked { kept.order <= @last_order }
  claim every id, _ in @revoked { not @accepted.has(id) }
  // No two accepted carriers overlap.
  claim every id, carrier in @accepted {
    every other_id, other in @accepted { not carrier.overlaps(other) or id == other_id }
  }

pub Area is Bytes

pub data SavedArea {
  accepted: Map<CarrierId, Carrier> = Map(),
  revoked: Map<CarrierId, KeptRevocation> = Map(),
  last_order: Size = 0,
}

pub SavedArea is Bytes { last_order as "last_serial" }

// Without this, a reader would test Area's claims as they're written, on every two carriers.
pub Area is StandIn {
  fn stand_in(self) -> SavedArea {
    SavedArea { accepted: @accepted, revoked: @revoked, last_order: @last_order }
  }

  fn from_stand_in(take saved: SavedArea) -> Area? {
    SavedArea { accepted, revoked, last_order } = take saved
    if accepted.size > max_carriers_per_area { return none }
    if revoked.any((id, kept) => accepted.has(id) or kept.order > last_order) { return none }
    if not are_apart(accepted) { return none }
    Area { accepted, revoked, last_order }
  }
}

// That quicker test never refuses an area that was saved, and loses nothing of it.
pub proof fn area_loads_as_saved(area: Area) { claim Area.from_stand_in(area.stand_in()) == area }

pub fn Area.new() -> Area { Area {} }

// Whether `carrier` would keep clear of all but the one that it replaces.
pub spec fn Area.is_clear(self, id: CarrierId, carrier: Carrier) -> Bool {
  every other_id, other in @accepted { other_id == id or not carrier.overlaps(other) }
}

pub fn Area.count_for(self, station: Name) -> Int {
  @accepted.count((id, _) => id.station == station)
    + @revoked.count((id, _) => id.station == station)
}

pub spec fn Area.can_announce(self, id: CarrierId, carrier: Carrier) -> Bool {
  @accepted.get(id) == carrier
    or (not @accepted.has(id)
      and not @revoked.has(id)
      and @is_clear(id, carrier)
      and @count_for(id.station) < max_carriers_per_station
      and @accepted.size < max_carriers_per_area)
}

// Whether a refusal of this carrier says something true. The area doesn't judge plans.
pub spec fn Area.justifies(self, refusal: CarrierRefusal, id: CarrierId, carrier: Carrier) -> Bool {
  match refusal {
    :blocked(:breach(_)) => false
    :blocked(:overlap(other)) =>
      other != id and @accepted.get(other) is some(theirs) and carrier.overlaps(theirs)
    :blocked(:area_full) => @accepted.size >= max_carriers_per_area
    :name_in_use => @accepted.get(id) is some(current) and current != carrier
    :revoked => @revoked.has(id)
    :unknown_carrier => not @accepted.has(id) and not @revoked.has(id)
    :station_full => @count_for(id.station) >= max_carriers_per_station
  }
}

// Announcing the same carrier again succeeds, so a station that missed the reply can repeat itself.
pub fn Area.announce(edit self, id: CarrierId, carrier: Carrier) {
  claim succeeds == (old self).can_announce(id, carrier)
  claim if fails refusal { (old self).justifies(refusal, id, carrier) }
  claim if succeeds { @accepted.get(id) == carrier } else { identical(self, old self) }
  claim every other: CarrierId {
    other == id or @accepted.get(other) == (old @accepted).get(other)
  }

  claim identical(@revoked, old @revoked)

  if @revoked.has(id) { fail CarrierRefusal.revoked }
  if @accepted.get(id) is some(current) {
    if current == carrier { return }
    fail CarrierRefusal.name_in_use
  }

  if @count_for(id.station) >= max_carriers_per_station { fail CarrierRefusal.station_full }
  if @accepted.size >= max_carriers_per_area { fail CarrierRefusal.blocked(:area_full) }
  @place(id, carrier)
}

pub fn Area.retune(edit self, id: CarrierId, carrier: Carrier) {
  claim succeeds == ((old @accepted).has(id) and (old self).is_clear(id, carrier))
  claim if fails refusal { (old self).justifies(refusal, id, carrier) }
  claim if succeeds { @accepted.get(id) == carrier } else { identical(self, old self) }
  claim every other: CarrierId {
    other == id or @accepted.get(other) == (old @accepted).get(other)
  }

  claim identical(@revoked, old @revoked)

  if @revoked.has(id) { fail CarrierRefusal.revoked }
  if not @accepted.has(id) { fail CarrierRefusal.unknown_carrier }
  @place(id, carrier)
}

fn Area.place(edit self, id: CarrierId, carrier: Carrier) {
  proved require not @revoked.has(id)

  if @find_overlap(id, carrier) is some(other) { fail CarrierRefusal.blocked(:overlap(other)) }
  @accepted[id] = carrier
}

// Returns one accepted carrier that's in the way, other than the one that `carrier` replaces.
fn Area.find_overlap(self, id: CarrierId, carrier: Carrier) -> CarrierId? {
  claim (result is none) == @is_clear(id, carrier)
  claim if result is some(found) {
    found != id and @accepted.get(found) is some(other) and carrier.overlaps(other)
  }

  for other_id, other in @accepted {
    if carrier.overlaps(other) and other_id != id { return other_id }
  }

  none
}

// Forgets a carrier that its station has switched off, whether by choice or because it was revoked.
pub fn Area.drop(edit self, id: CarrierId) {
  claim succeeds == ((old @accepted).has(id) or (old @revoked).has(id))
  claim if fails { fails :unknown_carrier }
  claim not @accepted.has(id) and not @revoked.has(id)
  claim every other: CarrierId {
    other == id or @accepted.get(other) == (old @accepted).get(other)
  }

  claim every other: CarrierId {
    other == id or @revoked.get(other) == (old @revoked).get(other)
  }

  if not @accepted.has(id) and not @revoked.has(id) { fail CarrierRefusal.unknown_carrier }
  remove_and_shrink(edit @accepted, id)
  remove_and_shrink(edit @revoked, id)
}

// A Map keeps its room as it empties, and that would count against new carriers when memory is
// short. Shrinking visits every entry, so it's only done as the size passes a power of two.
fn remove_and_shrink<T>(edit entries: Map<CarrierId, T>, id: CarrierId) {
  if entries.swap_remove(id) is not none and entries.size.count_ones() <= 1 {
    entries.shrink_to_fit()
  }
}

// The revocation that `plan` calls for, if this area, under `name`, has accepted such a carrier.
pub spec fn Area.revocation_due(self, name: Name, plan: Plan, id: CarrierId) -> Revocation? {
  carrier = try @accepted.get(id)
  Revocation { carrier, reason: try plan.breach(name, carrier) }
}

// Whether this is the area `before` with just the revocations in `made` added, as its latest.
pub spec fn Area.has_revoked(self, before: Area, made: Revocations) -> Bool {
  every id: CarrierId {
    if made.get(id) is some(revocation) {
      not @accepted.has(id)
        and @revoked.get(id) is some(kept)
        and kept.as_sent() == revocation
        and kept.order == before.last_order + 1
    } else {
      @accepted.get(id) == before.accepted.get(id) and @revoked.get(id) == before.revoked.get(id)
    }
  }
}

// Whether this is the area `before` with just those revocations made that `plan` calls for, and
// `made` lists them.
pub spec fn Area.is_enforced(
  self,
  before: Area,
  name: Name,
  plan: Plan,
  made: Revocations,
) -> Bool {
  @has_revoked(before, made)
    and every id: CarrierId { made.get(id) == before.revocation_due(name, plan, id) }
}

pub fn Area.count_at_risk(self, name: Name, plan: Plan) -> Int {
  @accepted.count((_, carrier) => plan.breach(name, carrier) is not none)
}

// Revokes the carriers that break `plan`, and returns them. `name` is this area's.
pub fn Area.enforce(edit self, name: Name, plan: Plan) -> Revocations {
  claim @is_enforced(old self, name, plan, result)
  claim result.size == (old self).count_at_risk(name, plan)

  var due: Revocations = Map()
  for id, carrier in @accepted {
    if plan.breach(name, carrier) is some(breach) {
      due[id] = Revocation { carrier, reason: breach }
    }
  }

  @revoke(due)
  due
}

// Revokes all of a station's accepted carriers, and returns them.
pub fn Area.withdraw(edit self, station: Name) -> Revocations {
  claim @has_revoked(old self, result)
  claim every id: CarrierId {
    result.get(id)
      == if id.station == station and (old @accepted).get(id) is some(carrier) {
        Revocation { carrier, reason: :withdrawn }
      } else {
        none
      }
  }

  var due: Revocations = Map()
  for id, carrier in @accepted {
    if id.station == station { due[id] = Revocation { carrier, reason: :withdrawn } }
  }

  @revoke(due)
  due
}

fn Area.revoke(edit self, due: Revocations) {
  claim @has_revoked(old self, due)

  if due.is_empty() { return }
  @accepted.retain((id, _) => not due.has(id))
  @accepted.shrink_to_fit()
  @last_order += 1
  for id, revocation in due {
    invariant every other: CarrierId {
      @revoked.get(other)
        == if due.has(other) and not _rest.has(other) {
          due[other].as_kept(@last_order)
        } else {
          (old @revoked).get(other)
        }
    }

    @revoked[id] = revocation.as_kept(@last_order)
  }
}

// Whether this is the area `before` with just the carriers in `restored` accepted again, each with
// the numbers that it had when it was revoked.
pub spec fn Area.has_restored(self, before: Area, restored: Map<CarrierId, Carrier>) -> Bool {
  every id: CarrierId {
    if restored.get(id) is some(carrier) {
      before.revoked.get(id)?.carrier == carrier
        and @accepted.get(id) == carrier
        and not @revoked.has(id)
    } else {
      @accepted.get(id) == before.accepted.get(id) and @revoked.get(id) == before.revoked.get(id)
    }
  }
}

// Whether this area, under `name`, could accept the carrier and still keep every rule.
pub spec fn Area.fits(self, name: Name, plan: Plan, id: CarrierId, carrier: Carrier) -> Bool {
  plan.breach(name, carrier) is none
    and @is_clear(id, carrier)
    and @accepted.size < max_carriers_per_area
}

pub data Left { carrier: Carrier, obstacle: Obstacle }

// What a restore did with each of a station's revoked carriers.
pub data Restoration {
  restored: Map<CarrierId, Carrier> = Map(),
  left: Map<CarrierId, Left> = Map(),
}

// Whether the obstacle is the first that's true of: the plan, an overlap, a full area.
spec fn Area.explains(self, name: Name, plan: Plan, id: CarrierId, left: Left) -> Bool {
  breach = plan.breach(name, left.carrier)
  match left.obstacle {
    :breach(given) => breach == given
    :overlap(other) =>
      breach is none and @accepted.get(other) is some(theirs) and left.carrier.overlaps(theirs)
    :area_full =>
      breach is none and @is_clear(id, left.carrier) and @accepted.size >= max_carriers_per_area
  }
}

// Whether `left` lists just the station's revoked carriers, each with its true obstacle.
pub spec fn Area.has_left(
  self,
  name: Name,
  plan: Plan,
  station: Name,
  left: Map<CarrierId, Left>,
) -> Bool {
  (every id, _ in @revoked { id.station != station or left.has(id) }) and every id, each in left {
    id.station == station
      and @revoked.get(id)?.carrier == each.carrier
      and @explains(name, plan, id, each)
  }
}

spec fn Area.revoked_earlier(self, id: CarrierId, than: CarrierId) -> Bool {
  @revoked.get(id) is some(one) and @revoked.get(than) is some(other) and one.order < other.order
}

// Whether no carrier was left for the sake of bringing back one that `before` had revoked earlier.
pub spec fn Restoration.is_latest_first(self, before: Area) -> Bool {
  every id, left in @left {
    every other, _ in @restored {
      if left.obstacle == :area_full or left.obstacle == :overlap(other) {
        not before.revoked_earlier(other, id)
      }
    }
  }
}

fn Area.obstacle_to(self, name: Name, plan: Plan, id: CarrierId, carrier: Carrier) -> Obstacle? {
  if plan.breach(name, carrier) is some(breach) { return :breach(breach) }
  if @find_overlap(id, carrier) is some(other) { return :overlap(other) }
  if @accepted.size >= max_carriers_per_area { :area_full } else { none }
}

// Accepts again those of a station's revoked carriers that `plan` allows and that there's room for.
// They may overlap each other, so the most recently revoked are taken first, and those that one
// request revoked go by name.
pub fn Area.restore(edit self, name: Name, plan: Plan, station: Name) -> Restoration {
  claim @has_restored(old self, result.restored)
  claim every id, carrier in result.restored {
    id.station == station and plan.breach(name, carrier) is none
  }

  claim every id, kept in @revoked {
    id.station != station or not @fits(name, plan, id, kept.carrier)
  }

  claim @has_left(name, plan, station, result.left)
  claim result.is_latest_first(old self)

  var ids = @revoked.filter((id, _) => id.station == station).keys()
  ids.sort_by(id => (-@revoked[id].order, id.name[..]))

  var restored = Map<CarrierId, Carrier>(), left = Map<CarrierId, Left>()
  for at, id in ids {
    invariant @has_restored(old self, restored)
    invariant every other, carrier in restored {
      ids[..at].has(other) and plan.breach(name, carrier) is none
    }

    invariant every other in ids[..at] { restored.has(other) or left.has(other) }
    invariant every other, each in left {
      ids[..at].has(other)
        and @revoked.get(other)?.carrier == each.carrier
        and @explains(name, plan, other, each)
    }

    invariant Restoration { restored, left }.is_latest_first(old self)

    carrier = @revoked[id].carrier
    if @obstacle_to(name, plan, id, carrier) is some(obstacle) {
      left[id] = Left { carrier, obstacle }
      continue
    }

    remove_and_shrink(edit @revoked, id)
    @accepted[id] = carrier
    restored[id] = carrier
  }

  prove every id, _ in @revoked { id.station != station or ids.has(id) }
  prove every id in ids { id.station == station }
  prove @has_left(name, plan, station, left)
  Restoration { restored, left }
}

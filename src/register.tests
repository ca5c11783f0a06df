import ./carrier { Bandwidth }
import ./plan { Block }

// The world is small, so that random steps often meet at a name or at an edge.
type Place = north | south
type Mast = hill | quay
type Label = a | b | c
type Frequency = Int where 8 <= it <= 24
type Spacing = Int where 6 <= it <= 7
type Width = Int where 1 <= it <= 4

data Holder { place: Place, mast: Mast, label: Label }
data Tuning { uplink: Frequency, spacing: Spacing, is_reversed: Bool, width: Width }
data Grant { place: Place, low: Int where 0 <= it <= 16, high: Int where 17 <= it <= 33 }

type Step =
  | announce(Holder, Tuning)
  | retune(Holder, Tuning)
  | drop(Holder)
  | reissue(Spacing, List<Grant>)
  | withdraw(Place, Mast)
  | restore(Place, Mast)

fn Holder.area(self) -> Name { @place.name }
fn Holder.id(self) -> CarrierId { CarrierId { station: @mast.name, name: @label.name } }

fn Tuning.downlink(self) -> Int {
  if @is_reversed { @uplink - @spacing } else { @uplink + @spacing }
}

fn Tuning.carrier(self) -> Carrier {
  Carrier { uplink: @uplink, downlink: @downlink(), bandwidth: @width }
}

// The spec's rules, on sets of half-kilohertz slices. It shares no code with the register.
data Model {
  spacing: Int = 0,
  grants: List<Grant> = [],
  on_air: Map<Holder, Tuning> = Map(),
  revoked: Map<Holder, Tuning> = Map(),
  history: List<List<Holder>> = [],  // what each step revoked, with the latest step last
}

fn Tuning.slices(self) -> List<Int> {
  [@uplink, @downlink()].flat_map(
    centre => List.filled_by(2 * @width, i => 2 * centre - @width + i)
  )
}

fn Model.licenses(self, place: Place, tuning: Tuning) -> Bool {
  tuning.spacing == @spacing
    and @grants.any(
      grant => grant.place == place
        and tuning.slices().all(slice => grant.low <= slice / 2 < grant.high and slice >= 0)
    )
}

fn Model.tune(edit self, holder: Holder, tuning: Tuning) -> Bool {
  clashes = @on_air.any(
    (other, theirs) => other != holder
      and other.place == holder.place
      and Set.of(theirs.slices()).has_any(Set.of(tuning.slices()))
  )
  if clashes or not @licenses(holder.place, tuning) { return false }
  @on_air[holder] = tuning
  true
}

// Returns whether the step is accepted.
fn Model.apply(edit self, step: Step) -> Bool {
  match step {
    :announce(holder, tuning) => {
      if @on_air.get(holder) is some(current) { return current == tuning }
      not @revoked.has(holder) and @tune(holder, tuning)
    }
    :retune(holder, tuning) => @on_air.has(holder) and @tune(holder, tuning)
    :drop(holder) =>
      @on_air.swap_remove(holder) is not none or @revoked.swap_remove(holder) is not none
    :reissue(spacing, grants) => {
      @spacing = spacing
      @grants = grants
      var made = List<Holder>()
      for holder, tuning in copy @on_air {
        if @licenses(holder.place, tuning) { continue }
        @on_air.swap_remove(holder)
        @revoked[holder] = tuning
        made.push(holder)
      }

      @history.push(made)
      true
    }
    :withdraw(place, mast) => {
      @history.push(@on_air.keys().filter(holder => holder.place == place and holder.mast == mast))
      for label in Label.all {
        holder = Holder { place, mast, label }
        if @on_air.swap_remove(holder) is some(tuning) { @revoked[holder] = tuning }
      }

      true
    }
    :restore(place, mast) => {
      for revoked_together in @history.reversed() {
        for label in Label.all {
          holder = Holder { place, mast, label }
          if not revoked_together.has(holder) { continue }
          tuning = @revoked.get(holder) else continue
          if @tune(holder, tuning) { @revoked.swap_remove(holder) }
        }
      }

      true
    }
  }
}

fn Register.apply(edit self, step: Step) {
  match step {
    :announce(holder, tuning) => @announce(holder.area(), holder.id(), tuning.carrier())
    :retune(holder, tuning) => @retune(holder.area(), holder.id(), tuning.carrier())
    :drop(holder) => @drop(holder.area(), holder.id())
    :reissue(spacing, grants) => {
      var plan = Plan { spacing }
      for Grant { place, low, high } in grants {
        plan.blocks.get_or_insert(place.name, []).push(Block { low, high })
      }

      _ = @reissue(plan)
    }
    :withdraw(place, mast) => _ = @withdraw(Station { area: place.name, name: mast.name })
    :restore(place, mast) => _ = @restore(Station { area: place.name, name: mast.name })
  }
}

fn expect_same(register: Register, model: Model) {
  expect register.areas.values().sum(area => area.accepted.size) == model.on_air.size
  expect register.areas.values().sum(area => area.revoked.size) == model.revoked.size
  for holder, tuning in model.on_air {
    expect register.areas[holder.area()].accepted[holder.id()] == tuning.carrier()
  }

  for holder, tuning in model.revoked {
    expect register.areas[holder.area()].revoked[holder.id()].carrier == tuning.carrier()
  }
}

fn wide_plan() -> Step {
  :reissue(6, Place.all.map(place => Grant { place, low: 2, high: 30 }))
}

// Takes the steps on both, and saves and loads the register after each if `restarts`.
fn expect_agreement(steps: List<Step>, restarts: Bool) {
  var register = Register(), model = Model {}
  for step in [wide_plan()] + steps {
    was_accepted = {
      register.apply(step)
      true
    } catch _ {
      false
    }

    expect was_accepted == model.apply(step)
    expect_same(register, model)
    if restarts {
      register = bytes.try_decode<Register>(bytes.encode(register)) else panic("it reads back")
    }
  }

  expect bytes.try_decode<Register>(bytes.encode(register)) == register
}

test "the register agrees with a plain model, and reads back as it was saved" (steps: List<Step>) {
  expect_agreement(steps, restarts: false)
}

// What follows an announcement by north/hill.
type Sequel = nothing | withdrawal | mistyped_plan | restore | drop(Label)

// The steps above seldom leave one station with revoked carriers that overlap, and these mostly do.
test "a restore takes the most recently revoked first, whatever revoked them" (
  turns: List<(Label, Frequency, Sequel)>,
  restarts: Bool,
) {
  var steps = List<Step>()
  for (label, uplink, sequel) in turns {
    holder = Holder { place: :north, mast: :hill, label }
    steps.push(:announce(holder, Tuning { uplink, spacing: 6, is_reversed: false, width: 4 }))
    match sequel {
      :nothing => {}
      :withdrawal => steps.push(:withdraw(:north, :hill))
      :mistyped_plan => steps.append([:reissue(6, []), wide_plan()])
      :restore => steps.push(:restore(:north, :hill))
      :drop(dropped) => steps.push(:drop(Holder { ..holder, label: dropped }))
    }
  }

  steps.append([:withdraw(:north, :hill), :restore(:north, :hill)])
  expect_agreement(steps, restarts)
}

test "a withdrawal in an unknown area leaves nothing behind, so it can't use up memory" {
  var register = Register()
  expect register.withdraw(Station { area: "west", name: "nobody" }).is_empty()
  expect register == Register()
}

test "a restore in an unknown area leaves nothing behind" {
  var register = Register()
  expect register.restore(Station { area: "west", name: "nobody" }) == Restoration {}
  expect register == Register()
}

// What each client should hear, by README.md and NOTES.md. It shares no code with the server.
// scenes/generated.tests takes generated steps on both.

// Two stations share a name, and two share an area. `user` is what a scene signs in as.
pub table Who | area: Str | station: Str | user: Str {
  north_hill  | "north"   | "hill"       | "hill"
  south_hill  | "south"   | "hill"       | "south-hill"
  north_quay  | "north"   | "quay"       | "quay"
}

// The world is small, so that steps often meet at a name, an edge or another carrier.
pub type Label = a | b
pub type Slot = Int where 0 <= it <= 4

pub table Shape | spacing: Int | bandwidth: Int {
  narrow        | 50           | 2
  touching      | 50           | 10
  wide          | 50           | 11
  close         | 20           | 10
}

pub data Tuning { slot: Slot, shape: Shape }

// An area that's licensed has one block, from the lower edge of a slot up to 200.
pub data Licence { is_close: Bool, north: Slot?, south: Slot? }

pub type Request = announce(Label, Tuning) | retune(Label, Tuning) | drop(Label)

// An engineer's session, which is also the name of its connection. Two of them are ann's.
pub table Desk | user: Str {
  ann          | "ann"
  ann_too      | "ann"
  bob          | "bob"
}

pub type Limit = Int where 0 <= it <= 4

pub type PlanRequest =
  | commit(Licence)
  | propose(Licence)
  | show
  | show_proposed
  | impact
  | cancel
  | enact(Limit)

pub const impact_requests = "IMPACT\nIMPACT north\nIMPACT south"

fn Tuning.uplink(self) -> Int { 105 + 10 * @slot }
fn Tuning.downlink(self) -> Int { @uplink() + @shape.spacing }
fn Tuning.words(self) -> Text { "{@uplink()} {@downlink()} {@shape.bandwidth}" }

// The half-kilohertz slices that it takes up.
fn Tuning.slices(self) -> List<Int> {
  [@uplink(), @downlink()].flat_map(
    centre => List.filled_by(2 * @shape.bandwidth, i => 2 * centre - @shape.bandwidth + i)
  )
}

pub fn Request.line(self) -> Text {
  match self {
    :announce(label, tuning) => "ANNOUNCE {label.name} {tuning.words()}"
    :retune(label, tuning) => "RETUNE {label.name} {tuning.words()}"
    :drop(label) => "DROP {label.name}"
  }
}

pub fn PlanRequest.lines(self) -> List<Text> {
  match self {
    :commit(licence) => licence.lines() + ["COMMIT"]
    :propose(licence) => licence.lines() + ["PROPOSE"]
    :show => ["SHOW"]
    :show_proposed => ["SHOW PROPOSED"]
    :impact => [impact_requests]
    :cancel => ["CANCEL"]
    :enact(limit) => ["ENACT {limit}"]
  }
}

fn Licence.spacing(self) -> Int {
  if @is_close { 20 } else { 50 }
}

fn Licence.low_edge(self, area: Str) -> Int? {
  100 + 10 * (try if area == "north" { @north } else { @south })
}

pub fn Licence.lines(self) -> List<Text> {
  ["PLAN {@spacing()}"]
    + ["north", "south"].filter_map(area => @low_edge(area).map(low => "BLOCK {area} {low} 200"))
}

pub fn Licence.listing(self) -> List<Text> { ["OK {@lines().size}"] + @lines() }

// The replies to its lines, and then to the request that revokes or warns `count` carriers.
fn Licence.replies(self, count: Int) -> List<Text> {
  @lines().map(_ => Text("OK")) + ["OK {count}"]
}

fn Licence.objection(self, who: Who, tuning: Tuning) -> Text? {
  low = @low_edge(who.area) else return "unlicensed-area"
  if tuning.shape.spacing != @spacing() { return "wrong-spacing" }
  if tuning.slices().all(slice => low <= slice / 2 < 200) { none } else { "outside-blocks" }
}

// `at` is the model's clock when it was revoked.
pub data Revoked { tuning: Tuning, notice: Text, at: Int }

pub data Model {
  licence: Licence = Licence { is_close: false, north: 0, south: 0 },
  on_air: Map<(Who, Label), Tuning> = Map(),
  revoked: Map<(Who, Label), Revoked> = Map(),  // until they're dropped or restored
  proposal: Licence? = none,
  seen_by: Set<Desk> = Set(),         // the sessions that made the proposal, or were shown it
  has_committed_since: Bool = false,  // since the last PROPOSE
  clock: Int = 0,                     // It ticks at each request that may revoke.
}

fn Model.in_the_way(self, key: (Who, Label), tuning: Tuning) -> List<(Who, Label)> {
  @on_air.keys().filter(
    other => other != key
      and other.0.area == key.0.area
      and @on_air[other].slices().any(slice => tuning.slices().has(slice))
  )
}

fn Model.would_overlap(self, key: (Who, Label), tuning: Tuning) -> Bool {
  not @in_the_way(key, tuning).is_empty()
}

// Returns the reply.
pub fn Model.ask(edit self, who: Who, request: Request) -> Text {
  match request {
    :announce(label, tuning) | :retune(label, tuning) => {
      key = (who, label)
      if @licence.objection(who, tuning) is some(reason) { return "ERR {reason}" }
      if @revoked.has(key) { return "ERR revoked" }
      if request is :retune(_, _) {
        if not @on_air.has(key) { return "ERR unknown-carrier" }
      } else if @on_air.has(key) and @on_air[key] != tuning {
        return "ERR name-in-use"
      }

      if @would_overlap(key, tuning) { return "ERR overlap" }
      @on_air[key] = tuning
    }
    :drop(label) => {
      key = (who, label)
      if not @on_air.has(key) and not @revoked.has(key) { return "ERR unknown-carrier" }
      @on_air.swap_remove(key)
      @revoked.swap_remove(key)
    }
  }

  "OK"
}

// Returns the new notices, and who each is for.
fn Model.reissue(edit self, licence: Licence) -> List<(Who, Text)> {
  @licence = licence
  @clock += 1
  var made = List<(Who, Text)>()
  for (who, label), tuning in copy @on_air {
    reason = licence.objection(who, tuning) else continue
    @on_air.swap_remove((who, label))
    notice = "REVOKED {label.name} {tuning.words()} {reason}"
    @revoked[(who, label)] = Revoked { tuning, notice, at: @clock }
    made.push((who, notice))
  }

  made
}

// Returns the new notices, and who each is for.
pub fn Model.withdraw(edit self, who: Who) -> List<(Who, Text)> {
  @clock += 1
  var made = List<(Who, Text)>()
  for label in Label.all {
    tuning = @on_air.swap_remove((who, label)) else continue
    notice = "REVOKED {label.name} {tuning.words()} withdrawn"
    @revoked[(who, label)] = Revoked { tuning, notice, at: @clock }
    made.push((who, notice))
  }

  made
}

// Returns the RESTORED lines, and who each is for.
pub fn Model.restore(edit self, who: Who) -> List<(Who, Text)> {
  var made = List<(Who, Text)>()
  labels = Label.all.filter(label => @revoked.has((who, label)))
  for label in labels.sorted_by(each => -@revoked[(who, each)].at) {
    key = (who, label)
    tuning = @revoked[key].tuning
    if @licence.objection(who, tuning) is not none or @would_overlap(key, tuning) { continue }
    @revoked.swap_remove(key)
    @on_air[key] = tuning
    made.push((who, "RESTORED {label.name} {tuning.words()}"))
  }

  made
}

// For each carrier that a restore has just left revoked, by name, the lines that may be logged.
pub fn Model.left_lines(self, who: Who) -> List<List<Text>> {
  var choices = List<List<Text>>()
  for label in Label.all {
    tuning = @revoked.get((who, label))?.tuning else continue
    start = "warn: left revoked station=\"{who.area}/{who.station}\" carrier=\"{label.name}\""
      + " uplink={tuning.uplink()} downlink={tuning.downlink()} bandwidth={tuning.shape.bandwidth}"
    if @licence.objection(who, tuning) is some(reason) {
      choices.push(["{start} cause=\"{reason}\""])
    } else {
      choices.push(
        @in_the_way((who, label), tuning).map(
          ((other, theirs)) => "{start} cause=\"overlap\""
            + " other_station=\"{other.area}/{other.station}\" other_carrier=\"{theirs.name}\""
        )
      )
    }
  }

  choices
}

// Returns the replies, and the new REVOKED lines.
pub fn Model.answer(
  edit self,
  desk: Desk,
  request: PlanRequest,
) -> (List<Text>, List<(Who, Text)>) {
  match request {
    :commit(licence) => {
      @has_committed_since = true
      made = @reissue(licence)
      (licence.replies(made.size), made)
    }
    :propose(licence) => {
      @proposal = licence
      @seen_by = Set.of([desk])
      @has_committed_since = false
      (licence.replies(@risks().size), [])
    }
    :show => (@licence.listing(), [])
    :show_proposed => {
      licence = @proposal else return (["ERR no-proposal"], [])
      @seen_by.add(desk)
      (licence.listing(), [])
    }
    :impact => (@impact_of(@proposal), [])
    :cancel => (if @proposal.take() is none { ["ERR no-proposal"] } else { ["OK"] }, [])
    :enact(limit) => {
      licence = @proposal else return (["ERR no-proposal"], [])
      if @has_committed_since { return (["ERR plan-changed"], []) }
      if not @seen_by.has(desk) { return (["ERR not-seen"], []) }
      if @risks().size > limit { return (["ERR over-limit"], []) }
      @proposal = none
      made = @reissue(licence)
      (["OK {made.size}"], made)
    }
  }
}

// Each carrier that `licence` would revoke, as the words from its name to the reason.
pub fn Model.risks_under(self, licence: Licence?) -> Map<(Who, Label), Text> {
  var risks = Map<(Who, Label), Text>()
  some(tried) = licence else return risks
  for (who, label), tuning in @on_air {
    reason = tried.objection(who, tuning) else continue
    risks[(who, label)] = "{label.name} {tuning.words()} {reason}"
  }

  risks
}

pub fn Model.risks(self) -> Map<(Who, Label), Text> { @risks_under(@proposal) }

// The WARNING and CLEARED lines for what has changed since `before`, and who each is for.
pub fn Model.warnings_since(self, before: Model) -> List<(Who, Text)> {
  var made = List<(Who, Text)>()
  for key, _ in @on_air {
    if @risks().get(key) is some(words) {
      if before.risks().get(key) != words { made.push((key.0, "WARNING {words}")) }
    } else if before.risks().has(key) {
      made.push((key.0, "CLEARED {key.1.name}"))
    }
  }

  made
}

// The replies to IMPACT, IMPACT north and IMPACT south.
pub fn Model.impact_of(self, licence: Licence?) -> List<Text> {
  if licence is none { return List.filled(3, Text("ERR no-proposal")) }
  risks = @risks_under(licence)
  var areas = List<Text>(), details = List<Text>()
  for area in ["north", "south"] {
    lines = Who.all
      .filter(who => who.area == area)
      .flat_map(
        who => Label.all.filter_map(
          label => risks.get((who, label)).map(words => "RISK {area}/{who.station} {words}")
        )
      )
    details.append(["OK {lines.size}"] + lines)
    accepted = @on_air.count((key, _) => key.0.area == area)
    if not lines.is_empty() { areas.push("AREA {area} {lines.size} {accepted}") }
  }

  ["OK {areas.size}"] + areas + details
}

// What follows the reply to a HELLO.
pub fn Model.notices_for(self, who: Who) -> List<Text> {
  Label.all.filter_map(label => @revoked.get((who, label))?.notice)
    + Label.all.filter_map(label => @risks().get((who, label)).map(words => "WARNING {words}"))
}

pub fn Model.listing_for(self, who: Who) -> List<Text> {
  lines = Label.all.filter_map(
    label => @on_air.get((who, label)).map(tuning => "CARRIER {label.name} {tuning.words()}")
  )
  ["OK {lines.size}"] + lines
}

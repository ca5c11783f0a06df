// The one loop that serves every session. Each round takes a few requests from each session that
// has some, saves them together, and then queues what has to be sent, in the order it happened.
import conns { Conns }
import error
import net
import tasks
import server/state_machine
import ./area { CarrierId, Revocation, Revocations }
import ./audit
import ./callers { Callers }
import ./carrier { Carrier }
import ./engine { Engine }
import ./proposal { ProposalId }
import ./protocol { Ending }
import ./session { Action, Session, may_call }
import ./units { Name, Station }
import ./warning { Risks, Warning, Warnings }

// A client is disconnected if it leaves more than `max_unsent_bytes` unread, or reads nothing for
// `write_timeout`. There's room for a turn's largest replies, all of a station's revocations, and
// a round's warnings and restores.
const limits = conns.Limits {
  max_unsent_bytes: 256 << 10,
  max_connections: 10_000,
  idle_timeout: forever,  // A station may be silent for months. TCP keepalive drops a dead one.
  write_timeout: 30s,
}

const max_unsent_bytes_for_engineer = 16 << 20  // The listing of a plan can be large.

// These keep a round short, so that a client with a lot to say can't hold up the others.
const max_sessions_per_round = 256
const max_requests_per_turn = 8

const hello_timeout = 10s
const save_timeout = 30s
const goodbye_timeout = 2s

type SessionId = Int

data Step { id: SessionId, action: Action }

data HelloDeadline { id: SessionId, at: MonotonicTime }

// A station's one session. It gets no new revocations or warnings until it has caught up with the
// saved state, which includes any that arose meanwhile, so that none is sent twice.
data Link { id: SessionId, has_caught_up: Bool = false }

type Hub {
  callers: Callers,
  sockets: Conns<SessionId>,
  sessions: Map<SessionId, Session> = Map(),
  links: Map<Station, Link> = Map(),
  // The sessions that may have requests to take, in turn. Their sockets aren't read meanwhile.
  ready: Deque<SessionId> = Deque(),
  hello_deadlines: Deque<HelloDeadline> = Deque(),  // soonest first
  last_id: SessionId = 0,
}
  claim every id, _ in @sessions { id <= @last_id }
  // A station's link leads to a session that signed in as that station.
  claim every station, link in @links { @sessions.get(link.id)?.caller == :station(station) }
  // No other session of that station can still make a request.
  claim every id, session in @sessions {
    if session.caller is some(:station(station)) and not session.is_over {
      @links.get(station)?.id == id
    }
  }

// Whether a step asks the engine only for what its own session's caller may.
spec fn Step.is_allowed(self, sessions: Map<SessionId, Session>) -> Bool {
  if @action is :call(call) {
    sessions.get(@id) is some(session) and may_call(session.caller, call)
  }
}

// Serves the clients of `listener` until this task is canceled.
pub fn serve(listener: net.Conn, take callers: Callers) {
  claim never uses Engine except [Hub.call_engine]
  claim never uses Session.note_seen except [Hub.deliver]

  var hub = Hub { callers, sockets: Conns<SessionId>.new(limits) }
  while tasks.yield_now() {
    tasks.limit_waits(hub.time_to_wait(), () => hub.sockets.wait_and_accept([listener.id()]))

    // A round that has begun is finished, so a shutdown leaves no request in doubt.
    tasks.uncanceled(save_timeout, () => {
      while hub.sockets.next() is some(event) { hub.handle(event) }
      hub.run_round()
      hub.end_strangers()
    })
  }

  tasks.uncanceled(goodbye_timeout, () => hub.shut_down())
}

fn Hub.time_to_wait(self) -> Duration {
  if not @ready.is_empty() { return 0s }
  deadline = @hello_deadlines.first() else return forever
  deadline.at - Clock.monotonic()
}

fn Hub.handle(edit self, take event: conns.Event<SessionId>) {
  match take event {
    :accepted(socket, _) => @admit(socket)
    :data(id, bytes) => {
      edit session = @sessions.get(id) else return
      session.receive(bytes)
      @mark_ready(id)
    }
    :read_closed(id) => {
      edit session = @sessions.get(id) else return
      session.end_input()
      @mark_ready(id)
    }
    :writable(_) => {}  // This only follows a full buffer, and that has ended the session.
    :closed(id, reason) => {
      if reason is :write_timeout { @log_end(id, "too-slow") }
      @forget(id)
    }
  }
}

fn Hub.admit(edit self, take socket: net.Conn) {
  @last_id += 1
  session = Session(socket.id())
  if not @sockets.add(@last_id, socket) { panic("a client is only accepted if there's room") }
  @sessions[@last_id] = session
  @hello_deadlines.push_back(HelloDeadline { id: @last_id, at: Clock.monotonic() + hello_timeout })
}

fn Hub.mark_ready(edit self, id: SessionId) {
  @sockets.pause(id, true)
  @ready.push_back(id)
}

fn Hub.run_round(edit self) {
  var steps = List<Step>()
  for _ in 0..min(@ready.size, max_sessions_per_round) {
    if @ready.pop_front() is some(id) { @take_turn(id, edit steps) }
    if is_round_full(steps) { break }
  }

  replies = @call_engine(steps)
  var replies_used = 0
  for step in steps {
    match step.action {
      :signed_in(_) => {  // This is an engineer, since `link_station` gives a station other steps.
        @sockets.set_max_unsent(step.id, max_unsent_bytes_for_engineer)
        @send(step.id, protocol.ok)
      }
      :reply(text) => @send(step.id, text)
      :end(ending) => @end(step.id, ending)
      :finish => @close(step.id)
      :call(call) => {
        @deliver(step.id, call, replies[replies_used])
        replies_used += 1
      }
    }
  }
}

// PROPOSE and CANCEL can each call for a line about every carrier, again and again, and RESTORE
// lets a station's carriers be revoked again and again. A round ends with the first of these, so
// that those lines don't pile up in memory, or in a station's buffer.
//
// It also has to end with PROPOSE or SHOW PROPOSED, since an ENACT that follows depends on the
// reply. Ending the turn wouldn't do, as a session may be in `ready` twice.
fn is_round_full(steps: [Step]) -> Bool {
  some(:call(call)) = steps.last()?.action else return false
  call is :execute(:propose(_, _) | :cancel(_) | :restore(_, _)) | :look_up(:proposal)
}

// Returns a reply for each step that's a call, in order.
fn Hub.call_engine(self, steps: [Step]) -> List<engine.Reply> {
  proved require every step in steps { step.is_allowed(@sessions) }

  calls = steps.filter_map(step => if step.action is :call(call) { call } else { none })
  if calls.is_empty() { [] } else { state_machine.call_all(Engine, calls) }
}

fn Hub.take_turn(edit self, id: SessionId, edit steps: List<Step>) {
  proved require every step in steps { step.is_allowed(@sessions) }
  claim every step in steps { step.is_allowed(@sessions) }

  for _ in 0..max_requests_per_turn {
    invariant every step in steps { step.is_allowed(@sessions) }

    edit session = @sessions.get(id) else return
    action = session.next_action(@callers) else return @sockets.pause(id, false)
    if action is :signed_in(:station(station)) {
      link_station(edit @links, edit @sessions, station, id, edit steps)
    } else {
      steps.push(Step { id, action })
    }

    if is_round_full(steps) { break }
  }

  @ready.push_back(id)
}

// A station that signs in again replaces its old session, which may be dead without our knowing.
// The reply to HELLO waits for the station's saved revocations and its risks.
fn link_station(
  edit links: Map<Station, Link>,
  edit sessions: Map<SessionId, Session>,
  station: Station,
  id: SessionId,
  edit steps: List<Step>,
) {
  if links.put(station, Link { id }) is some(replaced) {
    sessions[replaced.id].stop()
    steps.push(Step { id: replaced.id, action: :end(:replaced) })
  }

  steps.push(Step { id, action: :call(:look_up(:notices(station))) })
}

fn Hub.deliver(edit self, id: SessionId, call: engine.Call, reply: engine.Reply) {
  claim if reply is :answered(:revoked(revoked)) {
    every area, revocations in revoked { @has_told_all(area, revocations) }
  }

  claim if reply is :answered(:proposed(_, by_area, _) | :canceled(by_area)) {
    every area, warnings in by_area { @has_warned_all(area, warnings) }
  }

  claim if reply is :answered(:restored(station, outcome, risks)) {
    @has_told_restored(station, outcome.restored, risks)
  }

  claim if call is :execute(:declare(_, name, _)) and reply is :answered(:declared(some(warning))) {
    Hub.send(id: id, text: protocol.warning_line(name, warning)) called
  }

  claim if reply is :looked_up(:notices(revocations, risks)) {
    Hub.catch_up(id: id, revocations: revocations, risks: risks) called
  }

  claim if reply is :failed(cause)
      and call is :execute(command)
      and command.concerns_every_station()
      and not cause.had_no_effect() {
    every station: Station { not @links.has(station) }
  }

  claim if reply is :failed(cause)
      and call is :execute(:withdraw(_, station) | :restore(_, station))
      and not cause.had_no_effect() {
    not @links.has(station)
  }

  // A session has only seen a proposal if this is the reply to its own PROPOSE or SHOW PROPOSED.
  claim before Hub.note_seen(_, viewer, seen) {
    viewer == id
      and reply is :answered(:proposed(_, _, proposal)) | :looked_up(:proposal(_, proposal))
      and proposal == seen
  }

  // A station that signs in either catches up or is disconnected.
  claim if call is :look_up(:notices(station))
      and reply is :looked_up(:notices(_, _)) | :failed(_) {
    if @links.get(station) is some(link) and link.id == id { link.has_caught_up }
  }

  match reply {
    :answered(answer) => {
      if call is :execute(command) { audit.answered(command, answer) }
      match answer {
        :declared(warning) => {
          @send(id, protocol.ok)
          if warning is some(due) {
            :execute(:declare(_, name, _)) = call else panic("a reply answers its own command")
            @send(id, protocol.warning_line(name, due))
          }
        }
        :revoked(revoked) => {
          @notify(revoked)
          @send(id, protocol.counted(revoked.map((_, each) => each.size).sum()))
        }
        :proposed(at_risk, warnings, proposal) => {
          @note_seen(id, proposal)
          @warn(warnings)
          @send(id, protocol.counted(at_risk))
        }
        :canceled(warnings) => {
          @warn(warnings)
          @send(id, protocol.ok)
        }
        :restored(station, outcome, risks) => {
          @tell_restored(station, outcome.restored, risks)
          @send(id, protocol.counted(outcome.restored.size))
        }
      }
    }
    :refused(refusal) => {
      if call is :execute(command) { audit.refused(command, refusal) }
      @send(id, protocol.refused(refusal))
    }
    :looked_up(:plan(plan)) => @send(id, protocol.plan_listing(plan))
    :looked_up(:proposal(plan, proposal)) => {
      @note_seen(id, proposal)
      @send(id, protocol.plan_listing(plan))
    }
    :looked_up(:impact(by_area)) => @send(id, protocol.impact_listing(by_area))
    :looked_up(:at_risk(area, risks)) => @send(id, protocol.risk_listing(area, risks))
    :looked_up(:no_proposal) => @send(id, protocol.refused(:proposal(:no_proposal)))
    :looked_up(:carriers(carriers)) => @send(id, protocol.carrier_listing(carriers))
    :looked_up(:notices(revocations, risks)) => {
      :look_up(:notices(station)) = call else panic("a result answers its own query")
      @catch_up(id, station, revocations, risks)
    }
    :failed(cause) => @report_failure(id, call, cause)
  }
}

fn Hub.note_seen(edit self, id: SessionId, proposal: ProposalId) {
  if edit @sessions.get(id) is some(session) { session.note_seen(proposal) }
}

fn Hub.report_failure(edit self, id: SessionId, call: engine.Call, cause: error.Error) {
  // No station stays online if it may have missed a revocation or a warning.
  claim if call is :look_up(:notices(_)) { not @sessions.has(id) }
  claim if call is :execute(command)
      and command.concerns_every_station()
      and not cause.had_no_effect() {
    every station: Station { not @links.has(station) }
  }

  claim if call is :execute(:withdraw(_, station) | :restore(_, station))
      and not cause.had_no_effect() {
    not @links.has(station)
  }

  audit.failed(call, cause)
  is_sign_in = call is :look_up(:notices(_))
  if cause.had_no_effect() and not is_sign_in { return @send(id, protocol.try_later) }
  @end(id, :unavailable)

  // The command may yet take effect, and then no station would hear of what it changed.
  // Signing in again brings each one up to date.
  if call is :execute(:withdraw(_, station) | :restore(_, station))
      and @links.get(station) is some(link) {
    @end(link.id, :unavailable)
  }

  if call is :execute(command) and command.concerns_every_station() { @end_stations() }
}

fn Hub.end_stations(edit self) {
  claim every station: Station { not @links.has(station) }

  online = copy @links
  for _, link in online {
    invariant every station, remaining in @links { _rest.get(station) == remaining }

    @end(link.id, :unavailable)
  }
}

fn Hub.catch_up(
  edit self,
  id: SessionId,
  station: Station,
  revocations: Revocations,
  risks: Risks,
) {
  claim if @links.get(station) is some(link) and link.id == id { link.has_caught_up }
  claim every carrier_id, revocation in revocations {
    Hub.send(id: id, text: protocol.notice(carrier_id.name, revocation)) called
  }

  claim every carrier_id, risk in risks {
    Hub.send(id: id, text: protocol.warning_line(carrier_id.name, :at_risk(risk))) called
  }

  if edit @links.get(station) is some(link) and link.id == id { link.has_caught_up = true }
  @send(id, protocol.ok)
  for carrier_id, revocation in revocations {
    @send(id, protocol.notice(carrier_id.name, revocation))
  }

  for carrier_id, risk in risks {
    @send(id, protocol.warning_line(carrier_id.name, :at_risk(risk)))
  }
}

// Whether the carrier's station has been sent this revocation, if it's online and has caught up.
spec fn Hub.has_told(self, area: Name, carrier_id: CarrierId, revocation: Revocation) -> Bool {
  if @links.get(Station { area, name: carrier_id.station }) is some(link) and link.has_caught_up {
    Hub.send(id: link.id, text: protocol.notice(carrier_id.name, revocation)) called
  }
}

spec fn Hub.has_told_all(self, area: Name, revocations: Revocations) -> Bool {
  every carrier_id, revocation in revocations { @has_told(area, carrier_id, revocation) }
}

// Tells the stations that are online. The others are told when they next sign in.
fn Hub.notify(edit self, revoked: Map<Name, Revocations>) {
  claim every area, revocations in revoked { @has_told_all(area, revocations) }

  // No session is told to switch off a carrier because of another station's revocation.
  claim before Hub.send(hub, id, text) {
    hub.sessions.get(id)?.caller is some(:station(station))
      and revoked.get(station.area) is some(revocations)
      and any carrier_id, revocation in revocations {
        carrier_id.station == station.name and text == protocol.notice(carrier_id.name, revocation)
      }
  }

  for area, revocations in revoked {
    for carrier_id, revocation in revocations {
      invariant every other, theirs in revocations {
        _rest.has(other) or @has_told(area, other, theirs)
      }

      link = @links.get(Station { area, name: carrier_id.station }) else continue
      if link.has_caught_up { @send(link.id, protocol.notice(carrier_id.name, revocation)) }
    }
  }
}

// Whether the carrier's station has been sent this warning, if it's online and has caught up.
spec fn Hub.has_warned(self, area: Name, carrier_id: CarrierId, warning: Warning) -> Bool {
  if @links.get(Station { area, name: carrier_id.station }) is some(link) and link.has_caught_up {
    Hub.send(id: link.id, text: protocol.warning_line(carrier_id.name, warning)) called
  }
}

spec fn Hub.has_warned_all(self, area: Name, warnings: Warnings) -> Bool {
  every carrier_id, warning in warnings { @has_warned(area, carrier_id, warning) }
}

// Does for warnings what `notify` does for revocations.
fn Hub.warn(edit self, by_area: Map<Name, Warnings>) {
  claim every area, warnings in by_area { @has_warned_all(area, warnings) }

  // No session is warned or cleared because of another station's carrier.
  claim before Hub.send(hub, id, text) {
    hub.sessions.get(id)?.caller is some(:station(station))
      and by_area.get(station.area) is some(warnings)
      and any carrier_id, warning in warnings {
        carrier_id.station == station.name
          and text == protocol.warning_line(carrier_id.name, warning)
      }
  }

  for area, warnings in by_area {
    for carrier_id, warning in warnings {
      invariant every other, theirs in warnings {
        _rest.has(other) or @has_warned(area, other, theirs)
      }

      link = @links.get(Station { area, name: carrier_id.station }) else continue
      if link.has_caught_up {
        @send(link.id, protocol.warning_line(carrier_id.name, warning))
      }
    }
  }
}

// Whether the station has been sent all of these lines, if it's online and has caught up.
spec fn Hub.has_told_restored(
  self,
  station: Station,
  carriers: Map<CarrierId, Carrier>,
  risks: Risks,
) -> Bool {
  if @links.get(station) is some(link) and link.has_caught_up {
    (every carrier_id, carrier in carriers {
      Hub.send(id: link.id, text: protocol.restored_line(carrier_id.name, carrier)) called
    })
      and every carrier_id, risk in risks {
        Hub.send(id: link.id, text: protocol.warning_line(carrier_id.name, :at_risk(risk))) called
      }
  }
}

// A station that's offline isn't told later, and just finds the carriers in its LIST.
fn Hub.tell_restored(edit self, station: Station, carriers: Map<CarrierId, Carrier>, risks: Risks) {
  claim @has_told_restored(station, carriers, risks)

  // No session is told to switch on another station's carrier.
  claim before Hub.send(_, id, _) { (old @sessions).get(id)?.caller == :station(station) }

  link = @links.get(station) else return
  if not link.has_caught_up { return }
  for carrier_id, carrier in carriers {
    @send(link.id, protocol.restored_line(carrier_id.name, carrier))
  }

  for carrier_id, risk in risks {
    invariant @links.get(station) is none or @links.get(station) == link

    @send(link.id, protocol.warning_line(carrier_id.name, :at_risk(risk)))
  }
}

// Ends the sessions that didn't sign in on time, so that they can't use up the connections.
fn Hub.end_strangers(edit self) {
  // Nobody is turned away while the server has yet to look at something that they sent.
  claim before Hub.end(hub, id, _) {
    not hub.ready.any(waiting => waiting == id)
      and hub.sessions.get(id) is some(session)
      and last net.Net.peek(session.socket) returned :quiet | :broken
  }

  now = Clock.monotonic()
  while @hello_deadlines.first() is some(deadline) and deadline.at <= now {
    id = deadline.id
    if @sessions.get(id) is some(session) and session.caller is none {
      // Its HELLO may be waiting for a turn, or still be in its socket. It can't put its end off
      // for long by sending more, since a line that's too long ends it too.
      if @ready.any(waiting => waiting == id) or net.Net.peek(session.socket) is :has_input {
        return
      }

      @end(id, :no_hello)
    }

    _ = @hello_deadlines.pop_front()
  }
}

fn Hub.send(edit self, id: SessionId, text: Str) {
  claim every station, link in @links { (old @links).get(station) == link }

  if @sockets.send(id, text) is :full {
    @log_end(id, "too-slow")
    @forget(id)
    @sockets.abort(id)
  }
}

fn Hub.end(edit self, id: SessionId, ending: Ending) {
  @log_end(id, ending.word)
  @send(id, protocol.goodbye(ending))
  @close(id)
}

fn Hub.close(edit self, id: SessionId) {
  @forget(id)
  @sockets.pause(id, false)
  @sockets.close(id)
}

fn Hub.log_end(self, id: SessionId, reason: Str) {
  if @sessions.get(id) is some(session) { audit.disconnected(session.caller, reason) }
}

fn Hub.forget(edit self, id: SessionId) {
  session = @sessions.swap_remove(id) else return
  some(:station(station)) = session.caller else return
  if @links.get(station)?.id == id { @links.swap_remove(station) }
}

fn Hub.shut_down(edit self) {
  for id in @sessions.keys() { @end(id, :shutdown) }
  while not @sockets.is_empty() and not tasks.is_canceled() {
    @sockets.wait()
    while @sockets.next() is not none {}
  }
}

// The one loop that serves every session. Each round takes a few requests from each session that
// has some, saves them together, and then queues what has to be sent, in the order it happened.
import conns { Conns }
import error
import net
import tasks
import server/state_machine
import ./area { CarrierId, Revocations }
import ./audit
import ./callers { Callers }
import ./engine { Answer, Engine }
import ./proposal { ProposalId }
import ./protocol { Ending }
import ./session { Action, Session, may_call }
import ./units { Name, Station }
import ./warning { Risks }

// A client is disconnected if it leaves more than `max_unsent_bytes` unread, or reads nothing for
// `write_timeout`. There's room for a turn's largest replies, all of a station's revocations, and
// a round's warnings and restores.
const limits = conns.Limits {
  max_unsent_bytes: 256 << 10,
  max_connections: 10_000,
  idle_timeout: forever,  // A station may be silent for months. TCP keepalive drops a dead one.
  write_timeout: 30s,
}

const max_unsent_bytes_for_engineer = 16 << 20  // The listing of a plan can be large.

// These keep a round short, so that a client with a lot to say can't hold up the others.
const max_sessions_per_round = 256
const max_requests_per_turn = 8

const hello_timeout = 10s
const save_timeout = 30s
const goodbye_timeout = 2s

type SessionId = Int

data Step { id: SessionId, action: Action }

data HelloDeadline { id: SessionId, at: MonotonicTime }

// A station's one session. It gets no new revocations or warnings until it has caught up with the
// saved state, which includes any that arose meanwhile, so that none is sent twice.
data Link { id: SessionId, has_caught_up: Bool = false }

type Hub {
  callers: Callers,
  sockets: Conns<SessionId>,
  sessions: Map<SessionId, Session> = Map(),
  links: Map<Station, Link> = Map(),
  // The sessions that may have requests to take, in turn. Their sockets aren't read meanwhile.
  ready: Deque<SessionId> = Deque(),
  hello_deadlines: Deque<HelloDeadline> = Deque(),  // soonest first
  last_id: SessionId = 0,
}
  claim every id, _ in @sessions { id <= @last_id }
  // A station's link leads to a session that signed in as that station.
  claim every station, link in @links { @sessions.get(link.id)?.caller == :station(station) }
  // No other session of that station can still make a request.
  claim every id, session in @sessions {
    if session.caller is some(:station(station)) and not session.is_over {
      @links.get(station)?.id == id
    }
  }

// Whether a step asks the engine only for what its own session's caller may.
spec fn Step.is_allowed(self, sessions: Map<SessionId, Session>) -> Bool {
  if @action is :call(call) {
    sessions.get(@id) is some(session) and may_call(session.caller, call)
  }
}

// Serves the clients of `listener` until this task is canceled.
pub fn serve(listener: net.Conn, take callers: Callers) {
  claim never uses Engine except [Hub.call_engine]
  claim never uses Session.note_seen except [Hub.deliver]

  var hub = Hub { callers, sockets: Conns<SessionId>.new(limits) }
  while tasks.yield_now() {
    tasks.limit_waits(hub.time_to_wait(), () => hub.sockets.wait_and_accept([listener.id()]))

    // A round that has begun is finished, so a shutdown leaves no request in doubt.
    tasks.uncanceled(save_timeout, () => {
      while hub.sockets.next() is some(event) { hub.handle(event) }
      hub.run_round()
      hub.end_strangers()
    })
  }

  tasks.uncanceled(goodbye_timeout, () => hub.shut_down())
}

fn Hub.time_to_wait(self) -> Duration {
  if not @ready.is_empty() { return 0s }
  deadline = @hello_deadlines.first() else return forever
  deadline.at - Clock.monotonic()
}

fn Hub.handle(edit self, take event: conns.Event<SessionId>) {
  match take event {
    :accepted(socket, _) => @admit(socket)
    :data(id, bytes) => {
      edit session = @sessions.get(id) else return
      session.receive(bytes)
      @mark_ready(id)
    }
    :read_closed(id) => {
      edit session = @sessions.get(id) else return
      session.end_input()
      @mark_ready(id)
    }
    :writable(_) => {}  // This only follows a full buffer, and that has ended the session.
    :closed(id, reason) => {
      if reason is :write_timeout { @log_end(id, "too-slow") }
      @forget(id)
    }
  }
}

fn Hub.admit(edit self, take socket: net.Conn) {
  @last_id += 1
  session = Session(socket.id())
  if not @sockets.add(@last_id, socket) { panic("a client is only accepted if there's room") }
  @sessions[@last_id] = session
  @hello_deadlines.push_back(HelloDeadline { id: @last_id, at: Clock.monotonic() + hello_timeout })
}

fn Hub.mark_ready(edit self, id: SessionId) {
  @sockets.pause(id, true)
  @ready.push_back(id)
}

fn Hub.run_round(edit self) {
  var steps = List<Step>()
  for _ in 0..min(@ready.size, max_sessions_per_round) {
    if @ready.pop_front() is some(id) { @take_turn(id, edit steps) }
    if must_end_round(steps) { break }
  }

  replies = @call_engine(steps)
  var replies_used = 0
  for step in steps {
    match step.action {
      :signed_in(_) => {  // This is an engineer, since `link_station` gives a station other steps.
        @sockets.set_max_unsent(step.id, max_unsent_bytes_for_engineer)
        @send(step.id, protocol.ok)
      }
      :reply(text) => @send(step.id, text)
      :end(ending) => @end(step.id, ending)
      :finish => @close(step.id)
      :call(call) => {
        @deliver(step.id, call, replies[replies_used])
        replies_used += 1
      }
    }
  }
}

// Ending just the turn wouldn't do, as a session may be in `ready` twice.
fn must_end_round(steps: [Step]) -> Bool {
  some(:call(call)) = steps.last()?.action else return false
  may_flood_stations(call) or shows_proposal(call)
}

// PROPOSE and CANCEL can each call for a line about every carrier, again and again, and RESTORE
// lets a station's carriers be revoked again and again. A round has just one of these, so that
// those lines don't pile up in memory, or in a station's buffer.
fn may_flood_stations(call: engine.Call) -> Bool {
  call is :execute(:propose(_, _) | :cancel(_) | :restore(_, _))
}

// An ENACT that follows one of these depends on its reply, so it has to wait for the next round.
fn shows_proposal(call: engine.Call) -> Bool {
  call is :execute(:propose(_, _)) | :look_up(:proposal)
}

// Returns a reply for each step that's a call, in order.
fn Hub.call_engine(self, steps: [Step]) -> List<engine.Reply> {
  proved require every step in steps { step.is_allowed(@sessions) }

  calls = steps.filter_map(step => if step.action is :call(call) { call } else { none })
  if calls.is_empty() { [] } else { state_machine.call_all(Engine, calls) }
}

fn Hub.take_turn(edit self, id: SessionId, edit steps: List<Step>) {
  proved require every step in steps { step.is_allowed(@sessions) }
  claim every step in steps { step.is_allowed(@sessions) }

  for _ in 0..max_requests_per_turn {
    invariant every step in steps { step.is_allowed(@sessions) }

    edit session = @sessions.get(id) else return
    action = session.next_action(@callers) else return @sockets.pause(id, false)
    if action is :signed_in(:station(station)) {
      link_station(edit @links, edit @sessions, station, id, edit steps)
    } else {
      steps.push(Step { id, action })
    }

    if must_end_round(steps) { break }
  }

  @ready.push_back(id)
}

// A station that signs in again replaces its old session, which may be dead without our knowing.
// The reply to HELLO waits for the station's saved revocations and its risks.
fn link_station(
  edit links: Map<Station, Link>,
  edit sessions: Map<SessionId, Session>,
  station: Station,
  id: SessionId,
  edit steps: List<Step>,
) {
  if links.put(station, Link { id }) is some(replaced) {
    sessions[replaced.id].stop()
    steps.push(Step { id: replaced.id, action: :end(:replaced) })
  }

  steps.push(Step { id, action: :call(:look_up(:notices(station))) })
}

// Acts on the engine's reply to one of this session's calls.
fn Hub.deliver(edit self, id: SessionId, call: engine.Call, reply: engine.Reply) {
  claim if reply is :answered(answer) { @has_told_stations(answer) }
  claim if reply is :failed(cause) and not cause.had_no_effect() { @has_ended_all_concerned(call) }
  claim if call is :execute(:declare(_, name, _)) and reply is :answered(:declared(some(warning))) {
    Hub.send(id: id, text: protocol.warning_line(name, warning)) called
  }

  // A station that signs in either catches up or is disconnected.
  claim if reply is :looked_up(:notices(revocations, risks)) {
    Hub.catch_up(id: id, revocations: revocations, risks: risks) called
  }

  claim if call is :look_up(:notices(station))
      and reply is :looked_up(:notices(_, _)) | :failed(_) {
    if @links.get(station) is some(link) and link.id == id { link.has_caught_up }
  }

  // A session has only seen a proposal if this is the reply to its own PROPOSE or SHOW PROPOSED.
  claim before Hub.note_seen(_, viewer, seen) {
    viewer == id
      and reply is :answered(:proposed(_, _, proposal)) | :looked_up(:proposal(_, proposal))
      and proposal == seen
  }

  audit.record(call, reply)
  if proposal_shown_by(reply) is some(proposal) { @note_seen(id, proposal) }
  match reply {
    :answered(answer) => {
      @tell_stations(answer)
      @send(id, protocol.answered(answer))
      if answer is :declared(some(warning)) {
        :execute(:declare(_, name, _)) = call else panic("a reply answers its own command")
        @send(id, protocol.warning_line(name, warning))
      }
    }
    :refused(refusal) => @send(id, protocol.refused(refusal))
    :looked_up(found) => {
      @send(id, protocol.looked_up(found))
      if found is :notices(revocations, risks) {
        :look_up(:notices(station)) = call else panic("a result answers its own query")
        @catch_up(id, station, revocations, risks)
      }
    }
    :failed(cause) => @report_failure(id, call, cause)
  }
}

fn proposal_shown_by(reply: engine.Reply) -> ProposalId? {
  if reply is :answered(:proposed(_, _, id)) | :looked_up(:proposal(_, id)) { id } else { none }
}

fn Hub.note_seen(edit self, id: SessionId, proposal: ProposalId) {
  if edit @sessions.get(id) is some(session) { session.note_seen(proposal) }
}

// Whether every station that this call may have given something to be told is offline.
spec fn Hub.has_ended_all_concerned(self, call: engine.Call) -> Bool {
  match call {
    :execute(:withdraw(_, station) | :restore(_, station)) => not @links.has(station)
    :execute(command) if command.concerns_every_station() => every station: Station {
      not @links.has(station)
    }
    else => true
  }
}

fn Hub.report_failure(edit self, id: SessionId, call: engine.Call, cause: error.Error) {
  // No station stays online if it may have missed a revocation or a warning.
  claim if call is :look_up(:notices(_)) { not @sessions.has(id) }
  claim cause.had_no_effect() or @has_ended_all_concerned(call)

  is_sign_in = call is :look_up(:notices(_))
  if cause.had_no_effect() and not is_sign_in { return @send(id, protocol.try_later) }
  @end(id, :unavailable)

  // The command may yet take effect, and then no station would hear of what it changed.
  // Signing in again brings each one up to date.
  if call is :execute(:withdraw(_, station) | :restore(_, station))
      and @links.get(station) is some(link) {
    @end(link.id, :unavailable)
  }

  if call is :execute(command) and command.concerns_every_station() { @end_stations() }
}

fn Hub.end_stations(edit self) {
  claim every station: Station { not @links.has(station) }

  online = copy @links
  for _, link in online {
    invariant every station, remaining in @links { _rest.get(station) == remaining }

    @end(link.id, :unavailable)
  }
}

// Sends a station that has just signed in its saved revocations, and then its warnings.
fn Hub.catch_up(
  edit self,
  id: SessionId,
  station: Station,
  revocations: Revocations,
  risks: Risks,
) {
  claim if @links.get(station) is some(link) and link.id == id { link.has_caught_up }
  claim every carrier_id, revocation in revocations {
    Hub.send(id: id, text: protocol.revoked_line(carrier_id.name, revocation)) called
  }

  claim every carrier_id, risk in risks {
    Hub.send(id: id, text: protocol.at_risk_line(carrier_id.name, risk)) called
  }

  if edit @links.get(station) is some(link) and link.id == id { link.has_caught_up = true }
  for carrier_id, revocation in revocations {
    @send(id, protocol.revoked_line(carrier_id.name, revocation))
  }

  for carrier_id, risk in risks { @send(id, protocol.at_risk_line(carrier_id.name, risk)) }
}

// Whether each station that's online has been sent all that the answer has for it.
spec fn Hub.has_told_stations(self, answer: Answer) -> Bool {
  match answer {
    :declared(_) => true
    :revoked(by_area) => every area, revocations in by_area {
      every id, revocation in revocations {
        @has_told(area, id, protocol.revoked_line(id.name, revocation))
      }
    }
    :proposed(_, by_area, _) | :canceled(by_area) => every area, warnings in by_area {
      every id, warning in warnings { @has_told(area, id, protocol.warning_line(id.name, warning)) }
    }
    :restored(Station { area, .. }, outcome, risks) => (every id, carrier in outcome.restored {
      @has_told(area, id, protocol.restored_line(id.name, carrier))
    }) and every id, risk in risks { @has_told(area, id, protocol.at_risk_line(id.name, risk)) }
  }
}

// Whether the answer has this line for the station, about one of its own carriers.
spec fn has_line_for(answer: Answer, station: Station, text: Str) -> Bool {
  match answer {
    :declared(_) => false
    :revoked(by_area) => by_area.get(station.area) is some(revocations)
      and is_own_line(text, station, revocations, protocol.revoked_line)
    :proposed(_, by_area, _) | :canceled(by_area) => by_area.get(station.area) is some(warnings)
      and is_own_line(text, station, warnings, protocol.warning_line)
    :restored(named, outcome, risks) => named.area == station.area
      and (is_own_line(text, station, outcome.restored, protocol.restored_line)
        or is_own_line(text, station, risks, protocol.at_risk_line))
  }
}

// Tells the stations what an engineer's request has done to their carriers. One that's offline gets
// its revocations and warnings when it next signs in, and finds restored carriers in its LIST.
fn Hub.tell_stations(edit self, answer: Answer) {
  claim @has_told_stations(answer)

  // No session is told anything because of another station's carrier.
  claim before Hub.send(hub, id, text) {
    hub.sessions.get(id)?.caller is some(:station(station)) and has_line_for(answer, station, text)
  }

  match answer {
    :declared(_) => {}
    :revoked(by_area) => for area, revocations in by_area {
      @tell(area, revocations, protocol.revoked_line)
    }
    :proposed(_, by_area, _) | :canceled(by_area) => for area, warnings in by_area {
      @tell(area, warnings, protocol.warning_line)
    }
    :restored(station, outcome, risks) => {
      @tell(station.area, outcome.restored, protocol.restored_line)
      @tell(station.area, risks, protocol.at_risk_line)
    }
  }
}

// Whether the carrier's station has been sent this line, if it's online and has caught up.
spec fn Hub.has_told(self, area: Name, carrier_id: CarrierId, line: Str) -> Bool {
  if @links.get(Station { area, name: carrier_id.station }) is some(link) and link.has_caught_up {
    Hub.send(id: link.id, text: line) called
  }
}

spec fn is_own_line<T>(
  text: Str,
  station: Station,
  notices: Map<CarrierId, T>,
  line_for: pure fn(Name, T) -> Text,
) -> Bool {
  any carrier_id, notice in notices {
    carrier_id.station == station.name and text == line_for(carrier_id.name, notice)
  }
}

// Sends each of an area's notices to its carrier's station, if that's online and has caught up.
fn Hub.tell<T>(
  edit self,
  area: Name,
  notices: Map<CarrierId, T>,
  line_for: pure fn(Name, T) -> Text,
) {
  claim every station, link in @links { (old @links).get(station) == link }
  claim every carrier_id, notice in notices {
    @has_told(area, carrier_id, line_for(carrier_id.name, notice))
  }

  for carrier_id, notice in notices {
    invariant every other, theirs in notices {
      _rest.has(other) or @has_told(area, other, line_for(other.name, theirs))
    }

    link = @links.get(Station { area, name: carrier_id.station }) else continue
    if link.has_caught_up { @send(link.id, line_for(carrier_id.name, notice)) }
  }
}

// Ends the sessions that didn't sign in on time, so that they can't use up the connections.
fn Hub.end_strangers(edit self) {
  // Nobody is turned away while the server has yet to look at something that they sent.
  claim before Hub.end(hub, id, _) {
    not hub.ready.any(waiting => waiting == id)
      and hub.sessions.get(id) is some(session)
      and last net.Net.peek(session.socket) returned :quiet | :broken
  }

  now = Clock.monotonic()
  while @hello_deadlines.first() is some(deadline) and deadline.at <= now {
    id = deadline.id
    if @sessions.get(id) is some(session) and session.caller is none {
      // Its HELLO may be waiting for a turn, or still be in its socket. It can't put its end off
      // for long by sending more, since a line that's too long ends it too.
      if @ready.any(waiting => waiting == id) or net.Net.peek(session.socket) is :has_input {
        return
      }

      @end(id, :no_hello)
    }

    _ = @hello_deadlines.pop_front()
  }
}

fn Hub.send(edit self, id: SessionId, text: Str) {
  claim every station, link in @links { (old @links).get(station) == link }

  if @sockets.send(id, text) is :full {
    @log_end(id, "too-slow")
    @forget(id)
    @sockets.abort(id)
  }
}

fn Hub.end(edit self, id: SessionId, ending: Ending) {
  @log_end(id, ending.word)
  @send(id, protocol.goodbye(ending))
  @close(id)
}

fn Hub.close(edit self, id: SessionId) {
  @forget(id)
  @sockets.pause(id, false)
  @sockets.close(id)
}

fn Hub.log_end(self, id: SessionId, reason: Str) {
  if @sessions.get(id) is some(session) { audit.disconnected(session.caller, reason) }
}

fn Hub.forget(edit self, id: SessionId) {
  session = @sessions.swap_remove(id) else return
  some(:station(station)) = session.caller else return
  if @links.get(station)?.id == id { @links.swap_remove(station) }
}

fn Hub.shut_down(edit self) {
  for id in @sessions.keys() { @end(id, :shutdown) }
  while not @sockets.is_empty() and not tasks.is_canceled() {
    @sockets.wait()
    while @sockets.next() is not none {}
  }
}

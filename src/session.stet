// One client's side of the conversation: it turns the bytes that arrive into actions for the hub.
// Nothing here waits, and nothing reads or writes a socket.
import net
import streams
import ./callers { Caller, Callers }
import ./carrier { Carrier }
import ./engine
import ./plan { Plan }
import ./proposal { ProposalId }
import ./protocol { Ending, EngineerRequest, Request }

const max_blocks = 10_000

// `finish` ends the session of a client that has nothing more to send.
pub type Action = signed_in(Caller) | reply(Text) | call(engine.Call) | end(Ending) | finish

// A plan that's still being sent. It has no effect until it's committed or proposed.
data Draft { plan: Plan, block_count: Size = 0 }

pub type Session {
  pub readonly caller: Caller? = none,
  pub readonly socket: net.ConnId,
  input: List<u8> = [],
  lines: streams.LineReader = streams.LineReader.new_fail_fast(protocol.max_line_size),
  has_input_ended: Bool = false,
  pub readonly is_over: Bool = false,
  draft: Draft? = none,
  seen: ProposalId? = none,  // the last proposal that this session made or was shown
}
  // A client never becomes someone else, and a session that's over stays over.
  claim every method { old @caller is none or @caller == old @caller }
  claim every method { @is_over or not old @is_over }
  claim if @draft is some(draft) { draft.plan.has_wide_blocks() }

// Only an engineer reaches a plan, or withdraws or restores carriers. A station reaches only its
// own carriers. Nobody brings in a block that's too narrow, or makes a call that isn't listed.
pub spec fn may_call(caller: Caller?, call: engine.Call) -> Bool {
  match call {
    :execute(:reissue(engineer, plan) | :propose(engineer, plan)) =>
      caller == :engineer(engineer) and plan.has_wide_blocks()
    :execute(:withdraw(engineer, _) | :restore(engineer, _)) => caller == :engineer(engineer)
    :execute(:cancel(engineer) | :enact(engineer, _, _)) => caller == :engineer(engineer)
    :look_up(:plan | :proposal | :impact(_, _)) => caller is some(:engineer(_))
    :execute(:declare(station, _, _)) => caller == :station(station)
    :look_up(:carriers(station) | :notices(station)) => caller == :station(station)
    else => false
  }
}

pub fn Session.new(socket: net.ConnId) -> Session { Session { socket } }

pub fn Session.receive(edit self, bytes: [u8]) { @input.extend(bytes) }

pub fn Session.end_input(edit self) { @has_input_ended = true }

pub fn Session.note_seen(edit self, proposal: ProposalId) { @seen = proposal }

// Takes no more requests, even those that have already arrived.
pub fn Session.stop(edit self) { @is_over = true }

// Returns none if there's nothing to do until more input arrives. Nothing follows a mistake, so a
// COMMIT that was sent after a bad BLOCK can't put part of a plan in force.
pub fn Session.next_action(edit self, callers: Callers) -> Action? {
  claim if result is some(:call(call)) { may_call(@caller, call) }

  // ENACT asks for just the proposal that's been seen, and no request changes which that is.
  claim if result is some(:call(:execute(:enact(_, _, seen)))) { seen == @seen }
  claim @seen == old @seen

  // The only way to become someone is by a token that's theirs.
  claim if result is some(:signed_in(caller)) {
    old @caller is none and @caller == caller and Callers.identify returned :valid(caller)
  } else {
    @caller == old @caller
  }

  claim if old @is_over { result is none }
  claim @is_over == (old @is_over or result is some(:end(_) | :finish))

  if @is_over { return none }
  action = try @read_action(callers)
  @is_over = action is :end(_) | :finish
  action
}

fn Session.read_action(edit self, callers: Callers) -> Action? {
  // A last line with no line break may have been cut short, so the reader is never told to yield
  // it.
  has_line = @lines.next_from_buffer(edit @input, ended: false) catch _ {
    return :end(:bad_request)
  }

  if not has_line {
    return if @has_input_ended { :finish } else { none }
  }

  request = protocol.parse(@lines.line()) else return :end(:bad_request)
  @action_for(callers, request)
}

fn Session.action_for(edit self, callers: Callers, request: Request) -> Action {
  // A station's request is passed on as it was made, in that station's name.
  claim if @caller is some(:station(station)) and request is :station(asked) {
    match asked {
      :declare(name, change) => result == :call(:execute(:declare(station, name, change)))
      :list => result == :call(:look_up(:carriers(station)))
    }
  }

  // No block is called too narrow if it could hold a carrier.
  claim if result is :end(:block_too_narrow) {
    request is :engineer(:add_block(_, block))
      and old @draft is some(draft)
      and every carrier: Carrier {
        not (draft.plan.has_spacing_of(carrier)
          and block.has_half(carrier.uplink, carrier.bandwidth)
          and block.has_half(carrier.downlink, carrier.bandwidth))
      }
  }

  // An engineer's COMMIT passes on the whole draft.
  claim if @caller is some(:engineer(engineer))
      and request is :engineer(:commit_plan)
      and old @draft is some(draft) {
    result == :call(:execute(:reissue(engineer, draft.plan))) and @draft is none
  }

  // So does PROPOSE.
  claim if @caller is some(:engineer(engineer))
      and request is :engineer(:propose)
      and old @draft is some(draft) {
    result == :call(:execute(:propose(engineer, draft.plan))) and @draft is none
  }

  // An engineer's WITHDRAW is passed on at once, and leaves any draft as it was.
  claim if @caller is some(:engineer(engineer)) and request is :engineer(:withdraw(station)) {
    result == :call(:execute(:withdraw(engineer, station))) and identical(@draft, old @draft)
  }

  // So are RESTORE, CANCEL and ENACT.
  claim if @caller is some(:engineer(engineer)) and request is :engineer(:restore(station)) {
    result == :call(:execute(:restore(engineer, station))) and identical(@draft, old @draft)
  }

  claim if @caller is some(:engineer(engineer)) and request is :engineer(:cancel) {
    result == :call(:execute(:cancel(engineer))) and identical(@draft, old @draft)
  }

  claim if @caller is some(:engineer(engineer)) and request is :engineer(:enact(limit)) {
    result == :call(:execute(:enact(engineer, limit, @seen))) and identical(@draft, old @draft)
  }

  // Trying a plan only asks a question, which is about the draft if one is open.
  claim if @caller is some(:engineer(_)) and request is :engineer(:impact(area)) {
    result == :call(:look_up(:impact(area, (old @draft)?.plan))) and identical(@draft, old @draft)
  }

  match request {
    :hello(token) => @sign_in(callers, token)
    :station(asked) => {
      some(:station(station)) = @caller else return :end(:not_allowed)
      match asked {
        :declare(name, change) => :call(:execute(:declare(station, name, change)))
        :list => :call(:look_up(:carriers(station)))
      }
    }
    :engineer(asked) => {
      some(:engineer(engineer)) = @caller else return :end(:not_allowed)
      engineer_action(engineer, edit @draft, @seen, asked)
    }
  }
}

fn Session.sign_in(edit self, callers: Callers, token: Str) -> Action {
  if @caller is not none { return :end(:out_of_order) }
  match callers.identify(@socket, token) {
    :valid(caller) => {
      @caller = caller
      :signed_in(caller)
    }
    :invalid => :end(:bad_token)
    :try_later => :end(:unavailable)
  }
}

fn engineer_action(
  engineer: Str,
  edit open_draft: Draft?,
  seen: ProposalId?,
  request: EngineerRequest,
) -> Action {
  match request {
    :begin_plan(spacing) => {
      if open_draft is not none { return :end(:out_of_order) }
      open_draft = Draft { plan: Plan { spacing } }
      :reply(protocol.ok)
    }
    :add_block(area, block) => {
      edit draft = open_draft else return :end(:out_of_order)
      if block.high - block.low <= draft.plan.spacing { return :end(:block_too_narrow) }
      if draft.block_count >= max_blocks { return :end(:too_many_blocks) }
      draft.plan.blocks.get_or_insert(area, []).push(block)
      draft.block_count += 1
      :reply(protocol.ok)
    }
    :commit_plan => {
      draft = open_draft.take() else return :end(:out_of_order)
      :call(:execute(:reissue(engineer, draft.plan)))
    }
    :show_plan => :call(:look_up(:plan))
    :withdraw(station) => :call(:execute(:withdraw(engineer, station)))
    :restore(station) => :call(:execute(:restore(engineer, station)))
    :impact(area) => :call(:look_up(:impact(area, open_draft?.plan)))
    :propose => {
      draft = open_draft.take() else return :end(:out_of_order)
      :call(:execute(:propose(engineer, draft.plan)))
    }
    :show_proposal => :call(:look_up(:proposal))
    :cancel => :call(:execute(:cancel(engineer)))
    :enact(limit) => :call(:execute(:enact(engineer, limit, seen)))
  }
}

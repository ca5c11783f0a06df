// One client's side of the conversation: it turns the bytes that arrive into actions for the hub.
// Nothing here waits or touches a socket.
import streams
import ./engine
import ./plan { Plan }
import ./protocol { Ending, Request }

const max_blocks = 10_000

// `finish` ends the session of a client that has nothing more to send.
pub type Action = reply(Text) | call(engine.Call) | end(Ending) | finish

// A plan that's still being sent. It has no effect until it's committed.
data Draft { plan: Plan, block_count: Size = 0 }

pub type Session {
  input: List<u8> = [],
  lines: streams.LineReader = streams.LineReader.new_fail_fast(protocol.max_line_size),
  has_input_ended: Bool = false,
  is_over: Bool = false,
  draft: Draft? = none,
}

pub fn Session.new() -> Session { Session {} }

pub fn Session.receive(edit self, bytes: [u8]) { @input.extend(bytes) }

pub fn Session.end_input(edit self) { @has_input_ended = true }

// Returns none if there's nothing to do until more input arrives. Nothing follows a mistake, so a
// COMMIT that was sent after a bad BLOCK can't put part of a plan in force.
pub fn Session.next_action(edit self) -> Action? {
  if @is_over { return none }
  action = try @read_action()
  @is_over = action is :end(_) | :finish
  action
}

fn Session.read_action(edit self) -> Action? {
  // A last line with no line break may have been cut short, so the reader is never told to yield
  // it.
  has_line = @lines.next_from_buffer(edit @input, ended: false) catch _ {
    return :end(:bad_request)
  }

  if not has_line {
    return if @has_input_ended { :finish } else { none }
  }

  request = protocol.parse(@lines.line()) else return :end(:bad_request)
  @act_on(request)
}

fn Session.act_on(edit self, request: Request) -> Action {
  match request {
    :begin_plan(spacing) => {
      if @draft is not none { return :end(:out_of_order) }
      @draft = Draft { plan: Plan { spacing } }
      :reply(protocol.ok)
    }
    :add_block(area, block) => {
      edit draft = @draft else return :end(:out_of_order)
      if draft.block_count >= max_blocks { return :end(:too_many_blocks) }
      draft.plan.blocks.get_or_insert(area, []).push(block)
      draft.block_count += 1
      :reply(protocol.ok)
    }
    :commit_plan => {
      draft = @draft.take() else return :end(:out_of_order)
      :call(:execute(:reissue(draft.plan)))
    }
    :show_plan => :call(:look_up(:plan))
  }
}

// Takes generated steps on both the server and server_model.tests, and compares them.
import server/scenarios { checkpoint, close }
import ../token_file { hello }
import ./helpers { expect_last_reply, propose, receive, restart, send, sign_in, with_server }
import ../server_model {
  Desk, Licence, Limit, Model, PlanRequest, Request, Tuning, Who, impact_requests,
}

with scenarios

type Step =
  | ask(Who, Request)
  | reissue(Licence)
  | withdraw(Who)
  | restore(Who)
  | try_draft(Licence)
  | propose(Licence)
  | show_proposed
  | cancel
  | enact(limit: Limit)
  | sign_in(Who)
  | leave(Who)
  | restart(is_clean: Bool)

type Steps = List<Step> where it.size <= 24

// The model, and the connection of each station that's online.
data World { model: Model = Model {}, online: Map<Who, Text> = Map(), sign_ins: Int = 0 }

// Sends a line, and returns the lines that have arrived.
fn ask(connection: Str, line: Str) -> List<Text> {
  send(connection, "{line}\n").lines().map(each => Text(each))
}

fn World.sign_in(edit self, who: Who) {
  @sign_ins += 1
  connection = "{who.user} {@sign_ins}"
  heard = ask(connection, hello(who.user).trim())
  expect heard[..1] + heard[1..].sorted() == ["OK"] + @model.notices_for(who)
  if @online.put(who, connection) is some(replaced) {
    expect_last_reply(replaced, "", "BYE replaced\n")
  }
}

// Each station that's online has been sent just its own of these.
fn World.expect_told(self, notices: [(Who, Text)]) {
  for who, connection in @online {
    expect receive(connection).lines().sorted().join("\n")
      == notices.filter(each => each.0 == who).map(each => each.1).sorted().join("\n")
  }
}

// Sends the requests together, and expects what the model says of them one at a time.
fn World.send_all(edit self, desk: Desk, requests: [PlanRequest]) {
  var replies = List<Text>(), notices = List<(Who, Text)>()
  for request in requests {
    before = copy @model
    (reply, revoked) = @model.answer(desk, request)
    replies.append(reply)
    notices.append(revoked + @model.warnings_since(before))
  }

  expect ask(desk.name, requests.flat_map(request => request.lines()).join("\n")) == replies
  @expect_told(notices)
}

fn World.reconnect(edit self, desk: Desk) {
  close(desk.name)
  expect sign_in(desk.name, desk.user) == ""
  @model.seen_by.swap_remove(desk)
}

fn World.take_step(edit self, step: Step) {
  before = copy @model
  match step {
    :ask(who, request) => {
      if not @online.has(who) { @sign_in(who) }
      reply = @model.ask(who, request)
      expect ask(@online[who], request.line())
        == [reply] + @model.warnings_since(before).map(each => each.1)
    }
    :reissue(licence) => @send_all(:ann, [:commit(licence)])
    :withdraw(who) => {
      notices = @model.withdraw(who)
      expect ask("ann", "WITHDRAW {who.area}/{who.station}") == ["OK {notices.size}"]
      @expect_told(notices)
    }
    :restore(who) => {
      notices = @model.restore(who)
      since = checkpoint()
      expect ask("ann", "RESTORE {who.area}/{who.station}") == ["OK {notices.size}"]
      @expect_told(notices + @model.warnings_since(before))

      left = since.log_lines().filter(line => line.contains("left revoked")).sorted()
      choices = @model.left_lines(who)
      expect left.size == choices.size
      for at, line in left { expect choices[at].has(line) }
    }
    :try_draft(licence) => {
      _ = ask("drafter", hello("bob") + licence.lines().join("\n"))
      expect ask("drafter", impact_requests) == @model.impact_of(licence)
      close("drafter")
    }
    :propose(licence) => @send_all(:ann, [:propose(licence)])
    :show_proposed => @send_all(:ann, [:show_proposed])
    :cancel => @send_all(:ann, [:cancel])
    :enact(limit) => @send_all(:ann, [:enact(limit)])
    :sign_in(who) => @sign_in(who)
    :leave(who) => if @online.swap_remove(who) is some(connection) { close(connection) }
    :restart(is_clean) => {
      restart(is_clean)
      @online.clear()
      for desk in Desk.all { @reconnect(desk) }
      @send_all(:ann, [:show])
    }
  }
}

// Each station starts with a carrier, so that even a short run has something to revoke.
fn new_world() -> World {
  var world = World {}
  expect sign_in("ann_too", "ann") == ""
  world.take_step(:reissue(world.model.licence))
  for slot, who in Who.all {
    world.take_step(:ask(who, :announce(:a, Tuning { slot, shape: :touching })))
  }

  world
}

test "every station hears what a plain model says, through engineers' changes and restarts" (
  proposal: Licence?,
  steps: Steps,
) {
  with_server(() => {
    var world = new_world()
    if proposal is some(licence) { world.take_step(:propose(licence)) }

    // Each run ends by restoring what it can, since a drawn restore seldom finds anything revoked.
    for step in steps + Who.all.flat_map(who => [Step.sign_in(who), Step.restore(who)].list()) {
      world.take_step(step)
      expect ask("ann", impact_requests) == world.model.impact_of(world.model.proposal)
      for who, connection in world.online {
        expect ask(connection, "LIST") == world.model.listing_for(who)
      }
    }
  })
}

type Batch = List<PlanRequest> where 1 <= it.size <= 4

// What happens just before a batch is sent.
type Upset = new_session | restart(is_clean: Bool)

type Turns = List<(Desk, Batch, Upset?)> where it.size <= 8

test "engineers who share a proposal are answered as the model says, whatever they send together" (
  proposal: Licence,
  turns: Turns,
) {
  with_server(() => {
    var world = new_world()
    world.send_all(:bob, [:propose(proposal)])
    for (desk, batch, upset) in turns {
      match upset {
        none => {}
        some(:new_session) => world.reconnect(desk)
        some(:restart(is_clean)) => world.take_step(:restart(is_clean))
      }

      world.send_all(desk, batch)
    }

    // Each run ends with every session trying to enact what stands.
    for desk in Desk.all { world.send_all(desk, [:enact(4), :show]) }
  })
}

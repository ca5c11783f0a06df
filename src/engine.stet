// The commands and queries that reach the saved register. Commands are logged and run again after a
// restart, so each one holds all that its outcome depends on.
import bytes { Bytes }
import error
import server/state_machine
import ./area { CarrierId, Refusal, Revocations }
import ./carrier { Carrier }
import ./plan { Plan }
import ./register { Register }
import ./units { Name, Station }

// What a station does to one of its carriers.
pub type Change = announce(Carrier) | retune(Carrier) | drop

pub type Command =
  | declare(station: Station, name: Name, change: Change)
  | reissue(engineer: Text, plan: Plan)

pub Command is Bytes

pub type Query = plan | carriers(Station) | revocations(Station)
pub type Answer = declared | reissued(revoked: Map<Name, Revocations>)
pub type QueryResult = plan(Plan) | carriers(Map<CarrierId, Carrier>) | revocations(Revocations)

pub type Call = state_machine.Call<Command, Query>
pub type Reply = state_machine.Reply<Answer, Refusal, QueryResult>

pub shared port Engine =
  state_machine.Machine<Register, Command, Query, Answer, Refusal, QueryResult>

fn execute(edit state: Register, command: Command) -> Answer fails Refusal {
  match command {
    :declare(station, name, change) => {
      id = CarrierId { station: station.name, name }
      match change {
        :announce(carrier) => state.announce(station.area, id, carrier)
        :retune(carrier) => state.retune(station.area, id, carrier)
        :drop => state.drop(station.area, id)
      }

      :declared
    }
    :reissue(_, plan) => :reissued(state.reissue(plan))
  }
}

fn look_up(state: Register, query: Query) -> QueryResult {
  match query {
    :plan => :plan(state.plan)
    :carriers(station) => :carriers(state.carriers_of(station))
    :revocations(station) => :revocations(state.revocations_of(station))
  }
}

// When memory is short, only announcements are refused. A new plan has to go through even then.
fn may_grow(command: Command) -> Bool { command is :declare(_, _, :announce(_)) }

// Loads the register from `folder`, and keeps it there for as long as `serve` runs.
pub fn run(folder: Path, serve: concurrent fn() fails error.Error) {
  config = state_machine.Config<Command> { may_grow }
  state_machine.run(Engine, folder, Register.new, config, execute, look_up, serve)
}

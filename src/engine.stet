// The commands and queries that reach the saved state. Commands are logged and run again after a
// restart, so each one holds all that its outcome depends on.
import bytes { Bytes }
import error
import server/state_machine
import ./plan { Plan }

pub type Command = reissue(plan: Plan)
pub Command is Bytes

pub type Query = plan
pub type Answer = reissued
pub type QueryResult = plan(Plan)
pub data Refusal {}

pub type Call = state_machine.Call<Command, Query>
pub type Reply = state_machine.Reply<Answer, Refusal, QueryResult>

pub shared port Engine = state_machine.Machine<Plan, Command, Query, Answer, Refusal, QueryResult>

fn new_state() -> Plan { Plan {} }

fn execute(edit current: Plan, command: Command) -> Answer fails Refusal {
  match command {
    :reissue(plan) => {
      current = plan
      :reissued
    }
  }
}

fn look_up(current: Plan, query: Query) -> QueryResult {
  match query {
    :plan => :plan(current)
  }
}

// Loads the state from `folder`, and keeps it there for as long as `serve` runs.
pub fn run(folder: Path, serve: concurrent fn() fails error.Error) {
  state_machine.run(Engine, folder, new_state, execute: execute, look_up: look_up, serve: serve)
}

// carriers --listen HOST:PORT --tokens FILE [--data DIR]
//
// A server where base stations declare their carriers against a licence plan. README.md describes
// the protocol.
import cli
import net
import serving
import system
import tasks
import server/config
import server/state_machine
import ./callers { Callers }
import ./engine { Engine }
import ./hub

data Options is cli.Cli {
  listen: net.Address,  // where stations and engineers connect
  tokens: cli.File,     // the file that says who may sign in
  data: cli.File?,      // the folder that holds the plan and the declarations (data by default)
}

fn listen_and_serve(address: net.Address, allowed: Callers) {
  _serving = serving.begin()
  listener = net.listen(address.host, address.port)
  port = net.LocalPort.of_conn(listener) else panic("a TCP listener has a port")
  Console.line("listening on {address.line_with_port(port)}")
  config.enable_log_timestamps()
  tasks.cancel_when(() => hub.serve(listener, allowed), () => { _ = Signal.wait_for_term() })
}

// The exit code is 2 for a bad setting, 3 if the data is in use, 4 if it's damaged, and 1 for any
// other failure.
fn main() {
  system.private_file_modes()  // so that this machine's other users can't read what it saves
  options = cli.read<Options>("carriers")
  allowed = callers.load(options.tokens.path())
  folder: Path = options.data?.path() else "data"
  with Engine = state_machine.new() {
    engine.run(folder, () => listen_and_serve(options.listen, allowed))
  }
}

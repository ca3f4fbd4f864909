// navdb --listen HOST:PORT
//
// A stand-in for an old network-model database. README.md lists the commands.
import cli
import net
import semaphore
import tasks
import server/listener
import ./room { Residue }
import ./state { Committed, Writers }
import ./sweep { Sweeping }
import ./talk
import ./wire

data Options is cli.Cli {
  listen: net.Address,  // where clients connect
}

// The exit code is 2 for a bad option, and 1 for any other failure.
fn main() {
  Options { listen: address } = cli.read<Options>("navdb")
  with Committed = state.new(),
      Writers = semaphore.Semaphore.new(1),
      Residue = room.Allowance.new(),
      Sweeping = sweep.Sweeper.new() {
    has_listened = listener.serve(
      address.host,
      address.port,
      wire.options,
      port => Console.line("listening on {address.line_with_port(port)}"),
      connection => talk.handle_connection(edit connection),
      wire.send_goodbye,
    )
    if not has_listened { tasks.quit(1) }
  }
}

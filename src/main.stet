// patch-or-reload --port PORT
//
// A broker that follows each changed file up through its importers, and tells each open preview to
// rerun a few modules or to reload. README.md describes the protocol.

import cli
import net
import tasks
import server/listener
import ./history { Batches }
import ./memory
import ./talk

data Options is cli.Cli {
  port: net.Port,  // where previews and file watchers connect
}

fn main() {
  Options { port } = cli.read<Options>("patch-or-reload")
  with Batches = history.new(memory.max_history_size()) {
    has_listened = listener.serve(
      "127.0.0.1",  // There's no sign-in, so only this machine may connect.
      port,
      talk.options,
      number => Console.line("listening on 127.0.0.1:{number}"),
      connection => talk.handle_connection(edit connection),
      talk.send_goodbye,
    )
    if not has_listened { tasks.quit(1) }
  }
}

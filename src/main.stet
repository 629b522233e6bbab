// telegraph --listen HOST:PORT [--allowance PENCE]
//
// Plays a museum's telegraph clerk. Each connection is one visitor.

import cli
import net
import tasks
import server/listener
import ./talk

data Options is cli.Cli {
  listen: net.Address,   // where the visitors' terminals connect
  allowance: Size = 24,  // the pence that each visitor may spend
}

// Each visitor gets the allowance that the owner set.
claim before talk.handle_connection(_, allowance) {
  any cli.read<Options>(_, _, _, _, _) returned options { allowance == options.allowance }
}

// The exit code is 2 for a bad option, and 1 for any other failure.
fn main() {
  Options { listen: address, allowance } = cli.read<Options>("telegraph")
  has_listened = listener.serve(
    address.host,
    address.port,
    talk.options,
    port => Console.line("listening on {address.line_with_port(port)}"),
    connection => talk.handle_connection(edit connection, allowance),
    talk.send_goodbye,
  )
  if not has_listened { tasks.quit(1) }
}

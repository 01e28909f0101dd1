// tailhub --listen HOST:PORT
//
// Shares services' live logs with watchers. README.md describes the protocol.
import cli
import net
import tasks
import server/config
import server/listener
import ./hub { Hub }
import ./talk

data Options is cli.Cli {
  listen: net.Address,  // where services and watchers connect
}

// The exit code is 2 for a bad option or setting, and 1 for any other failure.
fn main() {
  Options { listen: address } = cli.read<Options>("tailhub")
  access = talk.Access {
    services: config.tokens_from_env("SERVICE_TOKENS"),
    watchers: config.tokens_from_env("WATCHER_TOKENS"),
  }

  with Hub = hub.new(hub.backlog_capacity) {
    has_listened = listener.serve(
      address.host,
      address.port,
      talk.options,
      port => Console.line("listening on {address.line_with_port(port)}"),
      connection => talk.handle_connection(edit connection, access),
      talk.send_goodbye,
    )
    if not has_listened { tasks.quit(1) }
  }
}

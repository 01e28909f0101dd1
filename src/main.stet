// tailhub --listen HOST:PORT
//
// Shares services' live logs with watchers. README.md describes the protocol.
import cli
import net
import tasks
import server/config
import server/listener
import ./backlog { Capacity }
import ./hub { Hub }
import ./name as names
import ./room { Room }
import ./roster { Roster }
import ./shutdown { Shutdown }
import ./talk
import ./turns { Rivals }

data Options is cli.Cli {
  listen: net.Address,  // where services and watchers connect
}

// The exit code is 2 for a bad option or setting, and 1 for any other failure.
fn main() { run(hub.backlog_capacity, room.places_that_fit()) }

fn run(capacity: Capacity, large_entries: Size) {
  Options { listen: address } = cli.read<Options>("tailhub")
  access = talk.Access {
    services: read_service_tokens(),
    watchers: config.tokens_from_env("WATCHER_TOKENS"),
  }

  with Hub = hub.new(seats_that_fit(capacity), capacity),
      Roster = roster.new(),
      Room = room.new(large_entries),
      Rivals = turns.new(),
      Shutdown = shutdown.new() {
    has_listened = listener.serve(
      address.host,
      address.port,
      talk.options,
      port => Console.line("listening on {address.line_with_port(port)}"),
      connection => talk.handle_connection(edit connection, access),
      talk.send_goodbye,
      background: shutdown.oversee,
    )
    if not has_listened { tasks.quit(1) }
  }
}

fn read_service_tokens() -> talk.ServiceTokens {
  tokens = config.tokens_from_env("SERVICE_TOKENS") catch problem {
    // The library refuses some names itself, such as an empty one, but states a looser rule.
    Log.line("SERVICE_TOKENS: {names.rule()}")
    fail problem
  }

  // The name isn't quoted, since in a pair that's in the wrong order, it's the secret.
  talk.ServiceTokens.of(tokens) else fail config.invalid("SERVICE_TOKENS", names.rule())
}

// Every backlog could fill at once, and with its queues' spare room, take twice its capacity. This
// has to be asked while there are none, or what they hold would count twice.
fn seats_that_fit(capacity: Capacity) -> hub.SeatCount {
  for seats in reverse 1..=hub.max_watchers {
    if config.has_memory_for_growth(seats * 2 * capacity) { return seats }
  }

  0
}

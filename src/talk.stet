// The start and the end of a connection. Its first line says whether it's a service or a watcher.
import net
import tasks
import server/auth_throttle
import server/config
import server/listener
import ./hub { Hub }
import ./name as names
import ./roster { Roster }
import ./scope { Scope }
import ./service
import ./shutdown
import ./watcher

const max_greeting_size = 1024

pub const options: listener.Options = listener.Options {
  shutdown_delay: shutdown.accepting_time,
  shutdown_timeout: shutdown.time_limit,
  files_per_connection: 0,
  memory_per_connection: 128 << 10,  // A busy service was measured at about 90 KB.
  limits: tasks.Limits { cpu: :per_slice(10s), memory: 32 << 20 },
}

// A service's token belongs to a logger name, and lets it sign in at or below that name.
pub type ServiceTokens = config.Tokens where it.names().all(name => names.parse(name) is not none)

pub data Access { services: ServiceTokens, watchers: config.Tokens }

type Client = service(Scope) | watcher

table Refusal   | message: Str {
  bad_greeting  | "begin with: service NAME[@INSTANCE] TOKEN, or: watcher TOKEN"
  bad_token     | "bad token"
  not_your_name | "that token isn't for that name"
  try_later     | "try later"
}

pub fn handle_connection(edit connection: listener.Connection, access: Access) {
  // Only a client who has signed in reaches the shared state, and only a watcher is sent entries.
  claim never uses Hub except [service.serve, watcher.serve]
  claim never uses Hub.take_news except [watcher.serve]
  claim never uses Hub.take_counts except [watcher.serve]
  claim never uses Roster.add except [service.serve]
  claim never uses Roster.tally except [watcher.serve]
  claim before watcher.serve(_) { sign_in returned :watcher }
  claim before service.serve(_, served) {
    last sign_in returned client and client == :service(served)
  }

  greeting = read_greeting(edit connection)
  client = sign_in(connection.socket, greeting, access) catch refusal {
    message = match refusal {
      Refusal(why) => why.message
      scope.Mistake(why) => why.message
    }

    return connection.send("error {message}\n")
  }

  // A watcher may only listen, and a service may have nothing to say. TCP keepalive drops a dead
  // one.
  connection.idle_timeout = forever
  connection.read_timeout = options.idle_timeout

  // From here on, it's the phases of a shutdown that end the connection, and not the listener.
  tasks.uncanceled(forever, () => match client {
    :service(signed_in) => service.serve(edit connection, signed_in)
    :watcher => watcher.serve(edit connection)
  })
}

fn read_greeting(edit connection: listener.Connection) -> Text {
  _reader = shutdown.start_reading()  // It may be a service, with entries behind its greeting.
  socket = connection.socket
  connection.mark_idle()
  shutdown.interrupt(socket, () => connection.read_line(max_greeting_size)).utf8_lossy()
}

fn sign_in(socket: net.Conn, greeting: Str, access: Access) -> Client {
  // Each kind of client needs a token of its own kind, and a service's has to cover its name.
  claim if succeeds {
    any auth_throttle.verify_token_text(_, _, tokens) returned outcome {
      outcome is :valid(holder) and match result {
        :watcher => identical(tokens, access.watchers)
        :service(signed_in) => identical(tokens, access.services)
          and (holder == "*" or names.descends_from(signed_in.name, holder))
      }
    }
  }

  // A service is known by just what its greeting gave.
  claim if succeeds and result is :service(signed_in) {
    signed_in.word() == greeting.words().list()[1]
  }

  match greeting.words().list() {
    ["watcher", token] => {
      _ = token_owner(socket, token, access.watchers)
      :watcher
    }
    ["service", word, token] => {
      claimed = scope.parse(word)
      owner = token_owner(socket, token, access.services)
      top = names.parse(owner) else fail Refusal.not_your_name
      if not names.is_within(claimed.name, top) { fail Refusal.not_your_name }
      :service(claimed)
    }
    else => fail Refusal.bad_greeting
  }
}

fn token_owner(socket: net.Conn, token: Str, tokens: config.Tokens) -> Text {
  match auth_throttle.verify_token_text(socket, token, tokens) {
    :valid(owner) => owner
    :invalid => fail Refusal.bad_token
    :try_later => fail Refusal.try_later
  }
}

// The listener calls this whenever a connection ends, unless handle_connection returned normally.
pub fn send_goodbye(socket: net.Conn, reason: listener.EndReason) {
  match reason {
    :full => _ = Net.write(socket, "error the hub is full\n")
    :too_long => _ = Net.write(socket, "error line too long\n")
    :draining => _ = Net.write(socket, "bye\n")
    :idle | :stopped(_) | :closed | :aborted => {}
  }
}

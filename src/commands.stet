// A watcher's commands, and their replies.
import tasks
import server/listener
import ./backlog { Tally }
import ./demand { WatcherId }
import ./ending { Cause }
import ./feed
import ./hub { Hub }
import ./levels { Threshold }
import ./name as names
import ./replies { Replies }
import ./roster { Roster }
import ./scope { Scope }

const max_line_size = 1024

type Command =
  | choose(target: Scope, threshold: Threshold?)
  | list_choices
  | list_services(logger: Text)
  | show_stats
  | pause
  | resume

table Mistake     | message: Str {
  unknown_command | "the commands are: watch LOGGER[@INSTANCE] LEVEL, unwatch LOGGER[@INSTANCE], levels, stats, services [LOGGER], pause, resume"
  bad_level       | "the levels are: trace debug info warn error fatal off"
}

// Carries out each command as it arrives. It returns if the watcher leaves too many replies unread.
pub fn read_commands(edit connection: listener.Connection, id: WatcherId) -> Cause {
  loop {
    connection.mark_idle()
    line = connection.read_line(max_line_size)

    // To wait any longer could leave an `unwatch` unread, so the hub hangs up.
    if not hub.news_for(id).wait_until(1s, () => not Replies.is_full()) {
      if tasks.is_canceled() { fail listener.EndReason.aborted }  // It hasn't had its second.
      Replies.add("error too many unread replies\n")
      return :mistake
    }

    command = parse_command(line.utf8_lossy()) catch mistake {
      message = match mistake {
        Mistake(why) => why.message
        scope.Mistake(why) => why.message
      }

      Replies.add("error {message}\n")
      continue
    }

    carry_out(id, command)
  }
}

fn parse_command(line: Str) -> Command {
  match line.words().list() {
    ["watch", word, level] => {
      :choose(scope.parse(word), levels.parse_threshold(level) else fail Mistake.bad_level)
    }
    ["unwatch", word] => :choose(scope.parse(word), none)
    ["levels"] => :list_choices
    ["stats"] => :show_stats
    ["services"] => :list_services("")
    ["services", name] => :list_services(names.parse(name) else fail scope.Mistake.bad_name)
    ["pause"] => :pause
    ["resume"] => :resume
    else => fail Mistake.unknown_command
  }
}

fn carry_out(id: WatcherId, command: Command) {
  match command {
    :choose(target, threshold) => if Hub.choose(id, target, threshold) {
      Replies.add("ok\n")
    } else {
      Replies.add("error at most {hub.max_choices} loggers can have a level\n")
    }
    :list_choices => Replies.add(Hub.wish_of(id).to_line())
    :list_services(logger) => Replies.add_list(roster.to_line(Roster.tally(logger)))
    :show_stats => {
      // The losses go first, so that the counts agree with all that the watcher has read.
      counts = Hub.take_counts(id)
      Replies.add(feed.drops_line(counts.drops) + stats_line(counts.tally))
    }
    :pause | :resume => {
      // Nothing waits between these two, so no batch lands on the wrong side of the reply.
      Hub.set_paused(id, command is :pause)
      Replies.add("ok\n")
    }
  }
}

fn stats_line(tally: Tally) -> Text {
  Tally { matched, delivered, waiting, dropped } = tally
  "stats matched={matched} delivered={delivered} waiting={waiting} dropped={dropped}\n"
}

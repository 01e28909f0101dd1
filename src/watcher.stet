// A watcher's connection.
import server/config
import server/listener
import ./backlog { PerLevel, Tally }
import ./demand { WatcherId }
import ./hub { Hub, News }
import ./levels { Level, Threshold }
import ./name as names

const max_line_size = 1024

// An entry can't be dropped once it's in a batch, so batches are small.
const batch_size = 32 << 10

// However the connection ends, even in a panic, the services stop sending for this watcher.
unique type Seat { id: WatcherId } cleanup Hub.leave(id)

type Command = choose(name: Text, threshold: Threshold?) | list_choices | show_stats

table Mistake     | message: Str {
  unknown_command | "the commands are: watch LOGGER LEVEL, unwatch LOGGER, levels, stats"
  bad_name        | "bad logger name"
  bad_level       | "the levels are: trace debug info warn error fatal off"
}

pub fn serve(edit connection: listener.Connection) fails listener.EndReason {
  // Every backlog could fill at once, and with its queues' spare room, take twice its capacity.
  if not config.has_memory_for_growth((Hub.watcher_count() + 1) * 2 * hub.backlog_capacity) {
    fail :full
  }

  seat = Seat { id: Hub.join() else fail :full }
  connection.send("ok\n")
  follow(edit connection, seat) catch :draining {
    // The hub is shutting down, so what's still waiting goes out now, ahead of the goodbye.
    connection.send(news_text(Hub.take_news(seat.id, hub.backlog_capacity)))
    connection.mark_idle()
    fail :draining
  }
}

fn follow(edit connection: listener.Connection, seat: Seat) fails listener.EndReason {
  loop {
    connection.send(news_text(Hub.take_news(seat.id, batch_size)))
    connection.mark_idle()
    line = connection.read_line_or(
      max_line_size,
      hub.news_for(seat.id),
      () => Hub.has_news(seat.id),
    ) else continue
    connection.send(answer(seat, line.utf8_lossy()))
  }
}

fn news_text(news: News) -> Text {
  var text = drops_line(news.drops)
  for message in news.messages { text.add(message.value) }
  text
}

// A line such as `dropped 12 debug=10 info=2`, or nothing if there were no drops.
fn drops_line(drops: PerLevel) -> Text {
  claim result.is_empty() == (every count in drops { count == 0 })
  claim result.is_empty() or result.starts_with("dropped {drops.sum()} ")

  if drops.sum() == 0 { return "" }
  var line = "dropped {drops.sum()}"
  for level in Level.all {
    if drops[Int(level)] > 0 { line.add(" {level.name}={drops[Int(level)]}") }
  }

  line + "\n"
}

fn stats_line(tally: Tally) -> Text {
  Tally { matched, delivered, waiting, dropped } = tally
  "stats matched={matched} delivered={delivered} waiting={waiting} dropped={dropped}\n"
}

fn answer(seat: Seat, line: Str) -> Text {
  command = parse_command(line) catch mistake { return "error {mistake.message}\n" }
  match command {
    :choose(name, threshold) => {
      if Hub.choose(seat.id, name, threshold) { return "ok\n" }
      "error at most {hub.max_choices} loggers can have a level\n"
    }
    :list_choices => levels.to_line(Hub.choices(seat.id))
    :show_stats => {
      // The news goes first, so that the counts agree with all that the watcher has read.
      news = Hub.take_news(seat.id, batch_size)
      news_text(news) + stats_line(news.tally)
    }
  }
}

fn parse_command(line: Str) -> Command {
  match line.words().list() {
    ["watch", name, level] => {
      :choose(parse_name(name), levels.parse_threshold(level) else fail Mistake.bad_level)
    }
    ["unwatch", name] => :choose(parse_name(name), none)
    ["levels"] => :list_choices
    ["stats"] => :show_stats
    else => fail Mistake.unknown_command
  }
}

fn parse_name(word: Str) -> Str { names.parse(word) else fail Mistake.bad_name }

// Runs the hub beside a plain model of SPEC.md, which calls none of the hub's rules.

const loggers: List<Text> = ["", "a", "a.b", "a.b.c", "a.bc", "ab", "ab.c"]
const instances: List<Text> = ["", "w", "w.1"]  // The first stands for none.
const model_capacity = 700
const off = 6

type Seat = Int where 0 <= it < 3
type Logger = Int where 0 <= it < 7
type Replica = Int where 0 <= it < 3
type Rank = Int where 0 <= it < 6

type Step =
  | watch(Seat, Logger, Replica, Rank)
  | silence(Seat, Logger, Replica)
  | unwatch(Seat, Logger, Replica)
  | set_paused(Seat, Bool)
  | withdraw(Seat)
  | reconnect(Seat)
  | log(Logger, Replica, Rank, size: u8)
  | log_too_large(Logger, Replica, Rank)
  | read(Seat, enough: u8)
  | stats(Seat)

// By logger and instance.
type Ranks = Map<(Text, Text), Int>

type ModelWatcher {
  id: WatcherId,
  ranks: Ranks = Map(),
  is_paused: Bool = false,
  waiting: List<(Int, Text)> = [],
  untold: PerLevel = [0; 6],
  matched: Int = 0,
  delivered: Int = 0,
  dropped: Int = 0,
}

fn is_under(logger: Str, top: Str) -> Bool { top == "" or "{logger}.".starts_with("{top}.") }

// The rank that's set at the longest name above the logger. At one name, the instance's wins.
fn rank_at(ranks: Ranks, logger: Str, instance: Str) -> Int {
  above = ranks.keys().filter(key => is_under(logger, key.0) and (key.1 == "" or key.1 == instance))
  ranks[above.max_by(key => (key.0.size, key.1.size)) else return off]
}

fn scope_at(at: Logger, replica: Replica) -> Scope {
  Scope { name: loggers[at], instance: Instance.of(instances[replica]) }
}

fn ModelWatcher.lose(edit self, rank: Int) {
  @untold[rank] += 1
  @dropped += 1
}

fn ModelWatcher.see(edit self, logger: Str, instance: Str, rank: Int, text: Text?) {
  if rank < rank_at(@ranks, logger, instance) { return }
  @matched += 1
  @waiting.push((rank, text else return @lose(rank)))
  while @waiting.sum(entry => entry.1.size + 128) > model_capacity {
    lost = @waiting.remove(@waiting.find_min_by(entry => entry.0) else panic("it isn't empty"))
    @lose(lost.0)
  }
}

fn ModelWatcher.expect_news(edit self, news: News, enough: Int) {
  var texts = List<Text>()
  while not @is_paused and texts.sum(text => text.size) < enough and not @waiting.is_empty() {
    texts.push(@waiting.remove(0).1)
    @delivered += 1
  }

  expect news.entries.map(entry => copy entry.message.value) == texts
  expect news.drops == replace(edit @untold, [0; 6])
}

fn ModelWatcher.expect_counts(edit self, counts: Counts) {
  expect counts.drops == replace(edit @untold, [0; 6])
  expect counts.tally
    == Tally { matched: @matched, delivered: @delivered, waiting: @waiting.size, dropped: @dropped }
}

// Reads the levels as a service would, and compares them with what each watcher wants.
fn expect_exact_levels(state: State, watchers: [ModelWatcher], instance: Str) {
  for service in loggers {
    var told: Ranks = Map()
    for name, threshold in state.levels_for(Scope {
      name: service,
      instance: Instance.of(instance),
    }) {
      expect is_under(name, service)
      told[(name, "")] = if threshold is :least(level) { Int(level) } else { off }
    }

    // No item but the service's own could be left out.
    for key, rank in told {
      expect key.0 == service or rank_at(told.filter((other, _) => other != key), key.0, "") != rank
    }

    for logger in loggers.filter(logger => is_under(logger, service)) {
      expect rank_at(told, logger, "")
        == watchers.map(each => rank_at(each.ranks, logger, instance)).min()
    }
  }
}

fn connect(edit state: State) -> ModelWatcher {
  ModelWatcher { id: state.join() else panic("there's room") }
}

fn take_step(edit state: State, edit watchers: List<ModelWatcher>, step: Step, number: Int) {
  match step {
    :watch(seat, at, replica, rank) => {
      expect state.choose(watchers[seat].id, scope_at(at, replica), :least(Level.all[rank]))
      watchers[seat].ranks[(loggers[at], instances[replica])] = rank
    }
    :silence(seat, at, replica) => {
      expect state.choose(watchers[seat].id, scope_at(at, replica), :off)
      watchers[seat].ranks[(loggers[at], instances[replica])] = off
    }
    :unwatch(seat, at, replica) => {
      expect state.choose(watchers[seat].id, scope_at(at, replica), none)
      watchers[seat].ranks.swap_remove((loggers[at], instances[replica]))
    }
    :set_paused(seat, is_paused) => {
      state.set_paused(watchers[seat].id, is_paused)
      watchers[seat].is_paused = is_paused
    }
    :withdraw(seat) => {
      state.withdraw(watchers[seat].id)
      watchers[seat].ranks = Map()
    }
    :reconnect(seat) => {
      state.leave(watchers[seat].id)
      watchers[seat] = connect(edit state)
    }
    :log(at, replica, rank, size) => {
      text = "{number}".pad_end(size)
      state.publish(loggers[at], Instance.of(instances[replica]), Level.all[rank], Frozen.of(text))
      for edit each in watchers { each.see(loggers[at], instances[replica], rank, text) }
    }
    :log_too_large(at, replica, rank) => {
      state.publish(loggers[at], Instance.of(instances[replica]), Level.all[rank], none)
      for edit each in watchers { each.see(loggers[at], instances[replica], rank, none) }
    }
    :read(seat, enough) => {
      news = state.take_news(watchers[seat].id, enough)
      watchers[seat].expect_news(news, enough)
      watchers[seat].expect_counts(state.take_counts(watchers[seat].id))
    }
    :stats(seat) => watchers[seat].expect_counts(state.take_counts(watchers[seat].id))
  }
}

test "the hub agrees with a plain model" (steps: List<Step>) {
  var state = new(3, model_capacity), watchers = List<ModelWatcher>()
  for _ in 0..3 { watchers.push(connect(edit state)) }

  // One watcher starts out wanting a lot, so that short runs fill a backlog too.
  take_step(edit state, edit watchers, :watch(0, 1, 0, 0), 0)
  for number, step in steps {
    take_step(edit state, edit watchers, step, number)
    for instance in instances { expect_exact_levels(state, watchers, instance) }
    for each in watchers {
      expect state.has_news(each.id)
        == (not each.is_paused and each.waiting.size + each.untold.sum() > 0)
    }
  }

  for seat in 0..3 {
    take_step(edit state, edit watchers, :set_paused(seat, false), 0)
  }

  for edit each in watchers {
    each.expect_news(state.take_news(each.id, 1000), 1000)
    each.expect_counts(state.take_counts(each.id))
  }
}

// Many entries at once, which cost nothing to a watcher who keeps up.
import server/scenarios { wait }
import ../main { with_server, with_small_backlogs }
import ./helpers {
  EntryCount, connect_shops, connect_watcher, dropped_in, expect_counts, receive, send_at_once,
  start_watcher,
}

type ServiceCount = Int where 1 <= it <= 20
type WatcherCount = Int where 1 <= it <= 3
type TextSize = Int where 0 <= it <= 1000
type ShortSize = Int where 0 <= it <= 40

fn expect_whole_burst(services: Size, count: Size, text_size: Size) {
  with_small_backlogs(() => {
    start_watcher("ann", ["watch * debug"])
    shops = connect_shops(services)
    entries = "log debug shop.db {"x".repeat(text_size)}\n".repeat(count)
    simulate(only: [], () => {
      send_at_once(shops, entries)
      wait(10s)
    })

    text = receive("ann")
    expect_counts("ann", delivered: services * count, dropped: 0)
    expect text == entries.repeat(services)
  })
}

test "a watcher who keeps up loses nothing in a long burst" with scenarios {
  expect_whole_burst(services: 5, count: 300, text_size: 20)
}

test "a watcher who keeps up loses nothing when many services each send an entry" with scenarios {
  expect_whole_burst(services: 50, count: 1, text_size: 1000)
}

test "a watcher who keeps up loses nothing in a burst of any shape, in any order of tasks" (
  services: ServiceCount,
  count: EntryCount,
  text_size: TextSize,
) with scenarios {
  expect_whole_burst(services, count, text_size)
}

test "a burst takes few writes, however many services share it" (
  services: ServiceCount,
  watchers: WatcherCount,
  text_size: ShortSize,
) with scenarios {
  with_server(() => {
    for i in 0..watchers { start_watcher("watcher-{i}", ["watch * debug"]) }
    shops = connect_shops(services)
    entries = "log debug shop {"x".repeat(text_size)}\n".repeat(1000 / services)
    send_at_once(shops, entries)
    earlier_writes = Net.write_some.calls.size
    wait(1s)
    expect watchers <= Net.write_some.calls.size - earlier_writes <= watchers * 20
    for i in 0..watchers { expect receive("watcher-{i}") == entries.repeat(services) }
  })
}

test "a watcher who stalls or goes in the middle of a burst holds up no service" with scenarios {
  with_small_backlogs(() => {
    start_watcher("ann", ["watch * fatal"])
    slow = connect_watcher(["watch * debug"])
    shops = connect_shops(10)
    last = "log fatal shop last\n"
    simulate(only: [], () => {
      send_at_once(shops, "log debug shop {"x".repeat(2000)}\n".repeat(5) + last)
      if each(false, true) { Net.shutdown(slow) }
      wait(10s)
    })

    expect receive("ann") == last.repeat(10)
  })
}

test "a watcher who was behind and has caught up loses nothing in the next burst" with scenarios {
  with_small_backlogs(() => {
    start_watcher("ann", ["watch * debug"])
    shops = connect_shops(50)
    entry = "log debug shop {"x".repeat(1000)}\n"
    send_at_once(shops, entry.repeat(3))
    wait(1s)
    expect dropped_in(receive("ann"), "debug") > 0

    send_at_once(shops, entry)
    wait(1s)
    expect receive("ann") == entry.repeat(50)
  })
}

// Entries of over 32 KiB, which wait in line for memory.
import net
import tasks
import server/scenarios { send_sigterm, wait }
import ../main { with_one_place }
import ./helpers {
  connect_shop, connect_shops, expect_counts, receive, send, start_service, start_watcher,
}

// An entry of just this many bytes, with its LF.
fn entry_of(level: Str, size: Size) -> Text { "log {level} shop ".pad_end(size - 1, 'x') + "\n" }

// Returns a service that has the only place for a large entry, and has yet to finish that entry.
fn hold_the_place() -> net.Conn {
  holder = connect_shop()
  holder.add("log+1 warn shop a\n{"x".repeat(40_000)}")
  wait(1s)
  holder
}

test "a large entry is dropped if the memory for it stays taken, and small ones aren't"
    with scenarios {
  with_one_place(() => {
    start_watcher("ann", ["watch shop info"])
    holder = hold_the_place()
    _ = start_service("shop")
    small = entry_of("info", 32 << 10)
    expect send("shop", small) == "" and receive("ann") == small

    large = each(entry_of("fatal", (32 << 10) + 1), "log+2 fatal shop a\n{small}b\n")
    expect send("shop", large + "log info shop next\n") == "" and receive("ann") == ""
    wait(5s)
    expect receive("shop") == "error an entry over 32768 bytes was dropped\n"
    expect receive("ann").lines().sorted() == ["dropped 1 fatal=1", "log info shop next"]

    holder.add("\n")
    expect receive("ann") == "log+1 warn shop a\n| {"x".repeat(40_000)}\n"
    expect_counts("ann", delivered: 3, dropped: 1)
  })
}

test "a large entry gets the memory that another frees, however that one ends" with scenarios {
  with_one_place(() => {
    start_watcher("ann", ["watch shop fatal"])
    holder = hold_the_place()
    _ = start_service("shop")
    large = entry_of("fatal", 50_000)
    expect send("shop", large) == ""
    match each(0..5) {
      0 => holder.add("\n")
      1 => holder.add("x".repeat(256 << 10))
      2 => Net.shutdown(holder)
      3 => net.reset(holder)
      else => send_sigterm()
    }

    expect receive("ann").trim_suffix("bye\n") == large
  })
}

test "large entries wait for as long as the line for memory moves, and go in order" with scenarios {
  with_one_place(() => {
    start_watcher("ann", ["watch shop info"])
    shops = connect_shops(5)
    entries = List.filled_by(5, i => "log info shop {i} {"x".repeat(33_000)}")
    for i, shop in shops {
      shop.add(entries[i])
      wait(100ms)
    }

    for i, shop in shops {
      wait(3s)
      shop.add("\n")
      expect receive("ann") == "{entries[i]}\n"
    }
  })
}

test "services that send large entries at once take turns at the memory" with scenarios {
  with_one_place(() => {
    start_watcher("ann", ["watch shop info"])
    shops = connect_shops(3)
    large = entry_of("info", 40_000)
    simulate(only: [], () => {
      _ = tasks.map(shops, shop => shop.add(large.repeat(2)))
      wait(1s)
    })

    expect receive("ann") == large.repeat(6)
  })
}

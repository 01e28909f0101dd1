// Watchers who fall behind, stop reading or go quiet.
import net
import tasks
import server/scenarios { send_sigterm, wait, write_bytes }
import ../main { with_server }
import ./helpers {
  dropped_in, field, numbered_entries, read_to_end, receive, send, shut_down_and_read,
  start_service, start_watcher, start_watcher_behind,
}

// Checks each `stats` line against the entries before it. Returns the text without those lines,
// and how many there were.
fn without_stats(text: Str) -> (Text, Int) {
  var rest = "", count = 0
  for line in text.lines() {
    if line.starts_with("stats ") {
      expect rest.count("log+1 ") == rest.count("\n| ")
      expect field(line, "delivered") == rest.count("log+1 ")
      expect field(line, "matched") == field(line, "delivered") + field(line, "waiting")
      count += 1
    } else {
      rest.add("{line}\n")
    }
  }

  (rest, count)
}

test "a watcher who falls behind loses debug entries, is told, and delays nobody" with scenarios {
  with_server(() => {
    start_watcher("slow", ["watch shop debug"])
    start_watcher("other", ["watch shop fatal"])
    _ = start_service("shop")
    _ = send("shop", numbered_entries("error", 100) + numbered_entries("debug", 500))
    _ = send("shop", "log fatal shop down\n")
    expect receive("other") == "log fatal shop down\n"

    text = receive("slow")
    expect text.count("log error ") == 100
    expect text.ends_with("x\nlog fatal shop down\n")
    expect text.contains("log debug shop 499 ") and not text.contains("log debug shop 0 ")
    expect text.count("log debug ") + dropped_in(text, "debug") == 500
  })
}

test "losses of several levels are reported in one line, with their total" with scenarios {
  with_server(() => {
    start_watcher("slow", ["watch shop debug"])
    _ = start_service("shop")

    // The errors leave no room for any of the others.
    _ = send("shop", numbered_entries("error", 30) + numbered_entries("debug", 10))
    _ = send("shop", numbered_entries("info", 2) + numbered_entries("error", 450))
    text = receive("slow")
    lost_errors = 480 - text.count("log error ")
    expect text.lines().filter(line => not line.starts_with("log error "))
      == ["dropped {12 + lost_errors} debug=10 info=2 error={lost_errors}"]
  })
}

test "a watcher who is behind is still answered, with counts of just what it has read"
    with scenarios {
  with_server(() => {
    start_watcher("slow", ["watch shop debug"])
    _ = start_service("shop")
    _ = send("shop", "log trace shop unwanted\n" + numbered_entries("debug", 500))

    text = send("slow", "stats\n")
    (before, after) = text.cut_text("stats ")
    stats = (after else panic("no stats")).lines()[0]
    expect field(stats, "matched") == 500
    expect field(stats, "delivered") == before.count("log debug ")
    expect field(stats, "dropped") == dropped_in(before, "debug")
    expect field(stats, "waiting") == text.count("log debug ") - before.count("log debug ")
    expect field(stats, "waiting") > 300

    delivered = text.count("log debug ")
    expect send("slow", "stats\n")
      == "stats matched=500 delivered={delivered} waiting=0 dropped={500 - delivered}\n"
  })
}

test "stats that are asked for during a stuck write come after the losses that they count"
    with scenarios {
  with_server(() => {
    slow = start_watcher_behind(500)
    slow.add("stats\n")
    wait(1s)
    text = shut_down_and_read(slow)
    (before, after) = text.cut_text("stats ")
    stats = (after else panic("no stats")).lines()[0]
    expect field(stats, "dropped") == dropped_in(before, "debug") > 0
    expect field(stats, "delivered") == before.count("log debug ")
    expect text.count("log debug ") + dropped_in(text, "debug") == 500
  })
}

test "replies never split a stack trace, and counts hold, however reads and writes overlap"
    with scenarios {
  with_server(() => {
    slow = start_watcher_behind(0)
    frame = "x".repeat(30_000)
    headers = List.filled_by(6, i => "log+1 {["debug", "error"][i % 2]} shop {i}\n")
    var text = ""
    simulate(only: [], () => {
      (text, _, _) = tasks.all(
        () => {
          wait(each(0ms, 2s))
          read_to_end(slow)
        },
        () => {
          for header in headers { _ = write_bytes("shop", "{header}{frame}\n", 10ms) }

          wait(1s)
          send_sigterm()
        },
        () => {
          for _ in 0..6 {
            slow.add("stats\n")
            wait(10ms)
          }
        },
      )
    })

    entries = headers.map(header => "{header}| {frame}\n").join("")
    expect without_stats(text) == ("{entries}bye\n", 6)
  })
}

test "a watcher who isn't reading can turn a flood off and on, and loses nothing" with scenarios {
  with_server(() => {
    slow = start_watcher_behind(30)
    slow.add("levels\nunwatch shop\n")
    expect receive("shop") == "levels shop=off\n"
    expect send("shop", "log debug shop unwanted\n") == ""
    slow.add("watch shop warn\n")
    expect receive("shop") == "levels shop=warn\n"

    // The replies come in order, between two entries.
    text = shut_down_and_read(slow)
    replies = "levels shop=debug\nok\nok\n"
    expect text.contains("x\n{replies}log ")
    expect text.replace(replies, "") == "{numbered_entries("debug", 30)}bye\n"
  })
}

test "a watcher who leaves while it's behind takes its wishes along at once" with scenarios {
  with_server(() => {
    slow = start_watcher_behind(30)
    is_too_long = each(false, true)
    slow.add("levels\n")
    if is_too_long { slow.add("a".repeat(2000)) } else { Net.shutdown(slow) }
    expect receive("shop") == "levels shop=off\n"

    // It still gets the rest of the entry that it was in, and its replies, even if it's slow.
    wait(90s)
    text = read_to_end(slow)
    entries = numbered_entries("debug", text.count("log debug "))
    goodbye = if is_too_long { "error line too long\n" } else { "" }
    expect text == "{entries}levels shop=debug\n{goodbye}"
  })
}

test "a watcher whose connection breaks during a write takes its wishes along" with scenarios {
  with_server(() => {
    net.reset(start_watcher_behind(30))
    expect receive("shop") == "levels shop=off\n"
  })
}

test "a watcher who stops reading for two minutes is dropped, with its wishes" with scenarios {
  with_server(() => {
    start_watcher("stuck", ["watch shop debug"])
    _ = start_service("shop")
    expect send("shop", numbered_entries("debug", 30)) == ""
    wait(110s)
    expect receive("shop") == ""
    wait(30s)
    expect receive("shop") == "levels shop=off\n"
  })
}

test "a watcher whose reading shows only every 90 seconds stays connected" with scenarios {
  with_server(() => {
    slow = start_watcher_behind(100)
    for _ in 0..4 {
      wait(90s)
      var bytes = List<u8>()
      while bytes.size < 128 << 10 { bytes.append(slow.next() else panic("the hub hung up")) }
    }

    expect receive("shop") == ""
  })
}

test "quiet clients stay connected, but one that stalls within a line doesn't" with scenarios {
  with_server(() => {
    start_watcher("quiet", ["watch shop info"])
    start_watcher("stalled", ["watch shop trace"])
    expect start_service("shop") == "levels shop=trace\n"
    expect send("stalled", "wat") == ""
    wait(1h)
    expect receive("shop") == "levels shop=info\n"
    expect send("quiet", "levels\n") == "levels shop=info\n"
  })
}

test "a watcher who asks and never reads is hung up on, and its wishes go" with scenarios {
  with_server(() => {
    slow = start_watcher_behind(30)
    slow.add("stats\n".repeat(4000))
    expect receive("shop") == ""
    slow.add("stats\n".repeat(2000))
    wait(1s)
    expect receive("shop") == "levels shop=off\n"
    expect read_to_end(slow).ends_with(" dropped=0\nerror too many unread replies\n")
  })
}

test "a watcher who reads its replies can ask for any number at once" with scenarios {
  with_server(() => {
    start_watcher("ann")
    expect send("ann", "stats\n".repeat(10_000))
      == "stats matched=0 delivered=0 waiting=0 dropped=0\n".repeat(10_000)

    // A dozen of these replies fill the outbox, so the commands have to wait for room.
    names = List.filled_by(100, i => "{i.zero_pad(2)}{"x".repeat(190)}")
    _ = send("ann", names.map(name => "watch {name} info\n").join(""))
    expect send("ann", "levels\n".repeat(50))
      == "levels {names.map(name => "{name}=info").join(" ")}\n".repeat(50)
  })
}

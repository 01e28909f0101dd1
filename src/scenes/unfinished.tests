// Entries whose connections end before they do.
import net
import server/scenarios { close, wait }
import ../main { with_server }
import ./helpers {
  Ending, begin_ending, connect_shop, dropped_in, expect_counts, expect_last_reply, read_arrived,
  read_to_end, receive, send, start_service, start_watcher,
}

const unfinished = "error unfinished entry\n"

type EntryKind = one_line | trace | long_line | long_trace
type EntryKinds = List<EntryKind> where it.size <= 2
type CutDistance = Int where 0 <= it <= 24

// What a service sends. The long ones are over the limit on size.
fn EntryKind.sent(self, line_end: Str) -> Text {
  long = "x".repeat(257 << 10)
  text = match self {
    :one_line => "log error shop a\n"
    :trace => "log+2 error shop a\n\nat b\n"
    :long_line => "log error shop {long}\n"
    :long_trace => "log+2 error shop a\n{long}\nat b\n"
  }

  text.replace("\n", line_end)
}

// Has a new service send `text` and finish. Returns what it's told.
fn send_and_finish(text: Str, name: Str = "shop") -> Text {
  shop = connect_shop(name)
  shop.add(text)
  Net.shutdown(shop)
  read_to_end(shop)
}

test "a stack trace that's cut off or stalls reaches nobody, and counts as dropped" with scenarios {
  with_server(() => {
    start_watcher("ann", ["watch * info"])
    for name in ["shop", "mail"] {
      _ = start_service(name)
      _ = send(name, "log+2 error {name} boom\nat a\n")
    }

    close("shop")
    expect receive("ann") == "dropped 1 error=1\n"
    wait(2m)
    expect_last_reply("mail", "", unfinished)
    expect receive("ann") == "dropped 1 error=1\n"
  })
}

test "an unfinished trace is one dropped entry, whatever it swallowed" with scenarios {
  with_server(() => {
    start_watcher("a", ["watch shop info"])
    start_watcher("b", ["watch shop fatal"])
    swallowed = "log fatal shop down\n".repeat(10)
    expect send_and_finish("log+50 error shop boom\nat pay()\n{swallowed}") == unfinished
    expect receive("a") == "dropped 1 error=1\n"
    expect_counts("a", delivered: 0, dropped: 1)
    expect_counts("b", delivered: 0, dropped: 0)

    shop = connect_shop()
    shop.add("log+1 fatal shop down\n")
    wait(1s)
    net.reset(shop)
    for name in ["a", "b"] { expect receive(name) == "dropped 1 fatal=1\n" }
  })
}

test "a line with no LF counts as dropped if its logger is whole" with scenarios {
  with_server(() => {
    start_watcher("ann", ["watch shop info"])
    for (text, news) in [
      ("log fatal shop down", "dropped 1 fatal=1\n"),
      ("log+1 fatal shop down\nat pay()", "dropped 1 fatal=1\n"),
      ("log fatal shop", ""),
      ("log debug shop idle", ""),
    ] {
      expect send_and_finish(text) == unfinished
      expect receive("ann") == news
    }

    expect send_and_finish("log info shop ok\n") == ""
    expect receive("ann") == "log info shop ok\n"
    expect_counts("ann", delivered: 1, dropped: 2)
  })
}

test "a bad line with no LF is just unfinished, and counts only if its mistake is a wild count"
    with scenarios {
  with_server(() => {
    start_watcher("ann", ["watch * info"])
    expect send_and_finish("log error mail boom") == unfinished
    expect_counts("ann", delivered: 0, dropped: 0)
    expect send_and_finish("log+100001 error shop boom") == unfinished
    expect receive("ann") == "dropped 1 error=1\n"
  })
}

test "an unfinished entry is counted by those who want it when its connection ends" with scenarios {
  with_server(() => {
    start_watcher("a", ["watch shop info"])
    start_watcher("b")
    shop = connect_shop()
    shop.add("log+1 error shop boom\n")
    wait(1s)
    expect send("a", "unwatch shop\n") == "ok\n"
    expect send("b", "watch shop error\n") == "ok\n"
    Net.shutdown(shop)
    expect read_to_end(shop) == "levels shop=off\nlevels shop=error\n{unfinished}"
    expect receive("b") == "dropped 1 error=1\n"
    expect_counts("a", delivered: 0, dropped: 0)
  })
}

test "a replica's unfinished entry is counted by just those who watch it, even if they're paused"
    with scenarios {
  with_server(() => {
    start_watcher("a", ["watch shop@web-1 info", "pause"])
    start_watcher("b", ["watch shop info", "watch shop@web-1 off"])
    expect send_and_finish("log error shop boom", name: "shop@web-1") == unfinished
    expect receive("a") == ""
    expect send("a", "stats\n")
      == "dropped 1 error=1\nstats matched=1 delivered=0 waiting=0 dropped=1\n"
    expect_counts("b", delivered: 0, dropped: 0)
  })
}

test "wherever and however a connection ends, each entry whose logger was read is accounted for" (
  earlier: EntryKinds,
  last: EntryKind,
  cut_distance: CutDistance,
  is_cut_near_end: Bool,
  has_crlf: Bool,
  ending: Ending,
) with scenarios {
  line_end = if has_crlf { "\r\n" } else { "\n" }
  whole = last.sent(line_end)
  distance = min(cut_distance, whole.size - 1)
  part = whole[..if is_cut_near_end { whole.size - 1 - distance } else { distance }]
  with_server(() => {
    start_watcher("ann", ["watch shop error"])
    start_watcher("bob", ["watch shop fatal"])
    shop = connect_shop()
    shop.add(earlier.map(kind => kind.sent(line_end)).join("") + part)
    wait(1s)
    begin_ending(shop, ending)
    if ending is :stalls | :never_reads { wait(70s) }

    delivered = earlier.count(kind => kind is :one_line | :trace)
    oversize = earlier.size - delivered
    if ending is :finishes | :stalls | :shutdown {
      expect read_arrived(shop)
        == "error an entry over 262144 bytes was dropped\n".repeat(oversize)
          + (if part.is_empty() { "" } else { unfinished })
          + if ending is :shutdown { "bye\n" } else { "" }
    }

    dropped = oversize + if part.contains(" shop ") { 1 } else { 0 }
    news = receive("ann")
    expect news.count("error shop a\n") == delivered and dropped_in(news, "error") == dropped
    expect news.count("| ") == 2 * earlier.count(kind => kind is :trace)
    if ending is :shutdown {
      expect news.ends_with("bye\n") and receive("bob") == "bye\n"
    } else {
      expect_counts("ann", delivered, dropped)
      expect_counts("bob", delivered: 0, dropped: 0)
    }
  })
}

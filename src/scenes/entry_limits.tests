// Entries that are over the limit on size, or on lines.
import server/scenarios
import ../main { with_server }
import ./helpers { expect_counts, expect_last_reply, receive, send, start_service, start_watcher }

const too_many_lines = "error an entry can have at most 100000 more lines\n"

type WildCount = Size where it > 100_000
type FewLines = Int where 0 <= it <= 5

fn start_shop_and_two_watchers() {
  start_watcher("ann", ["watch * info"])
  start_watcher("bob", ["watch * fatal"])
  _ = start_service("shop")
}

test "an entry of 256 KiB is delivered, and a larger one is dropped whole" with scenarios {
  with_server(() => {
    start_watcher("ann", ["watch * info"])
    _ = start_service("shop")
    header = "log+1 warn shop "
    rest = "x".repeat((256 << 10) - header.size - 1)
    expect send("shop", "{header}\n{rest}\n{header}{rest}\n\n") == ""
    expect receive("ann") == "{header}\n| {rest}\n{header}{rest}\n| \n"

    for too_large in [
      "{header}\n{rest}x\n",
      "{header}{rest}x\n\n",
      "{header}{rest}{rest}\nlog fatal shop part of the trace\n",
      "log+3 warn shop \n{rest}\nx\nx\n",
    ] {
      expect send("shop", too_large) == "error an entry over 262144 bytes was dropped\n"
      expect receive("ann") == "dropped 1 warn=1\n"
    }

    expect send("shop", "log info shop next\n") == ""
    expect receive("ann") == "log info shop next\n"
  })
}

test "the breaks between a stack trace's lines count toward its size" with scenarios {
  with_server(() => {
    start_watcher("ann", ["watch * info"])
    _ = start_service("shop")
    header = "log+4 warn shop "
    rest = "x".repeat((256 << 10) - header.size - 4)
    expect send("shop", "{header}\n\n\n\n{rest}\n") == ""
    expect receive("ann") == "{header}\n| \n| \n| \n| {rest}\n"
    expect send("shop", "{header}\n\n\n\n{rest}x\n").starts_with("error an entry over ")
    expect receive("ann") == "dropped 1 warn=1\n"
  })
}

test "an instance doesn't count toward an entry's 256 KiB" with scenarios {
  with_server(() => {
    start_watcher("ann", ["watch * info"])
    replica = "shop@{"a".repeat(100)}"
    _ = start_service(replica)
    text = "x".repeat(262_144 - "log info shop ".size)
    expect send(replica, "log info shop {text}\n") == ""
    expect receive("ann") == "log info {replica} {text}\n"
    expect send(replica, "log info shop {text}x\n")
      == "error an entry over 262144 bytes was dropped\n"
    expect receive("ann") == "dropped 1 info=1\n"
  })
}

test "an entry that's too large is counted by just the watchers who wanted it" with scenarios {
  with_server(() => {
    start_watcher("wants", ["watch mail.smtp warn"])
    start_watcher("parent", ["watch mail trace", "watch mail.smtp off"])
    start_watcher("severe", ["watch mail.smtp error"])
    start_watcher("other", ["watch shop trace"])
    _ = start_service("mail")
    large = "x".repeat(256 << 10)
    for too_large in ["log warn mail.smtp {large}\n", "log+1 warn mail.smtp a\n{large}\n"] {
      expect send("mail", too_large) == "error an entry over 262144 bytes was dropped\n"
      expect receive("wants") == "dropped 1 warn=1\n"
    }

    expect send("wants", "stats\n") == "stats matched=2 delivered=0 waiting=0 dropped=2\n"
    for name in ["parent", "severe", "other"] {
      expect send(name, "stats\n") == "stats matched=0 delivered=0 waiting=0 dropped=0\n"
    }
  })
}

test "an entry that's too large gets its error even if nobody wants it" with scenarios {
  with_server(() => {
    start_watcher("ann", ["watch shop info"])
    _ = start_service("shop")
    expect send("shop", "log debug shop {"x".repeat(262_144)}\n")
      == "error an entry over 262144 bytes was dropped\n"
    expect send("shop", "log info shop next\n") == ""
    expect receive("ann") == "log info shop next\n"
    expect_counts("ann", delivered: 1, dropped: 0)
  })
}

test "a replica's entry that's over a limit is counted by just those who watch it" with scenarios {
  with_server(() => {
    start_watcher("ann", ["watch shop@web-1 warn"])
    start_watcher("bob", ["watch shop warn", "watch shop@web-1 off"])
    _ = start_service("shop@web-1")
    large = "x".repeat(256 << 10)
    for entry in ["log warn shop {large}", "log+1 warn shop a\n{large}", "log+100001 warn shop a"] {
      expect send("shop@web-1", "{entry}\n").starts_with("error an entry ")
      expect receive("ann") == "dropped 1 warn=1\n"
    }

    expect_counts("bob", delivered: 0, dropped: 0)
  })
}

test "a wild count of lines is a dropped entry, and ends the connection at once" with scenarios {
  with_server(() => {
    start_shop_and_two_watchers()
    expect send("shop", "log info shop before\n") == ""
    expect_last_reply("shop", "log+100001 error shop.cart boom\n", too_many_lines)
    expect receive("ann") == "log info shop before\ndropped 1 error=1\n"
    expect_counts("ann", delivered: 1, dropped: 1)
    expect_counts("bob", delivered: 0, dropped: 0)
  })
}

test "a wild count ends the connection even if nobody wants its entry" with scenarios {
  with_server(() => {
    start_shop_and_two_watchers()
    expect_last_reply("shop", "log+1000000 debug shop.db x\nlog error shop after\n", too_many_lines)
    for name in ["ann", "bob"] { expect_counts(name, delivered: 0, dropped: 0) }
  })
}

test "a count of 100,000 lines is trusted, whether or not the entry fits" with scenarios {
  with_server(() => {
    start_shop_and_two_watchers()
    expect send("shop", "log+100000 error shop x\n" + "\n".repeat(100_000)) == ""
    expect receive("ann") == "log+100000 error shop x\n" + "| \n".repeat(100_000)
    expect send("shop", "log+100000 error shop y\n" + "abc\n".repeat(100_000))
      == "error an entry over 262144 bytes was dropped\n"
    expect receive("ann") == "dropped 1 error=1\n"
    expect send("shop", "log info shop after\n") == ""
    expect receive("ann") == "log info shop after\n"
  })
}

test "a bad line with a wild count keeps its own error, and counts for nothing" with scenarios {
  with_server(() => {
    start_shop_and_two_watchers()
    (line, reason) = each(
      ("log+100001 error mail x", "that logger isn't under your name"),
      ("log+100001 error shop. x", "bad logger name"),
      ("log+100001 loud shop x", "the levels are: trace debug info warn error fatal"),
      ("log+99999999999999999 error shop x", "expected: log[+LINES] LEVEL LOGGER TEXT"),
    )
    expect_last_reply("shop", "{line}\n", "error {reason}\n")
    expect_counts("ann", delivered: 0, dropped: 0)
  })
}

test "no count over the limit goes unnoticed, whatever comes with it" (
  count: WildCount,
  is_oversized: Bool,
  earlier: FewLines,
  later: FewLines,
) with scenarios {
  with_server(() => {
    start_shop_and_two_watchers()
    ordinary = "log info shop ordinary\n"
    wild = "log+{count} error shop {"x".repeat(if is_oversized { 256 << 10 } else { 1 })}\n"
    expect_last_reply(
      "shop",
      ordinary.repeat(earlier) + wild + ordinary.repeat(later),
      too_many_lines,
    )
    expect receive("ann").lines().sorted()
      == "dropped 1 error=1\n{ordinary.repeat(earlier)}".lines()
    expect_counts("ann", delivered: earlier, dropped: 1)
    expect_counts("bob", delivered: 0, dropped: 0)
  })
}

// Services that stall in the middle of an entry, or don't read their levels.
import server/scenarios { close, wait }
import ../main { with_server }
import ./helpers {
  connect, connect_watcher, fill_socket_of_shop, read_arrived, receive, send, service_greeting,
  start_service, start_watcher,
}

type PieceSize = Int where 1 <= it <= 40
type Turn = service_sends(PieceSize) | watcher_changes_level
type Turns = List<Turn> where it.size <= 20

test "a service hears of a change that came in the middle of its stack trace" with scenarios {
  with_server(() => {
    start_watcher("ann", ["watch shop info"])
    start_watcher("bob")
    _ = start_service("shop")
    expect send("shop", "log+1 info shop boom\n") == ""
    expect send("ann", "unwatch shop\n") == "ok\n"
    expect send("bob", "watch shop debug\n") == "ok\n"
    expect receive("shop") == "levels shop=off\nlevels shop=debug\n"
    expect send("shop", "at a\n") == ""

    // It's matched when its last line arrives.
    expect receive("ann") == ""
    expect receive("bob") == "log+1 info shop boom\n| at a\n"
  })
}

test "a service that stalls within a stack trace hears that its watcher has gone" with scenarios {
  with_server(() => {
    start_watcher("ann", ["watch shop debug"])
    _ = start_service("shop")
    expect send("shop", "log+2 error shop boom\nat a\n") == ""
    close("ann")
    expect receive("shop") == "levels shop=off\n"
  })
}

test "a service that never reads holds nobody up, and is dropped after a minute" with scenarios {
  with_server(() => {
    start_watcher("ann")
    deaf = connect(service_greeting())
    _ = start_service("mail")

    // Each of these makes a longer `levels` line, and together they fill its socket.
    for i in 0..40 {
      expect send("ann", "watch shop.{"x".repeat(150)}{i} info\n") == "ok\n"
    }

    expect send("ann", "watch mail warn\n") == "ok\n"
    expect receive("mail") == "levels mail=warn\n"
    expect Net.peek(deaf) is :has_input
    wait(70s)
    expect Net.peek(deaf) is :broken
  })
}

test "entries and levels never wait for each other" (turns: Turns, is_reading: Bool)
    with scenarios {
  with_server(() => {
    ann = connect_watcher(["watch shop info"])
    shop = connect(service_greeting())
    expect read_arrived(shop) == "ok\nlevels shop=info\n"
    if not is_reading { fill_socket_of_shop() }

    entry = "log+2 warn shop a\nat first\nat second\n"
    stream = entry.repeat(30)
    var sent = 0, level: Text = "info"
    for turn in turns {
      match turn {
        :service_sends(size) => {
          shop.add(stream[sent..sent + size])
          finished = (sent + size) / entry.size - sent / entry.size
          sent += size
          expect read_arrived(ann)
            == "log+2 warn shop a\n| at first\n| at second\n".repeat(finished)
        }
        :watcher_changes_level => {
          level = if level == "info" { "debug" } else { "info" }
          ann.add("watch shop {level}\n")
          expect read_arrived(ann) == "ok\n"
          if is_reading { expect read_arrived(shop) == "levels shop={level}\n" }
        }
      }
    }
  })
}

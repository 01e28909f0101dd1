// Entries and stack traces on their way from a service to the watchers who chose them.
import tasks
import server/scenarios
import ../main { with_server }
import ./helpers { expect_last_reply, receive, send, start_service, start_watcher }

test "each watcher gets just the entries that it chose, in order" with scenarios {
  with_server(() => {
    start_watcher("ann", ["watch * warn", "watch shop.db debug", "watch shop.db.pool off"])
    start_watcher("bob", ["watch shop.db.pool trace"])
    start_watcher("cat")
    _ = start_service("shop")
    lines = [
      "log debug shop.db.query select 1\n",
      "log info shop.cart nobody wants this\n",
      "log fatal shop.db.pool exhausted\n",
      "log error shop  two  spaces\n",
    ]
    expect send("shop", lines.join("")) == ""
    expect receive("ann") == "{lines[0]}{lines[3]}"
    expect receive("bob") == lines[2]
    expect receive("cat") == ""
  })
}

test "a service's bad line closes its connection, and reaches nobody" with scenarios {
  with_server(() => {
    start_watcher("ann", ["watch * trace"])
    _ = start_service("shop")
    expect_last_reply("shop", "log info mail hi\n", "error that logger isn't under your name\n")
    expect receive("ann") == ""
  })
}

test "a stack trace arrives in one piece, however it's interleaved with others" with scenarios {
  with_server(() => {
    start_watcher("ann", ["watch * info"])
    for name in ["shop", "mail"] { _ = start_service(name) }
    _ = send("shop", "log+3 error shop boom\n\tat a\n\ndropp")
    _ = send("mail", "log info mail sent\n")
    expect receive("ann") == "log info mail sent\n"
    _ = send("shop", "ed 5\n")
    expect receive("ann") == "log+3 error shop boom\n| \tat a\n| \n| dropped 5\n"
  })
}

test "services that send stack traces at once never have them mixed" with scenarios {
  with_server(() => {
    start_watcher("ann", ["watch * info"])
    for i in 0..3 { _ = start_service("s{i}") }
    simulate(only: [], () => {
      _ = tasks.map_index(3, i => {
        for line in ["log+2 error s{i} boom\n", "a{i}\n", "b{i}\n"] { _ = send("s{i}", line) }
      })
    })

    text = receive("ann")
    expect text.lines().size == 9
    for i in 0..3 {
      expect text.contains("log+2 error s{i} boom\n| a{i}\n| b{i}\n")
    }
  })
}

test "no line of a stack trace can act on a watcher's terminal" with scenarios {
  with_server(() => {
    start_watcher("ann", ["watch * info"])
    _ = start_service("shop")
    _ = send("shop", "log+2 error shop \u{1b}[2J\r\na\rdropped 5\r\n\u{1b}[1A\u{9b}K\n")
    expect receive("ann")
      == "log+2 error shop \u{fffd}[2J\n| a\u{fffd}dropped 5\n| \u{fffd}[1A\u{fffd}K\n"
  })
}

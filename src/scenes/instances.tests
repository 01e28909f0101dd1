// Services that sign in with an instance, and choices for just one of them.
import tasks
import server/scenarios { close }
import ../main { with_server }
import ./helpers {
  expect_counts, four_services, receive, send, start_four_services, start_service, start_watcher,
}

// The last line that each of the four services has been sent since it last read, or "" if none.
fn last_lines() -> List<Text> {
  four_services.map(name => copy (receive(name).lines().last() else ""))
}

test "each entry shows its own connection's instance, even if they're sent at once" with scenarios {
  with_server(() => {
    start_watcher("ann", ["watch * info"])
    suffixes: [Str] = ["", "@web-1", "@web-2"]
    for suffix in suffixes { _ = start_service("shop{suffix}") }
    simulate(only: [], () => {
      _ = tasks.map_index(3, i => {
        for line in ["log+1 error shop.db {i}\n", "at {i}\n"] {
          _ = send("shop{suffixes[i]}", line)
        }
      })
    })

    text = receive("ann")
    expect text.lines().size == 6
    for i, suffix in suffixes {
      expect text.contains("log+1 error shop.db{suffix} {i}\n| at {i}\n")
    }
  })
}

test "a watcher can turn on one replica's detail, and gets no other's" with scenarios {
  with_server(() => {
    start_four_services()
    start_watcher("ann", ["watch * warn"])
    expect last_lines()
      == ["levels shop=warn", "levels shop=warn", "levels shop=warn", "levels mail=warn"]
    expect send("ann", "watch shop.db@web-2 debug\n") == "ok\n"
    expect last_lines() == ["", "levels shop=warn shop.db=debug", "", ""]

    for name in four_services[..3] { expect send(name, "log debug shop.db.pool 3 idle\n") == "" }
    expect receive("ann") == "log debug shop.db.pool@web-2 3 idle\n"
    _ = send("shop@web-1", "log+1 error shop.cart boom\nat pay()\n")
    expect receive("ann") == "log+1 error shop.cart@web-1 boom\n| at pay()\n"
    _ = send("shop", "log warn shop slow\n")
    expect receive("ann") == "log warn shop slow\n"
    expect_counts("ann", delivered: 3, dropped: 0)
  })
}

test "the nearest name decides, and at one name the instance's choice does" with scenarios {
  with_server(() => {
    start_four_services()
    start_watcher("ann", [
      "watch * warn",
      "watch *@web-2 debug",
      "watch shop.db error",
      "watch shop.db@web-1 off",
    ])
    expect last_lines() == [
      "levels shop=warn shop.db=off",
      "levels shop=debug shop.db=error",
      "levels shop=warn shop.db=error",
      "levels mail=debug",
    ]
    expect send("ann", "unwatch shop.db\n") == "ok\n"
    expect last_lines() == ["", "levels shop=debug", "levels shop=warn", ""]
    expect send("ann", "levels\n") == "levels *=warn *@web-2=debug shop.db@web-1=off\n"
    expect send("ann", "unwatch *@web-2\n") == "ok\n"
    expect last_lines() == ["", "levels shop=warn", "", "levels mail=warn"]
  })
}

test "a replica that one watcher has turned off still sends what another wants" with scenarios {
  with_server(() => {
    start_four_services()
    start_watcher("ann", ["watch shop debug", "watch shop@web-1 off"])
    start_watcher("bob", ["watch shop.db error"])
    expect last_lines()
      == ["levels shop=off shop.db=error", "levels shop=debug", "levels shop=debug", ""]
    _ = send("shop@web-1", "log error shop.db x\n")
    expect receive("bob") == "log error shop.db@web-1 x\n"
    expect_counts("ann", delivered: 0, dropped: 0)
    close("bob")
    expect last_lines() == ["levels shop=off", "", "", ""]
  })
}

test "a choice waits for its instance, and applies to no other that looks like it" with scenarios {
  with_server(() => {
    start_four_services()
    start_watcher("ann", ["watch shop@web-9 debug"])
    expect last_lines() == ["", "", "", ""]
    expect start_service("shop@web-9") == "levels shop=debug\n"
    close("shop@web-9")
    expect start_service("shop@web-9") == "levels shop=debug\n"
    for name in ["shop@Web-9", "shop@web-9.eu"] {
      expect start_service(name) == "levels shop=off\n"
    }

    close("ann")
    expect receive("shop@web-9") == "levels shop=off\n"
  })
}

test "each replica ends up with the right levels when watchers act at once" with scenarios {
  with_server(() => {
    start_four_services()
    for i in 0..3 { start_watcher("watcher-{i}", ["watch *@web-{2 - i} trace"]) }
    simulate(only: [], () => {
      _ = tasks.map_index(3, i => {
        if i == 0 { return close("watcher-0") }
        expect send("watcher-{i}", "unwatch *@web-{2 - i}\nwatch shop.n{i}@web-{i} info\n")
          == "ok\nok\n"
      })
    })

    expect last_lines()
      == ["levels shop=off shop.n1=info", "levels shop=off shop.n2=info", "", "levels mail=off"]
  })
}

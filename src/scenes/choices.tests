// A watcher's commands to choose levels, and what services are then told.
import tasks
import server/scenarios { close }
import ../main { with_server }
import ./helpers { receive, send, start_service, start_watcher, usage_error, watcher_token }

test "a service is told whenever what's wanted of it changes, and only then" with scenarios {
  with_server(() => {
    start_watcher("ann", ["watch * warn"])
    expect start_service("shop") == "levels shop=warn\n"
    expect start_service("mail") == "levels mail=warn\n"

    start_watcher("bob", ["watch shop.db debug"])
    expect receive("shop") == "levels shop=warn shop.db=debug\n"
    expect send("ann", "watch shop.db info\n") == "ok\n"
    expect receive("shop") == ""

    close("bob")
    expect receive("shop") == "levels shop=warn shop.db=info\n"
    expect send("ann", "unwatch shop.db\n") == "ok\n"
    expect receive("shop") == "levels shop=warn\n"
    expect receive("mail") == ""

    close("ann")
    expect receive("shop") == "levels shop=off\n"
    expect receive("mail") == "levels mail=off\n"
  })
}

test "a service ends up with the right levels when watchers act at once" with scenarios {
  with_server(() => {
    for i in 0..3 { start_watcher("watcher-{i}", ["watch shop.old{i} trace"]) }
    _ = start_service("shop")
    simulate(only: [], () => {
      _ = tasks.map_index(3, i => {
        if i == 0 { return close("watcher-0") }
        expect send("watcher-{i}", "unwatch shop.old{i}\nwatch shop.new{i} info\n") == "ok\nok\n"
      })
    })

    expect receive("shop").lines().last() == "levels shop=off shop.new1=info shop.new2=info"
  })
}

test "a watcher's mistake is explained, and changes nothing" with scenarios {
  with_server(() => {
    start_watcher("ann", ["watch shop.db off", "watch * info"])
    expect send("ann", "watch shop loud\n").starts_with("error the levels are: trace ")
    expect send("ann", "watch shop. info\n") == "error bad logger name\n"
    expect send("ann", "tail shop\n").starts_with("error the commands are: watch ")
    expect send("ann", "levels\n") == "levels *=info shop.db=off\n"
  })
}

test "a command's logger is checked first, then its instance, and then its level" with scenarios {
  with_server(() => {
    start_watcher("ann", ["watch shop@a info"])
    for command in [
      "watch shop@ debug",
      "watch shop@* debug",
      "unwatch shop@a@b",
      "watch shop@a=b loud",
      "watch shop@{"a".repeat(101)} debug",
    ] {
      expect send("ann", "{command}\n") == "error bad instance name\n"
    }

    for command in ["watch @web-1 debug", "watch shop.@ debug"] {
      expect send("ann", "{command}\n") == "error bad logger name\n"
    }

    expect send("ann", "watch shop@a loud\n").starts_with("error the levels are: ")
    expect send("ann", "services shop mail\n") == usage_error
    expect send("ann", "levels\n") == "levels shop@a=info\n"
  })
}

test "any spaces and tabs can separate words, but an empty line isn't a command" with scenarios {
  with_server(() => {
    expect send("ann", "  watcher\t{watcher_token} \n") == "ok\n"
    expect send("ann", "watch  shop\tinfo\r\n") == "ok\n"
    expect send("ann", "\n") == usage_error
    expect send("ann", "levels\n") == "levels shop=info\n"
  })
}

test "a watcher can set 100 loggers, and then still change or unset them" with scenarios {
  with_server(() => {
    start_watcher("ann")
    expect send("ann", List.filled_by(100, i => "watch a{i} info\n").join("")) == "ok\n".repeat(100)
    expect send("ann", "watch b info\n") == "error at most 100 loggers can have a level\n"
    expect send("ann", "watch a0 off\nunwatch a1\nwatch b info\n") == "ok\nok\nok\n"
  })
}

test "each choice for an instance counts as one of a watcher's 100" with scenarios {
  with_server(() => {
    start_watcher("ann")
    commands = List.filled_by(100, i => "watch shop@web-{i + 1} info\n")
    expect send("ann", commands.join("")) == "ok\n".repeat(100)
    for target in ["shop", "shop.db@web-1", "shop@web-101"] {
      expect send("ann", "watch {target} info\n") == "error at most 100 loggers can have a level\n"
    }

    expect send("ann", "watch shop@web-7 off\n") == "ok\n"
    expect send("ann", "levels\n")
      .starts_with("levels shop@web-1=info shop@web-10=info shop@web-100=info shop@web-11=info ")
    expect send("ann", "unwatch shop@web-7\nwatch shop info\n") == "ok\nok\n"
  })
}

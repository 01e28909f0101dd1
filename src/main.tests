// These tests run the real main on a simulated network and clock.
import tasks
import server/scenarios { close, wait, write_bytes }

const any_service_token = "any-service-0123456789"
const shop_token = "shop-only-0123456789"
const watcher_token = "watcher-0123456789"

fn with_server(scenario: fn()) {
  scenarios.run(
    main,
    settings: [
      "--listen",
      "127.0.0.1:8090",
      "SERVICE_TOKENS=*:{any_service_token},shop:{shop_token}",
      "WATCHER_TOKENS=ann:{watcher_token}",
    ],
    scenario,
  )
}

// Sends text on the named connection, which stays open, and returns what arrives within a second.
fn send(connection: Str, text: Str) -> Text {
  write_bytes(connection, text, 1s).bytes().utf8_lossy()
}

fn receive(connection: Str) -> Text { send(connection, "") }

fn expect_last_reply(connection: Str, text: Str, expected: Str) {
  reply = write_bytes(connection, text, 1s)
  expect reply.bytes().utf8_lossy() == expected
  expect reply.is_closed()
}

fn start_watcher(connection: Str, commands: [Str] = []) {
  expect send(connection, "watcher {watcher_token}\n") == "ok\n"
  for command in commands { expect send(connection, "{command}\n") == "ok\n" }
}

// Signs in on a connection that's named after the service, and returns the first levels line.
fn start_service(name: Str) -> Text {
  reply = send(name, "service {name} {any_service_token}\n")
  reply.strip_prefix("ok\n") else panic("{name} wasn't let in")
}

test "a watcher and a service sign in with their own tokens" with scenarios {
  with_server(() => {
    expect send("a", "watcher {watcher_token}\n") == "ok\n"
    expect send("b", "service shop.eu {shop_token}\r\n") == "ok\nlevels shop.eu=off\n"
    expect send("c", "service mail {any_service_token}\n") == "ok\nlevels mail=off\n"
  })
}

test "any other greeting closes the connection" with scenarios {
  with_server(() => {
    expect_last_reply("a", "watcher {shop_token}\n", "error bad token\n")
    expect_last_reply("b", "service shop {watcher_token}\n", "error bad token\n")
    expect_last_reply("c", "service shop. {shop_token}\n", "error bad logger name\n")
    expect_last_reply("d", "a".repeat(2000), "error line too long\n")
    expect_last_reply(
      "e",
      "watch * trace\n",
      "error begin with: service NAME TOKEN, or: watcher TOKEN\n",
    )
    for name in ["shopping", "*"] {
      expect_last_reply(
        name,
        "service {name} {shop_token}\n",
        "error that token isn't for that name\n",
      )
    }
  })
}

test "a service is told whenever what's wanted of it changes, and only then" with scenarios {
  with_server(() => {
    start_watcher("ann", ["watch * warn"])
    expect start_service("shop") == "levels shop=warn\n"
    expect start_service("mail") == "levels mail=warn\n"

    start_watcher("bob", ["watch shop.db debug"])
    expect receive("shop") == "levels shop=warn shop.db=debug\n"
    expect send("ann", "watch shop.db info\n") == "ok\n"
    expect receive("shop") == ""

    close("bob")
    expect receive("shop") == "levels shop=warn shop.db=info\n"
    expect send("ann", "unwatch shop.db\n") == "ok\n"
    expect receive("shop") == "levels shop=warn\n"
    expect receive("mail") == ""

    close("ann")
    expect receive("shop") == "levels shop=off\n"
    expect receive("mail") == "levels mail=off\n"
  })
}

test "a service ends up with the right levels when watchers act at once" with scenarios {
  with_server(() => {
    for i in 0..3 { start_watcher("watcher-{i}", ["watch shop.old{i} trace"]) }
    _ = start_service("shop")
    simulate(only: [], () => {
      _ = tasks.map_index(3, i => {
        if i == 0 { return close("watcher-0") }
        expect send("watcher-{i}", "unwatch shop.old{i}\nwatch shop.new{i} info\n") == "ok\nok\n"
      })
    })

    expect receive("shop").lines().last() == "levels shop=off shop.new1=info shop.new2=info"
  })
}

test "a watcher's mistake is explained, and changes nothing" with scenarios {
  with_server(() => {
    start_watcher("ann", ["watch shop.db off", "watch * info"])
    expect send("ann", "watch shop loud\n").starts_with("error the levels are: trace ")
    expect send("ann", "watch shop. info\n") == "error bad logger name\n"
    expect send("ann", "tail shop\n").starts_with("error the commands are: watch ")
    expect send("ann", "levels\n") == "levels *=info shop.db=off\n"
  })
}

test "a watcher can set 100 loggers, and then still change or unset them" with scenarios {
  with_server(() => {
    start_watcher("ann")
    expect send("ann", List.filled_by(100, i => "watch a{i} info\n").join("")) == "ok\n".repeat(100)
    expect send("ann", "watch b info\n") == "error at most 100 loggers can have a level\n"
    expect send("ann", "watch a0 off\nunwatch a1\nwatch b info\n") == "ok\nok\nok\n"
  })
}

test "the hub takes 100 watchers, and another when one leaves" with scenarios {
  with_server(() => {
    for i in 0..100 { start_watcher("watcher-{i}") }
    expect_last_reply("late", "watcher {watcher_token}\n", "error the hub is full\n")
    close("watcher-7")
    wait(1s)
    start_watcher("later")
  })
}

test "quiet clients stay connected, but one that stalls within a line doesn't" with scenarios {
  with_server(() => {
    start_watcher("quiet", ["watch shop info"])
    start_watcher("stalled", ["watch shop trace"])
    expect start_service("shop") == "levels shop=trace\n"
    expect send("stalled", "wat") == ""
    wait(1h)
    expect receive("shop") == "levels shop=info\n"
    expect send("quiet", "levels\n") == "levels shop=info\n"
  })
}

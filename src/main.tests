// These tests run the real main on a simulated network and clock.
import shlex
import tasks
import server/scenarios { close, wait }
import ./scenes/helpers {
  Ending, any_service_token, begin_ending, connect, connect_shop, expect_counts, expect_last_reply,
  four_services, read_to_end, receive, send, service_greeting, shop_token, shut_down_and_read,
  start_four_services, start_service, start_watcher, start_watcher_behind, watcher_token,
}

const usual_settings: [Str] = [
  "--listen",
  "127.0.0.1:8090",
  "SERVICE_TOKENS=*:{any_service_token},shop:{shop_token}",
  "WATCHER_TOKENS=ann:{watcher_token}",
]

pub fn with_server(scenario: fn()) { scenarios.run(main, settings: usual_settings, scenario) }

// A backlog here holds less than a socket does. So in a burst that fits in the socket, the watcher
// takes each write at once, and any loss is the hub's doing.
pub fn with_small_backlogs(scenario: fn()) {
  scenarios.run(main_with_small_backlogs, settings: usual_settings, scenario)
}

fn main_with_small_backlogs() -> u8 {
  run(4 << 10, room.places_that_fit()) catch _ { return 1 }
  0
}

// The hub has the memory to read just one large entry at a time.
pub fn with_one_place(scenario: fn()) {
  scenarios.run(main_with_one_place, settings: usual_settings, scenario)
}

fn main_with_one_place() -> u8 {
  run(hub.backlog_capacity, large_entries: 1) catch _ { return 1 }
  0
}

const name_rule = "a name is *, or up to 200 bytes in up to 16 parts joined by dots"

// Starts a hub whose SERVICE_TOKENS gives `shop_token` this name, beside a good pair.
fn start_hub_with(name: Str) -> scenarios.HostProcess {
  services = shlex.quote("pay:{any_service_token},{name}:{shop_token}")
  scenarios.start_command(
    "SERVICE_TOKENS={services} WATCHER_TOKENS=ann:{watcher_token} --listen 127.0.0.1:8090"
  )
}

test "a bad name for a service's token stops the hub, and isn't quoted" with scenarios {
  name: Text = each(
    "shop.*",
    "shop.",
    "shop..db",
    "shop db",
    "a".repeat(201),
    "a.".repeat(16) + "a",
    "a+secret/in+the/wrong+place=",
    "a".repeat(300),
    "",
  )
  scenarios.run(main, autostart: false, () => {
    process = start_hub_with(name)
    expect process.wait_for_exit(1s) == 2 and process.stdout() == ""
    expect process.stderr().contains("SERVICE_TOKENS: {name_rule}")
    for part in ["pay", any_service_token, name, shop_token] {
      expect part.is_empty() or not process.stderr().contains(part)
    }
  })
}

table NamePiece | spelling: Str {
  letter        | "a"
  part          | ".B-1_$"
  eight_parts   | "a.a.a.a.a.a.a.a"
  fifty_letters | "abcdefghijabcdefghijabcdefghijabcdefghijabcdefghij"
  dot           | "."
  star          | "*"
  space         | " "
  accent        | "é"
}

type NamePieces = List<NamePiece> where it.size <= 6

fn signs_in(connection: Str, name: Str) -> Bool {
  send(connection, "service {name} {shop_token}\n") == "ok\nlevels {name}=off\n"
}

test "the hub starts with just the token names that a service can sign in under" (
  pieces: NamePieces,
) with scenarios {
  name = pieces.map(piece => piece.spelling).join("")
  scenarios.run(main, autostart: false, () => {
    open_to_all = start_hub_with("*")
    expect open_to_all.wait_for_exit(1s) is none
    is_usable = signs_in("first", name)
    open_to_all.signal(:term)
    expect open_to_all.wait_for_exit(5s) == 0

    exit_code = start_hub_with(name).wait_for_exit(1s)
    expect if is_usable { exit_code is none and signs_in("second", name) } else { exit_code == 2 }
  })
}

test "a service's token can be for * or any logger, and a watcher's for anyone" with scenarios {
  with_server(() => {
    scenarios.start([
      "SERVICE_TOKENS=*:{any_service_token},shop.db:{shop_token}",
      "WATCHER_TOKENS=ann@example:{watcher_token}",
    ])
    expect send("a", "service mail {any_service_token}\n") == "ok\nlevels mail=off\n"
    expect send("b", "service shop.db {shop_token}\n") == "ok\nlevels shop.db=off\n"
    start_watcher("ann")
  })
}

test "each entry shows its own connection's instance, even if they're sent at once" with scenarios {
  with_server(() => {
    start_watcher("ann", ["watch * info"])
    suffixes: [Str] = ["", "@web-1", "@web-2"]
    for suffix in suffixes { _ = start_service("shop{suffix}") }
    simulate(only: [], () => {
      _ = tasks.map_index(3, i => {
        for line in ["log+1 error shop.db {i}\n", "at {i}\n"] {
          _ = send("shop{suffixes[i]}", line)
        }
      })
    })

    text = receive("ann")
    expect text.lines().size == 6
    for i, suffix in suffixes {
      expect text.contains("log+1 error shop.db{suffix} {i}\n| at {i}\n")
    }
  })
}

test "a watcher can list the services that could log at or below a logger" with scenarios {
  with_server(() => {
    start_watcher("ann")
    expect send("ann", "services\n") == "services\n"
    start_four_services()
    _ = send("twin", "service shop@web-1 {shop_token}\n")
    _ = start_service("shop.db@web-10")
    expect_last_reply("refused", "service shop@web-3 {watcher_token}\n", "error bad token\n")
    expect send("ann", "services\nservices *\n")
      == "services mail@web-2=1 shop=1 shop@web-1=2 shop@web-2=1 shop.db@web-10=1\n".repeat(2)
    expect send("ann", "services shop.cart\n") == "services shop=1 shop@web-1=2 shop@web-2=1\n"
    expect send("ann", "services shpo\n") == "services\n"
    expect send("ann", "services shop@web-1\n") == "error bad logger name\n"

    close("shop@web-1")
    expect_last_reply("shop@web-2", "log info shop@web-1 x\n", "error bad logger name\n")
    expect send("ann", "services shop\n") == "services shop=1 shop@web-1=1 shop.db@web-10=1\n"
    expect send("ann", "levels\n") == "levels\n"
    expect_counts("ann", delivered: 0, dropped: 0)
  })
}

test "a service is listed until its connection ends, however it ends" with scenarios {
  with_server(() => {
    start_watcher("ann")
    _ = start_service("shop@web-1")
    twin = connect_shop("shop@web-1")
    wait(1h)
    expect send("ann", "services\n") == "services shop@web-1=2\n"
    (last_words, ending) = each(
      ("", Ending.resets),
      ("", Ending.finishes),
      ("", Ending.never_reads),
      ("log+1 error shop boom\n", Ending.stalls),
      ("log+100001 error shop boom\n", Ending.stalls),
    )
    twin.add(last_words)
    begin_ending(twin, ending)

    _ = receive("shop@web-1")  // This one reads, and so stays.
    wait(70s)
    expect send("ann", "services\n") == "services shop@web-1=1\n"
  })
}

test "the list is right when services come and go at once" with scenarios {
  with_server(() => {
    start_watcher("ann")
    for i in 0..3 {
      _ = send("old-{i}", "service shop@web-{i % 2} {shop_token}\n")
    }

    simulate(only: [], () => {
      _ = tasks.map_index(3, i => {
        close("old-{i}")
        _ = send("new-{i}", "service shop@web-{i % 2 + 1} {shop_token}\n")
      })
    })

    wait(1s)
    expect send("ann", "services\n") == "services shop@web-1=2 shop@web-2=1\n"
  })
}

test "a list of over 256 KiB comes whole, and doesn't cut off a watcher who is behind"
    with scenarios {
  with_server(() => {
    slow = start_watcher_behind(30)
    words = List.filled_by(900, i => "{"a".repeat(200)}@{i.zero_pad(100)}")
    _replicas = words.map(word => connect(service_greeting(word, any_service_token)))
    wait(5s)
    slow.add("services\nunwatch shop\n")
    expect receive("shop") == "levels shop=off\n"
    wait(5s)
    text = shut_down_and_read(slow)
    expect text.ends_with("x\nbye\n")
    expect text.contains("x\nservices {words.join("=1 ")}=1 shop=1\nok\n")
  })
}

test "a watcher who asks for the list and never reads is hung up on too" with scenarios {
  with_server(() => {
    slow = start_watcher_behind(30)
    slow.add("services\n".repeat(17_000))
    wait(2s)
    expect receive("shop") == "levels shop=off\n"
    expect read_to_end(slow).ends_with("services shop=1\nerror too many unread replies\n")
  })
}

// The last line that each of the four services has been sent since it last read, or "" if none.
fn last_lines() -> List<Text> {
  four_services.map(name => copy (receive(name).lines().last() else ""))
}

test "a watcher can turn on one replica's detail, and gets no other's" with scenarios {
  with_server(() => {
    start_four_services()
    start_watcher("ann", ["watch * warn"])
    expect last_lines()
      == ["levels shop=warn", "levels shop=warn", "levels shop=warn", "levels mail=warn"]
    expect send("ann", "watch shop.db@web-2 debug\n") == "ok\n"
    expect last_lines() == ["", "levels shop=warn shop.db=debug", "", ""]

    for name in four_services[..3] { expect send(name, "log debug shop.db.pool 3 idle\n") == "" }
    expect receive("ann") == "log debug shop.db.pool@web-2 3 idle\n"
    _ = send("shop@web-1", "log+1 error shop.cart boom\nat pay()\n")
    expect receive("ann") == "log+1 error shop.cart@web-1 boom\n| at pay()\n"
    _ = send("shop", "log warn shop slow\n")
    expect receive("ann") == "log warn shop slow\n"
    expect_counts("ann", delivered: 3, dropped: 0)
  })
}

test "the nearest name decides, and at one name the instance's choice does" with scenarios {
  with_server(() => {
    start_four_services()
    start_watcher("ann", [
      "watch * warn",
      "watch *@web-2 debug",
      "watch shop.db error",
      "watch shop.db@web-1 off",
    ])
    expect last_lines() == [
      "levels shop=warn shop.db=off",
      "levels shop=debug shop.db=error",
      "levels shop=warn shop.db=error",
      "levels mail=debug",
    ]
    expect send("ann", "unwatch shop.db\n") == "ok\n"
    expect last_lines() == ["", "levels shop=debug", "levels shop=warn", ""]
    expect send("ann", "levels\n") == "levels *=warn *@web-2=debug shop.db@web-1=off\n"
    expect send("ann", "unwatch *@web-2\n") == "ok\n"
    expect last_lines() == ["", "levels shop=warn", "", "levels mail=warn"]
  })
}

test "a replica that one watcher has turned off still sends what another wants" with scenarios {
  with_server(() => {
    start_four_services()
    start_watcher("ann", ["watch shop debug", "watch shop@web-1 off"])
    start_watcher("bob", ["watch shop.db error"])
    expect last_lines()
      == ["levels shop=off shop.db=error", "levels shop=debug", "levels shop=debug", ""]
    _ = send("shop@web-1", "log error shop.db x\n")
    expect receive("bob") == "log error shop.db@web-1 x\n"
    expect_counts("ann", delivered: 0, dropped: 0)
    close("bob")
    expect last_lines() == ["levels shop=off", "", "", ""]
  })
}

test "a choice waits for its instance, and applies to no other that looks like it" with scenarios {
  with_server(() => {
    start_four_services()
    start_watcher("ann", ["watch shop@web-9 debug"])
    expect last_lines() == ["", "", "", ""]
    expect start_service("shop@web-9") == "levels shop=debug\n"
    close("shop@web-9")
    expect start_service("shop@web-9") == "levels shop=debug\n"
    for name in ["shop@Web-9", "shop@web-9.eu"] {
      expect start_service(name) == "levels shop=off\n"
    }

    close("ann")
    expect receive("shop@web-9") == "levels shop=off\n"
  })
}

test "each replica ends up with the right levels when watchers act at once" with scenarios {
  with_server(() => {
    start_four_services()
    for i in 0..3 { start_watcher("watcher-{i}", ["watch *@web-{2 - i} trace"]) }
    simulate(only: [], () => {
      _ = tasks.map_index(3, i => {
        if i == 0 { return close("watcher-0") }
        expect send("watcher-{i}", "unwatch *@web-{2 - i}\nwatch shop.n{i}@web-{i} info\n")
          == "ok\nok\n"
      })
    })

    expect last_lines()
      == ["levels shop=off shop.n1=info", "levels shop=off shop.n2=info", "", "levels mail=off"]
  })
}

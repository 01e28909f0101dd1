// These tests run the real main on a simulated network and clock.
import fake_net
import shlex
import tasks
import server/scenarios { checkpoint, close, send_sigterm, wait }
import ./scenes/helpers {
  Ending, EntryCount, any_service_token, begin_ending, connect, connect_shop, connect_shops,
  connect_watcher, dropped_in, expect_counts, expect_last_reply, field, fill_socket_of_shop,
  four_services, numbered_entries, read_arrived, read_to_end, receive, send, send_at_once,
  service_greeting, shop_token, shut_down_and_read, start_four_services, start_service,
  start_watcher, start_watcher_behind, usage_error, watcher_token,
}

const usual_settings: [Str] = [
  "--listen",
  "127.0.0.1:8090",
  "SERVICE_TOKENS=*:{any_service_token},shop:{shop_token}",
  "WATCHER_TOKENS=ann:{watcher_token}",
]

pub fn with_server(scenario: fn()) { scenarios.run(main, settings: usual_settings, scenario) }

// A backlog here holds less than a socket does. So in a burst that fits in the socket, the watcher
// takes each write at once, and any loss is the hub's doing.
pub fn with_small_backlogs(scenario: fn()) {
  scenarios.run(main_with_small_backlogs, settings: usual_settings, scenario)
}

fn main_with_small_backlogs() -> u8 {
  run(4 << 10, room.places_that_fit()) catch _ { return 1 }
  0
}

// The hub has the memory to read just one large entry at a time.
pub fn with_one_place(scenario: fn()) {
  scenarios.run(main_with_one_place, settings: usual_settings, scenario)
}

fn main_with_one_place() -> u8 {
  run(hub.backlog_capacity, large_entries: 1) catch _ { return 1 }
  0
}

const name_rule = "a name is *, or up to 200 bytes in up to 16 parts joined by dots"

// Starts a hub whose SERVICE_TOKENS gives `shop_token` this name, beside a good pair.
fn start_hub_with(name: Str) -> scenarios.HostProcess {
  services = shlex.quote("pay:{any_service_token},{name}:{shop_token}")
  scenarios.start_command(
    "SERVICE_TOKENS={services} WATCHER_TOKENS=ann:{watcher_token} --listen 127.0.0.1:8090"
  )
}

test "a bad name for a service's token stops the hub, and isn't quoted" with scenarios {
  name: Text = each(
    "shop.*",
    "shop.",
    "shop..db",
    "shop db",
    "a".repeat(201),
    "a.".repeat(16) + "a",
    "a+secret/in+the/wrong+place=",
    "a".repeat(300),
    "",
  )
  scenarios.run(main, autostart: false, () => {
    process = start_hub_with(name)
    expect process.wait_for_exit(1s) == 2 and process.stdout() == ""
    expect process.stderr().contains("SERVICE_TOKENS: {name_rule}")
    for part in ["pay", any_service_token, name, shop_token] {
      expect part.is_empty() or not process.stderr().contains(part)
    }
  })
}

table NamePiece | spelling: Str {
  letter        | "a"
  part          | ".B-1_$"
  eight_parts   | "a.a.a.a.a.a.a.a"
  fifty_letters | "abcdefghijabcdefghijabcdefghijabcdefghijabcdefghij"
  dot           | "."
  star          | "*"
  space         | " "
  accent        | "é"
}

type NamePieces = List<NamePiece> where it.size <= 6

fn signs_in(connection: Str, name: Str) -> Bool {
  send(connection, "service {name} {shop_token}\n") == "ok\nlevels {name}=off\n"
}

test "the hub starts with just the token names that a service can sign in under" (
  pieces: NamePieces,
) with scenarios {
  name = pieces.map(piece => piece.spelling).join("")
  scenarios.run(main, autostart: false, () => {
    open_to_all = start_hub_with("*")
    expect open_to_all.wait_for_exit(1s) is none
    is_usable = signs_in("first", name)
    open_to_all.signal(:term)
    expect open_to_all.wait_for_exit(5s) == 0

    exit_code = start_hub_with(name).wait_for_exit(1s)
    expect if is_usable { exit_code is none and signs_in("second", name) } else { exit_code == 2 }
  })
}

test "a service's token can be for * or any logger, and a watcher's for anyone" with scenarios {
  with_server(() => {
    scenarios.start([
      "SERVICE_TOKENS=*:{any_service_token},shop.db:{shop_token}",
      "WATCHER_TOKENS=ann@example:{watcher_token}",
    ])
    expect send("a", "service mail {any_service_token}\n") == "ok\nlevels mail=off\n"
    expect send("b", "service shop.db {shop_token}\n") == "ok\nlevels shop.db=off\n"
    start_watcher("ann")
  })
}

test "a service that ends during a stuck write gets whole lines, and then its goodbye"
    with scenarios {
  with_server(() => {
    shop = connect_shop()
    fill_socket_of_shop()
    is_shutdown = each(false, true)
    (_, text) = tasks.all(
      () => if is_shutdown { send_sigterm() } else { shop.add("log info shop.\n") },
      () => {
        wait(2s)
        read_to_end(shop)
      },
    )
    expect text.ends_with(
      if is_shutdown { "=trace\nbye\n" } else { "=trace\nerror bad logger name\n" }
    )
  })
}

test "a shutdown says goodbye, and doesn't wait for idle clients" with scenarios {
  with_server(() => {
    start_watcher("ann")
    _ = start_service("shop")
    since = checkpoint()
    send_sigterm()
    expect since.exit_codes() == [0]
    expect checkpoint().at - since.at < 1000
    for name in ["ann", "shop"] { expect_last_reply(name, "", "bye\n") }
  })
}

test "half a command, half a greeting and silence each get just a bye" with scenarios {
  with_server(() => {
    start_watcher("ann")
    expect send("ann", "sta") == "" and send("typing", "wat") == "" and receive("silent") == ""
    since = checkpoint()
    send_sigterm()
    expect since.exit_codes() == [0]
    for name in ["ann", "typing", "silent"] { expect_last_reply(name, "", "bye\n") }
  })
}

test "a shutdown first sends a watcher what was waiting for it" with scenarios {
  with_server(() => {
    start_watcher("slow", ["watch shop debug"])
    _ = start_service("shop")
    _ = send("shop", numbered_entries("debug", 500))
    (_, text) = tasks.all(
      () => send_sigterm(),
      () => {
        wait(500ms)
        receive("slow")
      },
    )
    expect text.count("log debug ") + dropped_in(text, "debug") == 500
    expect text.ends_with("x\nbye\n")
  })
}

test "a shutdown sends what was waiting to a watcher who has typed half a command" with scenarios {
  with_server(() => {
    // With input still to be handled, the listener holds a short write back until it's flushed.
    slow = start_watcher_behind(8)
    slow.add("sta")
    wait(1s)
    text = shut_down_and_read(slow, delay: each(1s, 2900ms))
    expect text == "{numbered_entries("debug", 8)}bye\n"
  })
}

test "a shutdown sends what was waiting to a watcher whose commands are waiting for room"
    with scenarios {
  with_server(() => {
    slow = start_watcher_behind(30)
    slow.add("stats\n".repeat(5500))
    wait(100ms)
    text = shut_down_and_read(slow, delay: 500ms)
    expect text.count("log debug ") == 30 and text.ends_with("x\nbye\n")
  })
}

test "a shutdown waits only a few seconds for a watcher who isn't reading" with scenarios {
  with_server(() => {
    stuck = start_watcher_behind(30)
    since = checkpoint()
    send_sigterm()
    expect since.exit_codes() == [0]
    expect 3000 <= checkpoint().at - since.at <= 4000
    Net.close(stuck)
  })
}

table Bystander | sent: Str {
  silent        | ""
  half_greeted  | "wat"
  idle_watcher  | "watcher {watcher_token}\n"
  half_command  | "watcher {watcher_token}\nsta"
  unread_stats  | "watcher {watcher_token}\n{"stats\n".repeat(2000)}"
  cut_off       | "watcher {watcher_token}\n{"stats\n".repeat(2000)}{"a".repeat(2000)}"
  idle_service  | "service mail {any_service_token}\n"
  half_line     | "service mail {any_service_token}\nlog info mail a"
  half_trace    | "service mail {any_service_token}\nlog+2 info mail a\nat b\n"
}

type Bystanders = List<Bystander> where it.size <= 3

test "whatever others are doing, a watcher's entries start at a shutdown, with three seconds to read" (
  bystanders: Bystanders,
  is_paused: Bool,
) with scenarios {
  with_server(() => {
    ann = connect_watcher(
      if is_paused { ["watch shop debug", "pause"] } else { ["watch shop debug"] }
    )
    _ = start_service("shop")
    _ = send("shop", numbered_entries("debug", 10))
    _sockets = bystanders.map(bystander => connect(bystander.sent))
    wait(1s)
    since = checkpoint()
    (_, text) = tasks.all(
      () => send_sigterm(),
      () => {
        wait(500ms)
        expect Net.peek(ann) is :has_input
        wait(2400ms)
        read_to_end(ann)
      },
    )
    expect text == "{numbered_entries("debug", 10)}bye\n"
    expect since.exit_codes() == [0] and checkpoint().at - since.at < 10_000
  })
}

type Sender { is_welcomed: Bool, count: EntryCount, finishes: Bool }
type Senders = List<Sender> where it.size <= 4

test "entries that have reached the hub come before a plain bye, in any order of tasks" (
  senders: Senders,
  is_paused: Bool,
) with scenarios {
  with_server(() => {
    start_watcher("ann", if is_paused { ["watch shop info", "pause"] } else { ["watch shop info"] })
    shops = senders.map(sender => if sender.is_welcomed { connect_shop() } else { connect() })
    entry = "log info shop x\n"
    simulate(only: [], () => {
      // Otherwise, what's sent may still be on its way at the signal.
      fake_net.Network.set_faults(fake_net.no_faults)
      for i, sender in senders {
        greeting = if sender.is_welcomed { "" } else { service_greeting() }
        send_at_once(shops[i..i + 1], greeting + entry.repeat(100 * sender.count))
        if sender.finishes { Net.shutdown(shops[i]) }
      }

      send_sigterm()
    })

    expect receive("ann") == entry.repeat(100 * senders.sum(sender => sender.count)) + "bye\n"
  })
}

test "each entry shows its own connection's instance, even if they're sent at once" with scenarios {
  with_server(() => {
    start_watcher("ann", ["watch * info"])
    suffixes: [Str] = ["", "@web-1", "@web-2"]
    for suffix in suffixes { _ = start_service("shop{suffix}") }
    simulate(only: [], () => {
      _ = tasks.map_index(3, i => {
        for line in ["log+1 error shop.db {i}\n", "at {i}\n"] {
          _ = send("shop{suffixes[i]}", line)
        }
      })
    })

    text = receive("ann")
    expect text.lines().size == 6
    for i, suffix in suffixes {
      expect text.contains("log+1 error shop.db{suffix} {i}\n| at {i}\n")
    }
  })
}

test "a watcher can list the services that could log at or below a logger" with scenarios {
  with_server(() => {
    start_watcher("ann")
    expect send("ann", "services\n") == "services\n"
    start_four_services()
    _ = send("twin", "service shop@web-1 {shop_token}\n")
    _ = start_service("shop.db@web-10")
    expect_last_reply("refused", "service shop@web-3 {watcher_token}\n", "error bad token\n")
    expect send("ann", "services\nservices *\n")
      == "services mail@web-2=1 shop=1 shop@web-1=2 shop@web-2=1 shop.db@web-10=1\n".repeat(2)
    expect send("ann", "services shop.cart\n") == "services shop=1 shop@web-1=2 shop@web-2=1\n"
    expect send("ann", "services shpo\n") == "services\n"
    expect send("ann", "services shop@web-1\n") == "error bad logger name\n"

    close("shop@web-1")
    expect_last_reply("shop@web-2", "log info shop@web-1 x\n", "error bad logger name\n")
    expect send("ann", "services shop\n") == "services shop=1 shop@web-1=1 shop.db@web-10=1\n"
    expect send("ann", "levels\n") == "levels\n"
    expect_counts("ann", delivered: 0, dropped: 0)
  })
}

test "a service is listed until its connection ends, however it ends" with scenarios {
  with_server(() => {
    start_watcher("ann")
    _ = start_service("shop@web-1")
    twin = connect_shop("shop@web-1")
    wait(1h)
    expect send("ann", "services\n") == "services shop@web-1=2\n"
    (last_words, ending) = each(
      ("", Ending.resets),
      ("", Ending.finishes),
      ("", Ending.never_reads),
      ("log+1 error shop boom\n", Ending.stalls),
      ("log+100001 error shop boom\n", Ending.stalls),
    )
    twin.add(last_words)
    begin_ending(twin, ending)

    _ = receive("shop@web-1")  // This one reads, and so stays.
    wait(70s)
    expect send("ann", "services\n") == "services shop@web-1=1\n"
  })
}

test "the list is right when services come and go at once" with scenarios {
  with_server(() => {
    start_watcher("ann")
    for i in 0..3 {
      _ = send("old-{i}", "service shop@web-{i % 2} {shop_token}\n")
    }

    simulate(only: [], () => {
      _ = tasks.map_index(3, i => {
        close("old-{i}")
        _ = send("new-{i}", "service shop@web-{i % 2 + 1} {shop_token}\n")
      })
    })

    wait(1s)
    expect send("ann", "services\n") == "services shop@web-1=2 shop@web-2=1\n"
  })
}

test "a list of over 256 KiB comes whole, and doesn't cut off a watcher who is behind"
    with scenarios {
  with_server(() => {
    slow = start_watcher_behind(30)
    words = List.filled_by(900, i => "{"a".repeat(200)}@{i.zero_pad(100)}")
    _replicas = words.map(word => connect(service_greeting(word, any_service_token)))
    wait(5s)
    slow.add("services\nunwatch shop\n")
    expect receive("shop") == "levels shop=off\n"
    wait(5s)
    text = shut_down_and_read(slow)
    expect text.ends_with("x\nbye\n")
    expect text.contains("x\nservices {words.join("=1 ")}=1 shop=1\nok\n")
  })
}

test "a watcher who asks for the list and never reads is hung up on too" with scenarios {
  with_server(() => {
    slow = start_watcher_behind(30)
    slow.add("services\n".repeat(17_000))
    wait(2s)
    expect receive("shop") == "levels shop=off\n"
    expect read_to_end(slow).ends_with("services shop=1\nerror too many unread replies\n")
  })
}

// The last line that each of the four services has been sent since it last read, or "" if none.
fn last_lines() -> List<Text> {
  four_services.map(name => copy (receive(name).lines().last() else ""))
}

test "a watcher can turn on one replica's detail, and gets no other's" with scenarios {
  with_server(() => {
    start_four_services()
    start_watcher("ann", ["watch * warn"])
    expect last_lines()
      == ["levels shop=warn", "levels shop=warn", "levels shop=warn", "levels mail=warn"]
    expect send("ann", "watch shop.db@web-2 debug\n") == "ok\n"
    expect last_lines() == ["", "levels shop=warn shop.db=debug", "", ""]

    for name in four_services[..3] { expect send(name, "log debug shop.db.pool 3 idle\n") == "" }
    expect receive("ann") == "log debug shop.db.pool@web-2 3 idle\n"
    _ = send("shop@web-1", "log+1 error shop.cart boom\nat pay()\n")
    expect receive("ann") == "log+1 error shop.cart@web-1 boom\n| at pay()\n"
    _ = send("shop", "log warn shop slow\n")
    expect receive("ann") == "log warn shop slow\n"
    expect_counts("ann", delivered: 3, dropped: 0)
  })
}

test "the nearest name decides, and at one name the instance's choice does" with scenarios {
  with_server(() => {
    start_four_services()
    start_watcher("ann", [
      "watch * warn",
      "watch *@web-2 debug",
      "watch shop.db error",
      "watch shop.db@web-1 off",
    ])
    expect last_lines() == [
      "levels shop=warn shop.db=off",
      "levels shop=debug shop.db=error",
      "levels shop=warn shop.db=error",
      "levels mail=debug",
    ]
    expect send("ann", "unwatch shop.db\n") == "ok\n"
    expect last_lines() == ["", "levels shop=debug", "levels shop=warn", ""]
    expect send("ann", "levels\n") == "levels *=warn *@web-2=debug shop.db@web-1=off\n"
    expect send("ann", "unwatch *@web-2\n") == "ok\n"
    expect last_lines() == ["", "levels shop=warn", "", "levels mail=warn"]
  })
}

test "a replica that one watcher has turned off still sends what another wants" with scenarios {
  with_server(() => {
    start_four_services()
    start_watcher("ann", ["watch shop debug", "watch shop@web-1 off"])
    start_watcher("bob", ["watch shop.db error"])
    expect last_lines()
      == ["levels shop=off shop.db=error", "levels shop=debug", "levels shop=debug", ""]
    _ = send("shop@web-1", "log error shop.db x\n")
    expect receive("bob") == "log error shop.db@web-1 x\n"
    expect_counts("ann", delivered: 0, dropped: 0)
    close("bob")
    expect last_lines() == ["levels shop=off", "", "", ""]
  })
}

test "a choice waits for its instance, and applies to no other that looks like it" with scenarios {
  with_server(() => {
    start_four_services()
    start_watcher("ann", ["watch shop@web-9 debug"])
    expect last_lines() == ["", "", "", ""]
    expect start_service("shop@web-9") == "levels shop=debug\n"
    close("shop@web-9")
    expect start_service("shop@web-9") == "levels shop=debug\n"
    for name in ["shop@Web-9", "shop@web-9.eu"] {
      expect start_service(name) == "levels shop=off\n"
    }

    close("ann")
    expect receive("shop@web-9") == "levels shop=off\n"
  })
}

test "each replica ends up with the right levels when watchers act at once" with scenarios {
  with_server(() => {
    start_four_services()
    for i in 0..3 { start_watcher("watcher-{i}", ["watch *@web-{2 - i} trace"]) }
    simulate(only: [], () => {
      _ = tasks.map_index(3, i => {
        if i == 0 { return close("watcher-0") }
        expect send("watcher-{i}", "unwatch *@web-{2 - i}\nwatch shop.n{i}@web-{i} info\n")
          == "ok\nok\n"
      })
    })

    expect last_lines()
      == ["levels shop=off shop.n1=info", "levels shop=off shop.n2=info", "", "levels mail=off"]
  })
}

const web_1 = "shop@web-1"

fn start_web_1_and_ann() {
  _ = start_service(web_1)
  start_watcher("ann", ["watch shop info"])
  expect receive(web_1) == "levels shop=info\n"
}

test "entries wait during a pause, and come in order after it" with scenarios {
  with_server(() => {
    start_web_1_and_ann()
    expect send("ann", "pause\n") == "ok\n"
    expect send(web_1, "log info shop one\nlog+1 error shop.cart boom\nat pay()\n") == ""
    expect send(web_1, "log debug shop unwanted\n") == ""
    expect receive("ann") == ""
    expect send("ann", "stats\n") == "stats matched=2 delivered=0 waiting=2 dropped=0\n"
    expect send("ann", "resume\n")
      == "ok\nlog info shop@web-1 one\nlog+1 error shop.cart@web-1 boom\n| at pay()\n"
    expect send(web_1, "log warn shop two\n") == ""
    expect receive("ann") == "log warn shop@web-1 two\n"
    expect_counts("ann", delivered: 3, dropped: 0)
    expect receive(web_1) == ""
  })
}

test "other commands work during a pause, and don't end it" with scenarios {
  with_server(() => {
    start_web_1_and_ann()
    expect send("ann", "pause\n") == "ok\n"
    expect send(web_1, "log info shop.cart one\n") == ""
    expect send("ann", "unwatch shop\n") == "ok\n"
    expect receive(web_1) == "levels shop=off\n"
    expect send("ann", "watch shop.db@web-1 debug\n") == "ok\n"
    expect receive(web_1) == "levels shop=off shop.db=debug\n"
    expect send(web_1, "log info shop.cart two\nlog debug shop.db three\n") == ""
    expect send("ann", "levels\n") == "levels shop.db@web-1=debug\n"
    expect send("ann", "services\n") == "services shop@web-1=1\n"
    expect send("ann", "resume\n")
      == "ok\nlog info shop.cart@web-1 one\nlog debug shop.db@web-1 three\n"
  })
}

test "pause and resume can be repeated, and take no argument" with scenarios {
  with_server(() => {
    start_web_1_and_ann()
    expect send("ann", "resume\npause\npause\n") == "ok\nok\nok\n"
    _ = send(web_1, "log info shop one\n")
    expect send("ann", "resume now\n") == usage_error
    expect send("ann", "resume\n") == "ok\nlog info shop@web-1 one\n"
    expect send("ann", "pause 10\n") == usage_error
    _ = send(web_1, "log info shop two\n")
    expect receive("ann") == "log info shop@web-1 two\n"
  })
}

test "a pause is one connection's, and one who leaves during it gets no entry" with scenarios {
  with_server(() => {
    _ = start_service(web_1)
    ann = connect_watcher(["watch shop info", "pause"])
    expect receive(web_1) == "levels shop=info\n"
    start_watcher("bob", ["watch shop warn"])
    expect send(web_1, "log warn shop one\n") == ""
    expect receive("bob") == "log warn shop@web-1 one\n"
    Net.shutdown(ann)
    expect receive(web_1) == "levels shop=warn\n"
    expect read_to_end(ann) == ""
  })
}

test "a pause can last as long as the watcher likes" with scenarios {
  with_server(() => {
    start_web_1_and_ann()
    expect send("ann", "pause\n") == "ok\n"
    _ = send(web_1, "log info shop one\n")
    wait(each(5m, 2h))
    expect send("ann", "resume\n") == "ok\nlog info shop@web-1 one\n"
  })
}

test "a shutdown ends a pause, even if a command is half typed" with scenarios {
  with_server(() => {
    start_web_1_and_ann()
    expect send("ann", "pause\n{each("", "resu")}") == "ok\n"
    _ = send(web_1, "log error shop last\n")
    send_sigterm()
    expect_last_reply("ann", "", "log error shop@web-1 last\nbye\n")
  })
}

test "a paused watcher hears of losses only with its stats, or when it resumes" with scenarios {
  with_server(() => {
    start_web_1_and_ann()
    expect send("ann", "pause\n") == "ok\n"
    too_large = "log warn shop {"x".repeat(256 << 10)}\n"
    _ = send(web_1, "log info shop one\n{too_large}")
    expect send("ann", "levels\npause\n") == "levels shop=info\nok\n"
    expect send("ann", "stats\n")
      == "dropped 1 warn=1\nstats matched=2 delivered=0 waiting=1 dropped=1\n"
    _ = send(web_1, too_large.repeat(2))
    expect send("ann", "resume\n") == "ok\ndropped 2 warn=2\nlog info shop@web-1 one\n"
  })
}

test "a pause that overfills a backlog costs the least severe entries, and delays nobody"
    with scenarios {
  with_server(() => {
    start_watcher("ann", ["watch shop debug", "pause"])
    start_watcher("bob", ["watch shop fatal"])
    _ = start_service("shop")
    last = "log fatal shop down\n"
    expect send("shop", numbered_entries("error", 100) + numbered_entries("debug", 500) + last)
      == ""
    expect receive("bob") == last
    wait(5m)
    expect receive("ann") == "" and receive("shop") == ""

    text = send("ann", "resume\n")
    kept = numbered_entries("debug", 500).trim_prefix(numbered_entries("debug", 187))
    expect text == "ok\ndropped 187 debug=187\n{numbered_entries("error", 100)}{kept}{last}"
  })
}

test "a pause during a stuck write comes after what was on its way, and holds the rest"
    with scenarios {
  with_server(() => {
    slow = start_watcher_behind(30)
    slow.add("pause\n")
    wait(1s)
    text = read_arrived(slow)
    count = text.count("log debug ")
    expect 0 < count < 30 and text == "{numbered_entries("debug", count)}ok\n"
    slow.add("resume\n")
    expect read_arrived(slow)
      == "ok\n" + numbered_entries("debug", 30).trim_prefix(numbered_entries("debug", count))
  })
}

test "a paused watcher who is cut off gets no entry, and the next starts unpaused" with scenarios {
  with_server(() => {
    start_web_1_and_ann()
    expect send("ann", "pause\n") == "ok\n"
    _ = send(web_1, "log info shop one\n")
    expect_last_reply("ann", "a".repeat(2000), "error line too long\n")
    expect receive(web_1) == "levels shop=off\n"
    start_watcher("again", ["watch shop info"])
    _ = send(web_1, "log info shop two\n")
    expect receive("again") == "log info shop@web-1 two\n"
  })
}

test "a watcher who pauses in the middle of a burst holds up no service" with scenarios {
  with_small_backlogs(() => {
    ann = connect_watcher(["watch * debug"])
    shops = connect_shops(6)
    entries = "log debug shop {"x".repeat(1000)}\n".repeat(3)
    simulate(only: [], () => {
      earlier = each(0..=6)
      send_at_once(shops[..earlier], entries)
      expect Net.write_some(ann, "pause\n") == :sent(6)
      send_at_once(shops[earlier..], entries)
      wait(10s)
    })

    _ = read_arrived(ann)
    ann.add("stats\n")
    expect field(read_arrived(ann), "matched") == 18
  })
}

// Takes what a watcher got as it paused and resumed in turn, and checks that nothing came during a
// pause. Returns the text without the `ok`s.
fn without_pauses(text: Str) -> Text {
  parts = text.split_text("ok\n").list()
  for i, part in parts { expect i % 2 == 0 or part.is_empty() }
  for part in parts { expect not part.starts_with("| ") }
  parts.join("")
}

test "watchers who pause while services send get nothing meanwhile, and the same in the end"
    with scenarios {
  with_server(() => {
    watchers = List.filled_by(3, _ => connect_watcher(["watch shop debug"]))

    // The long frames fill the watchers' sockets.
    frame = "x".repeat(each(1, 20_000))
    shops = connect_shops(2)
    simulate(only: [], () => {
      _ = tasks.map_index(4, i => {
        for turn in 0..4 {
          if i < 2 {
            shops[i].add("log+1 {["debug", "error"][i]} shop {turn}\n{frame}\n")
          } else {
            watchers[i - 1].add(["pause\n", "resume\n"][turn % 2])
          }

          wait(10ms)
        }
      })

      wait(10s)
    })

    unpaused = read_arrived(watchers[0])
    expect unpaused.count("log+1 ") == 8
    for socket in watchers[1..] {
      text = read_arrived(socket)
      expect text.count("ok\n") == 4 and without_pauses(text) == unpaused
    }

    for shop in shops { expect read_arrived(shop) == "ok\nlevels shop=debug\n" }
  })
}

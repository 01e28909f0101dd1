// Starts the real main on a simulated network and clock, and tests the settings that it starts
// with. The tests of a running hub are in scenes/, in a file for each topic.
import shlex
import server/scenarios
import ./scenes/helpers { any_service_token, send, shop_token, start_watcher, watcher_token }

const usual_settings: [Str] = [
  "--listen",
  "127.0.0.1:8090",
  "SERVICE_TOKENS=*:{any_service_token},shop:{shop_token}",
  "WATCHER_TOKENS=ann:{watcher_token}",
]

const name_rule = "a name is *, or up to 200 bytes in up to 16 parts joined by dots"

table NamePiece | spelling: Str {
  letter        | "a"
  part          | ".B-1_$"
  eight_parts   | "a.a.a.a.a.a.a.a"
  fifty_letters | "abcdefghijabcdefghijabcdefghijabcdefghijabcdefghij"
  dot           | "."
  star          | "*"
  space         | " "
  accent        | "é"
}

type NamePieces = List<NamePiece> where it.size <= 6

pub fn with_server(scenario: fn()) { scenarios.run(main, settings: usual_settings, scenario) }

// A backlog here holds less than a socket does. So in a burst that fits in the socket, the watcher
// takes each write at once, and any loss is the hub's doing.
pub fn with_small_backlogs(scenario: fn()) {
  scenarios.run(main_with_small_backlogs, settings: usual_settings, scenario)
}

fn main_with_small_backlogs() -> u8 {
  run(4 << 10, room.places_that_fit()) catch _ { return 1 }
  0
}

// The hub has the memory to read just one large entry at a time.
pub fn with_one_place(scenario: fn()) {
  scenarios.run(main_with_one_place, settings: usual_settings, scenario)
}

fn main_with_one_place() -> u8 {
  run(hub.backlog_capacity, large_entries: 1) catch _ { return 1 }
  0
}

// Starts a hub whose SERVICE_TOKENS gives `shop_token` this name, beside a good pair.
fn start_hub_with(name: Str) -> scenarios.HostProcess {
  services = shlex.quote("pay:{any_service_token},{name}:{shop_token}")
  scenarios.start_command(
    "SERVICE_TOKENS={services} WATCHER_TOKENS=ann:{watcher_token} --listen 127.0.0.1:8090"
  )
}

fn signs_in(connection: Str, name: Str) -> Bool {
  send(connection, "service {name} {shop_token}\n") == "ok\nlevels {name}=off\n"
}

test "a bad name for a service's token stops the hub, and isn't quoted" with scenarios {
  name: Text = each(
    "shop.*",
    "shop.",
    "shop..db",
    "shop db",
    "a".repeat(201),
    "a.".repeat(16) + "a",
    "a+secret/in+the/wrong+place=",
    "a".repeat(300),
    "",
  )
  scenarios.run(main, autostart: false, () => {
    process = start_hub_with(name)
    expect process.wait_for_exit(1s) == 2 and process.stdout() == ""
    expect process.stderr().contains("SERVICE_TOKENS: {name_rule}")
    for part in ["pay", any_service_token, name, shop_token] {
      expect part.is_empty() or not process.stderr().contains(part)
    }
  })
}

test "the hub starts with just the token names that a service can sign in under" (
  pieces: NamePieces,
) with scenarios {
  name = pieces.map(piece => piece.spelling).join("")
  scenarios.run(main, autostart: false, () => {
    open_to_all = start_hub_with("*")
    expect open_to_all.wait_for_exit(1s) is none
    is_usable = signs_in("first", name)
    open_to_all.signal(:term)
    expect open_to_all.wait_for_exit(5s) == 0

    exit_code = start_hub_with(name).wait_for_exit(1s)
    expect if is_usable { exit_code is none and signs_in("second", name) } else { exit_code == 2 }
  })
}

test "a service's token can be for * or any logger, and a watcher's for anyone" with scenarios {
  with_server(() => {
    scenarios.start([
      "SERVICE_TOKENS=*:{any_service_token},shop.db:{shop_token}",
      "WATCHER_TOKENS=ann@example:{watcher_token}",
    ])
    expect send("a", "service mail {any_service_token}\n") == "ok\nlevels mail=off\n"
    expect send("b", "service shop.db {shop_token}\n") == "ok\nlevels shop.db=off\n"
    start_watcher("ann")
  })
}

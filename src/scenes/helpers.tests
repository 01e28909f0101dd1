// The clients that scenes in more than one file use. A named connection reads whatever has arrived
// each time that it sends. A plain socket is for a client who has to read late, or not at all.
import net
import tasks
import server/scenarios { send_sigterm, wait, write_bytes }

pub const any_service_token = "any-service-0123456789"
pub const shop_token = "shop-only-0123456789"
pub const watcher_token = "watcher-0123456789"
pub const usage_error = "error the commands are: watch LOGGER[@INSTANCE] LEVEL, unwatch LOGGER[@INSTANCE], levels, stats, services [LOGGER], pause, resume\n"

// Sends text on the named connection, which stays open, and returns what arrives within a second.
pub fn send(connection: Str, text: Str) -> Text {
  write_bytes(connection, text, 1s).bytes().utf8_lossy()
}

pub fn receive(connection: Str) -> Text { send(connection, "") }

pub fn expect_last_reply(connection: Str, text: Str, expected: Str) {
  reply = write_bytes(connection, text, 1s)
  expect reply.bytes().utf8_lossy() == expected
  expect reply.is_closed()
}

// Checks that a watcher has nothing more to read, and has these counts.
pub fn expect_counts(connection: Str, delivered: Int, dropped: Int) {
  expect send(connection, "stats\n")
    == "stats matched={delivered + dropped} delivered={delivered} waiting=0 dropped={dropped}\n"
}

pub fn start_watcher(connection: Str, commands: [Str] = []) {
  expect send(connection, "watcher {watcher_token}\n") == "ok\n"
  for command in commands { expect send(connection, "{command}\n") == "ok\n" }
}

// Signs in on a connection that's named after the service, and returns the first levels line.
pub fn start_service(name: Str) -> Text {
  reply = send(name, "service {name} {any_service_token}\n")
  reply.strip_prefix("ok\n") else panic("{name} wasn't let in")
}

pub const four_services: [Str] = ["shop@web-1", "shop@web-2", "shop", "mail@web-2"]

pub fn start_four_services() {
  for name in four_services { _ = start_service(name) }
}

pub const web_1 = "shop@web-1"

pub fn start_web_1_and_ann() {
  _ = start_service(web_1)
  start_watcher("ann", ["watch shop info"])
  expect receive(web_1) == "levels shop=info\n"
}

// Opens a plain socket, and sends `text`.
pub fn connect(text: Str = "") -> net.Conn {
  socket = net.connect("127.0.0.1", scenarios.port)
  if not text.is_empty() { socket.add(text) }
  socket
}

// Returns what has arrived on a plain socket, once the hub has had a moment to act.
pub fn read_arrived(socket: net.Conn) -> Text {
  var bytes = List<u8>()
  while tasks.limit_waits(10ms, () => Net.read(socket, edit bytes, 1 << 16)) is :ok(_) {}
  bytes.utf8_lossy()
}

// Returns all that arrives until the hub closes the connection, which it mustn't reset.
pub fn read_to_end(socket: net.Conn) -> Text {
  var bytes = List<u8>()
  while tasks.limit_waits(5s, () => socket.next()) is some(more) { bytes.append(more) }
  bytes.utf8_lossy()
}

// Sends SIGTERM, and returns all that a client gets if it starts reading `delay` later.
pub fn shut_down_and_read(socket: net.Conn, delay: Duration = 0s) -> Text {
  (_, text) = tasks.all(
    () => send_sigterm(),
    () => {
      wait(delay)
      read_to_end(socket)
    },
  )
  text
}

pub fn send_at_once(shops: [net.Conn], entries: Str) {
  for shop in shops { expect Net.write_some(shop, entries) == :sent(entries.size) }
}

pub fn service_greeting(name: Str = "shop", token: Str = shop_token) -> Text {
  "service {name} {token}\n"
}

// Signs in on a plain socket, and reads the welcome.
pub fn connect_shop(name: Str = "shop") -> net.Conn {
  shop = connect(service_greeting(name))
  expect read_arrived(shop).starts_with("ok\nlevels ")
  shop
}

// These sign in all at once, and leave their welcomes unread.
pub fn connect_shops(count: Size) -> List<net.Conn> {
  shops = List.filled_by(count, _ => connect(service_greeting()))
  wait(1s)
  shops
}

// Signs in on a plain socket, sends the commands and reads each `ok`.
pub fn connect_watcher(commands: [Str]) -> net.Conn {
  socket = connect("watcher {watcher_token}\n{commands.join("\n")}\n")
  expect read_arrived(socket) == "ok\n".repeat(1 + commands.size)
  socket
}

// A watcher of shop's debug entries who has been sent `count` numbered ones, and has read none.
pub fn start_watcher_behind(count: Size) -> net.Conn {
  socket = connect_watcher(["watch shop debug"])
  expect start_service("shop") == "levels shop=debug\n"
  expect send("shop", numbered_entries("debug", count)) == ""
  socket
}

// Has the hub write more `levels` lines to shop than its socket can hold.
pub fn fill_socket_of_shop() {
  start_watcher("filler")
  for i in 0..40 {
    _ = send("filler", "watch shop.{"x".repeat(150)}{i} trace\n")
  }
}

// What can end the connection of one of shop's services.
pub type Ending = finishes | resets | stalls | never_reads | shutdown

// A service that stalls or never reads is cut off only once its minute has passed.
pub fn begin_ending(shop: net.Conn, ending: Ending) {
  match ending {
    :finishes => Net.shutdown(shop)
    :resets => net.reset(shop)
    :stalls => {}
    :never_reads => fill_socket_of_shop()
    :shutdown => send_sigterm()
  }
}

// `count` entries of 10 KB, numbered from 0. A backlog holds about 400 of them.
pub fn numbered_entries(level: Str, count: Size) -> Text {
  List.filled_by(count, i => "log {level} shop {i} {"x".repeat(10_000)}\n").join("")
}

pub type EntryCount = Int where 1 <= it <= 3

// The total of the `dropped` lines for one level.
pub fn dropped_in(text: Str, level: Str) -> Int {
  text.lines().filter(line => line.starts_with("dropped ")).sum(line => {
    line.words().filter_map(word => word.strip_prefix("{level}=")?.to_int()).sum()
  })
}

// The number after `key=` in a line.
pub fn field(line: Str, key: Str) -> Int {
  line.words().filter_map(word => word.strip_prefix("{key}=")?.to_int()).first()
    else panic("no {key}")
}

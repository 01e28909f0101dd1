// What clients get between SIGTERM and `bye`.
import fake_net
import tasks
import server/scenarios { checkpoint, send_sigterm, wait }
import ../main { with_server }
import ./helpers {
  EntryCount, any_service_token, connect, connect_shop, connect_watcher, dropped_in,
  expect_last_reply, fill_socket_of_shop, numbered_entries, read_to_end, receive, send,
  send_at_once, service_greeting, shut_down_and_read, start_service, start_watcher,
  start_watcher_behind, start_web_1_and_ann, watcher_token, web_1,
}

table Bystander | sent: Str {
  silent        | ""
  half_greeted  | "wat"
  idle_watcher  | "watcher {watcher_token}\n"
  half_command  | "watcher {watcher_token}\nsta"
  unread_stats  | "watcher {watcher_token}\n{"stats\n".repeat(2000)}"
  cut_off       | "watcher {watcher_token}\n{"stats\n".repeat(2000)}{"a".repeat(2000)}"
  idle_service  | "service mail {any_service_token}\n"
  half_line     | "service mail {any_service_token}\nlog info mail a"
  half_trace    | "service mail {any_service_token}\nlog+2 info mail a\nat b\n"
}

type Bystanders = List<Bystander> where it.size <= 3
type Sender { is_welcomed: Bool, count: EntryCount, finishes: Bool }
type Senders = List<Sender> where it.size <= 4

test "a shutdown says goodbye, and doesn't wait for idle clients" with scenarios {
  with_server(() => {
    start_watcher("ann")
    _ = start_service("shop")
    since = checkpoint()
    send_sigterm()
    expect since.exit_codes() == [0]
    expect checkpoint().at - since.at < 1000
    for name in ["ann", "shop"] { expect_last_reply(name, "", "bye\n") }
  })
}

test "half a command, half a greeting and silence each get just a bye" with scenarios {
  with_server(() => {
    start_watcher("ann")
    expect send("ann", "sta") == "" and send("typing", "wat") == "" and receive("silent") == ""
    since = checkpoint()
    send_sigterm()
    expect since.exit_codes() == [0]
    for name in ["ann", "typing", "silent"] { expect_last_reply(name, "", "bye\n") }
  })
}

test "a shutdown first sends a watcher what was waiting for it" with scenarios {
  with_server(() => {
    start_watcher("slow", ["watch shop debug"])
    _ = start_service("shop")
    _ = send("shop", numbered_entries("debug", 500))
    (_, text) = tasks.all(
      () => send_sigterm(),
      () => {
        wait(500ms)
        receive("slow")
      },
    )
    expect text.count("log debug ") + dropped_in(text, "debug") == 500
    expect text.ends_with("x\nbye\n")
  })
}

test "a shutdown sends what was waiting to a watcher who has typed half a command" with scenarios {
  with_server(() => {
    // With input still to be handled, the listener holds a short write back until it's flushed.
    slow = start_watcher_behind(8)
    slow.add("sta")
    wait(1s)
    text = shut_down_and_read(slow, delay: each(1s, 2900ms))
    expect text == "{numbered_entries("debug", 8)}bye\n"
  })
}

test "a shutdown sends what was waiting to a watcher whose commands are waiting for room"
    with scenarios {
  with_server(() => {
    slow = start_watcher_behind(30)
    slow.add("stats\n".repeat(5500))
    wait(100ms)
    text = shut_down_and_read(slow, delay: 500ms)
    expect text.count("log debug ") == 30 and text.ends_with("x\nbye\n")
  })
}

test "a shutdown ends a pause, even if a command is half typed" with scenarios {
  with_server(() => {
    start_web_1_and_ann()
    expect send("ann", "pause\n{each("", "resu")}") == "ok\n"
    _ = send(web_1, "log error shop last\n")
    send_sigterm()
    expect_last_reply("ann", "", "log error shop@web-1 last\nbye\n")
  })
}

test "a shutdown waits only a few seconds for a watcher who isn't reading" with scenarios {
  with_server(() => {
    stuck = start_watcher_behind(30)
    since = checkpoint()
    send_sigterm()
    expect since.exit_codes() == [0]
    expect 3000 <= checkpoint().at - since.at <= 4000
    Net.close(stuck)
  })
}

test "a service that ends during a stuck write gets whole lines, and then its goodbye"
    with scenarios {
  with_server(() => {
    shop = connect_shop()
    fill_socket_of_shop()
    is_shutdown = each(false, true)
    (_, text) = tasks.all(
      () => if is_shutdown { send_sigterm() } else { shop.add("log info shop.\n") },
      () => {
        wait(2s)
        read_to_end(shop)
      },
    )
    expect text.ends_with(
      if is_shutdown { "=trace\nbye\n" } else { "=trace\nerror bad logger name\n" }
    )
  })
}

test "whatever others are doing, a watcher's entries start at a shutdown, with three seconds to read" (
  bystanders: Bystanders,
  is_paused: Bool,
) with scenarios {
  with_server(() => {
    ann = connect_watcher(
      if is_paused { ["watch shop debug", "pause"] } else { ["watch shop debug"] }
    )
    _ = start_service("shop")
    _ = send("shop", numbered_entries("debug", 10))
    _sockets = bystanders.map(bystander => connect(bystander.sent))
    wait(1s)
    since = checkpoint()
    (_, text) = tasks.all(
      () => send_sigterm(),
      () => {
        wait(500ms)
        expect Net.peek(ann) is :has_input
        wait(2400ms)
        read_to_end(ann)
      },
    )
    expect text == "{numbered_entries("debug", 10)}bye\n"
    expect since.exit_codes() == [0] and checkpoint().at - since.at < 10_000
  })
}

test "entries that have reached the hub come before a plain bye, in any order of tasks" (
  senders: Senders,
  is_paused: Bool,
) with scenarios {
  with_server(() => {
    start_watcher("ann", if is_paused { ["watch shop info", "pause"] } else { ["watch shop info"] })
    shops = senders.map(sender => if sender.is_welcomed { connect_shop() } else { connect() })
    entry = "log info shop x\n"
    simulate(only: [], () => {
      // Otherwise, what's sent may still be on its way at the signal.
      fake_net.Network.set_faults(fake_net.no_faults)
      for i, sender in senders {
        greeting = if sender.is_welcomed { "" } else { service_greeting() }
        send_at_once(shops[i..i + 1], greeting + entry.repeat(100 * sender.count))
        if sender.finishes { Net.shutdown(shops[i]) }
      }

      send_sigterm()
    })

    expect receive("ann") == entry.repeat(100 * senders.sum(sender => sender.count)) + "bye\n"
  })
}

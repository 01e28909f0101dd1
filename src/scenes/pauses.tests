// The `pause` and `resume` commands.
import tasks
import server/scenarios { wait }
import ../main { with_server, with_small_backlogs }
import ./helpers {
  connect_shops, connect_watcher, expect_counts, expect_last_reply, field, numbered_entries,
  read_arrived, read_to_end, receive, send, send_at_once, start_service, start_watcher,
  start_watcher_behind, start_web_1_and_ann, usage_error, web_1,
}

// Takes what a watcher got as it paused and resumed in turn, and checks that nothing came during a
// pause. Returns the text without the `ok`s.
fn without_pauses(text: Str) -> Text {
  parts = text.split_text("ok\n").list()
  for i, part in parts { expect i % 2 == 0 or part.is_empty() }
  for part in parts { expect not part.starts_with("| ") }
  parts.join("")
}

test "entries wait during a pause, and come in order after it" with scenarios {
  with_server(() => {
    start_web_1_and_ann()
    expect send("ann", "pause\n") == "ok\n"
    expect send(web_1, "log info shop one\nlog+1 error shop.cart boom\nat pay()\n") == ""
    expect send(web_1, "log debug shop unwanted\n") == ""
    expect receive("ann") == ""
    expect send("ann", "stats\n") == "stats matched=2 delivered=0 waiting=2 dropped=0\n"
    expect send("ann", "resume\n")
      == "ok\nlog info shop@web-1 one\nlog+1 error shop.cart@web-1 boom\n| at pay()\n"
    expect send(web_1, "log warn shop two\n") == ""
    expect receive("ann") == "log warn shop@web-1 two\n"
    expect_counts("ann", delivered: 3, dropped: 0)
    expect receive(web_1) == ""
  })
}

test "other commands work during a pause, and don't end it" with scenarios {
  with_server(() => {
    start_web_1_and_ann()
    expect send("ann", "pause\n") == "ok\n"
    expect send(web_1, "log info shop.cart one\n") == ""
    expect send("ann", "unwatch shop\n") == "ok\n"
    expect receive(web_1) == "levels shop=off\n"
    expect send("ann", "watch shop.db@web-1 debug\n") == "ok\n"
    expect receive(web_1) == "levels shop=off shop.db=debug\n"
    expect send(web_1, "log info shop.cart two\nlog debug shop.db three\n") == ""
    expect send("ann", "levels\n") == "levels shop.db@web-1=debug\n"
    expect send("ann", "services\n") == "services shop@web-1=1\n"
    expect send("ann", "resume\n")
      == "ok\nlog info shop.cart@web-1 one\nlog debug shop.db@web-1 three\n"
  })
}

test "pause and resume can be repeated, and take no argument" with scenarios {
  with_server(() => {
    start_web_1_and_ann()
    expect send("ann", "resume\npause\npause\n") == "ok\nok\nok\n"
    _ = send(web_1, "log info shop one\n")
    expect send("ann", "resume now\n") == usage_error
    expect send("ann", "resume\n") == "ok\nlog info shop@web-1 one\n"
    expect send("ann", "pause 10\n") == usage_error
    _ = send(web_1, "log info shop two\n")
    expect receive("ann") == "log info shop@web-1 two\n"
  })
}

test "a pause is one connection's, and one who leaves during it gets no entry" with scenarios {
  with_server(() => {
    _ = start_service(web_1)
    ann = connect_watcher(["watch shop info", "pause"])
    expect receive(web_1) == "levels shop=info\n"
    start_watcher("bob", ["watch shop warn"])
    expect send(web_1, "log warn shop one\n") == ""
    expect receive("bob") == "log warn shop@web-1 one\n"
    Net.shutdown(ann)
    expect receive(web_1) == "levels shop=warn\n"
    expect read_to_end(ann) == ""
  })
}

test "a pause can last as long as the watcher likes" with scenarios {
  with_server(() => {
    start_web_1_and_ann()
    expect send("ann", "pause\n") == "ok\n"
    _ = send(web_1, "log info shop one\n")
    wait(each(5m, 2h))
    expect send("ann", "resume\n") == "ok\nlog info shop@web-1 one\n"
  })
}

test "a paused watcher hears of losses only with its stats, or when it resumes" with scenarios {
  with_server(() => {
    start_web_1_and_ann()
    expect send("ann", "pause\n") == "ok\n"
    too_large = "log warn shop {"x".repeat(256 << 10)}\n"
    _ = send(web_1, "log info shop one\n{too_large}")
    expect send("ann", "levels\npause\n") == "levels shop=info\nok\n"
    expect send("ann", "stats\n")
      == "dropped 1 warn=1\nstats matched=2 delivered=0 waiting=1 dropped=1\n"
    _ = send(web_1, too_large.repeat(2))
    expect send("ann", "resume\n") == "ok\ndropped 2 warn=2\nlog info shop@web-1 one\n"
  })
}

test "a pause that overfills a backlog costs the least severe entries, and delays nobody"
    with scenarios {
  with_server(() => {
    start_watcher("ann", ["watch shop debug", "pause"])
    start_watcher("bob", ["watch shop fatal"])
    _ = start_service("shop")
    last = "log fatal shop down\n"
    expect send("shop", numbered_entries("error", 100) + numbered_entries("debug", 500) + last)
      == ""
    expect receive("bob") == last
    wait(5m)
    expect receive("ann") == "" and receive("shop") == ""

    text = send("ann", "resume\n")
    kept = numbered_entries("debug", 500).trim_prefix(numbered_entries("debug", 187))
    expect text == "ok\ndropped 187 debug=187\n{numbered_entries("error", 100)}{kept}{last}"
  })
}

test "a pause during a stuck write comes after what was on its way, and holds the rest"
    with scenarios {
  with_server(() => {
    slow = start_watcher_behind(30)
    slow.add("pause\n")
    wait(1s)
    text = read_arrived(slow)
    count = text.count("log debug ")
    expect 0 < count < 30 and text == "{numbered_entries("debug", count)}ok\n"
    slow.add("resume\n")
    expect read_arrived(slow)
      == "ok\n" + numbered_entries("debug", 30).trim_prefix(numbered_entries("debug", count))
  })
}

test "a paused watcher who is cut off gets no entry, and the next starts unpaused" with scenarios {
  with_server(() => {
    start_web_1_and_ann()
    expect send("ann", "pause\n") == "ok\n"
    _ = send(web_1, "log info shop one\n")
    expect_last_reply("ann", "a".repeat(2000), "error line too long\n")
    expect receive(web_1) == "levels shop=off\n"
    start_watcher("again", ["watch shop info"])
    _ = send(web_1, "log info shop two\n")
    expect receive("again") == "log info shop@web-1 two\n"
  })
}

test "a watcher who pauses in the middle of a burst holds up no service" with scenarios {
  with_small_backlogs(() => {
    ann = connect_watcher(["watch * debug"])
    shops = connect_shops(6)
    entries = "log debug shop {"x".repeat(1000)}\n".repeat(3)
    simulate(only: [], () => {
      earlier = each(0..=6)
      send_at_once(shops[..earlier], entries)
      expect Net.write_some(ann, "pause\n") == :sent(6)
      send_at_once(shops[earlier..], entries)
      wait(10s)
    })

    _ = read_arrived(ann)
    ann.add("stats\n")
    expect field(read_arrived(ann), "matched") == 18
  })
}

test "watchers who pause while services send get nothing meanwhile, and the same in the end"
    with scenarios {
  with_server(() => {
    watchers = List.filled_by(3, _ => connect_watcher(["watch shop debug"]))

    // The long frames fill the watchers' sockets.
    frame = "x".repeat(each(1, 20_000))
    shops = connect_shops(2)
    simulate(only: [], () => {
      _ = tasks.map_index(4, i => {
        for turn in 0..4 {
          if i < 2 {
            shops[i].add("log+1 {["debug", "error"][i]} shop {turn}\n{frame}\n")
          } else {
            watchers[i - 1].add(["pause\n", "resume\n"][turn % 2])
          }

          wait(10ms)
        }
      })

      wait(10s)
    })

    unpaused = read_arrived(watchers[0])
    expect unpaused.count("log+1 ") == 8
    for socket in watchers[1..] {
      text = read_arrived(socket)
      expect text.count("ok\n") == 4 and without_pauses(text) == unpaused
    }

    for shop in shops { expect read_arrived(shop) == "ok\nlevels shop=debug\n" }
  })
}

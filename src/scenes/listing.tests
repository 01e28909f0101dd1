// The `services` command.
import tasks
import server/scenarios { close, wait }
import ../main { with_server }
import ./helpers {
  Ending, any_service_token, begin_ending, connect, connect_shop, expect_counts, expect_last_reply,
  read_to_end, receive, send, service_greeting, shop_token, shut_down_and_read, start_four_services,
  start_service, start_watcher, start_watcher_behind, watcher_token,
}

test "a watcher can list the services that could log at or below a logger" with scenarios {
  with_server(() => {
    start_watcher("ann")
    expect send("ann", "services\n") == "services\n"
    start_four_services()
    _ = send("twin", "service shop@web-1 {shop_token}\n")
    _ = start_service("shop.db@web-10")
    expect_last_reply("refused", "service shop@web-3 {watcher_token}\n", "error bad token\n")
    expect send("ann", "services\nservices *\n")
      == "services mail@web-2=1 shop=1 shop@web-1=2 shop@web-2=1 shop.db@web-10=1\n".repeat(2)
    expect send("ann", "services shop.cart\n") == "services shop=1 shop@web-1=2 shop@web-2=1\n"
    expect send("ann", "services shpo\n") == "services\n"
    expect send("ann", "services shop@web-1\n") == "error bad logger name\n"

    close("shop@web-1")
    expect_last_reply("shop@web-2", "log info shop@web-1 x\n", "error bad logger name\n")
    expect send("ann", "services shop\n") == "services shop=1 shop@web-1=1 shop.db@web-10=1\n"
    expect send("ann", "levels\n") == "levels\n"
    expect_counts("ann", delivered: 0, dropped: 0)
  })
}

test "a service is listed until its connection ends, however it ends" with scenarios {
  with_server(() => {
    start_watcher("ann")
    _ = start_service("shop@web-1")
    twin = connect_shop("shop@web-1")
    wait(1h)
    expect send("ann", "services\n") == "services shop@web-1=2\n"
    (last_words, ending) = each(
      ("", Ending.resets),
      ("", Ending.finishes),
      ("", Ending.never_reads),
      ("log+1 error shop boom\n", Ending.stalls),
      ("log+100001 error shop boom\n", Ending.stalls),
    )
    twin.add(last_words)
    begin_ending(twin, ending)

    _ = receive("shop@web-1")  // This one reads, and so stays.
    wait(70s)
    expect send("ann", "services\n") == "services shop@web-1=1\n"
  })
}

test "the list is right when services come and go at once" with scenarios {
  with_server(() => {
    start_watcher("ann")
    for i in 0..3 {
      _ = send("old-{i}", "service shop@web-{i % 2} {shop_token}\n")
    }

    simulate(only: [], () => {
      _ = tasks.map_index(3, i => {
        close("old-{i}")
        _ = send("new-{i}", "service shop@web-{i % 2 + 1} {shop_token}\n")
      })
    })

    wait(1s)
    expect send("ann", "services\n") == "services shop@web-1=2 shop@web-2=1\n"
  })
}

test "a list of over 256 KiB comes whole, and doesn't cut off a watcher who is behind"
    with scenarios {
  with_server(() => {
    slow = start_watcher_behind(30)
    words = List.filled_by(900, i => "{"a".repeat(200)}@{i.zero_pad(100)}")
    _replicas = words.map(word => connect(service_greeting(word, any_service_token)))
    wait(5s)
    slow.add("services\nunwatch shop\n")
    expect receive("shop") == "levels shop=off\n"
    wait(5s)
    text = shut_down_and_read(slow)
    expect text.ends_with("x\nbye\n")
    expect text.contains("x\nservices {words.join("=1 ")}=1 shop=1\nok\n")
  })
}

test "a watcher who asks for the list and never reads is hung up on too" with scenarios {
  with_server(() => {
    slow = start_watcher_behind(30)
    slow.add("services\n".repeat(17_000))
    wait(2s)
    expect receive("shop") == "levels shop=off\n"
    expect read_to_end(slow).ends_with("services shop=1\nerror too many unread replies\n")
  })
}

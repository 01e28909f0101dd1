// Greetings and tokens, and how many watchers are let in.
import server/scenarios { checkpoint, close, wait }
import ../main { with_server }
import ./helpers {
  any_service_token, expect_last_reply, receive, send, shop_token, start_service, start_watcher,
  watcher_token,
}

test "a watcher and a service sign in with their own tokens" with scenarios {
  with_server(() => {
    expect send("a", "watcher {watcher_token}\n") == "ok\n"
    expect send("b", "service shop.eu {shop_token}\r\n") == "ok\nlevels shop.eu=off\n"
    expect send("c", "service mail {any_service_token}\n") == "ok\nlevels mail=off\n"
  })
}

test "any other greeting closes the connection" with scenarios {
  with_server(() => {
    expect_last_reply("a", "watcher {shop_token}\n", "error bad token\n")
    expect_last_reply("b", "service shop {watcher_token}\n", "error bad token\n")
    expect_last_reply("c", "service shop. {shop_token}\n", "error bad logger name\n")
    expect_last_reply("d", "a".repeat(2000), "error line too long\n")
    expect_last_reply(
      "e",
      "watch * trace\n",
      "error begin with: service NAME[@INSTANCE] TOKEN, or: watcher TOKEN\n",
    )
    for name in ["shopping", "*"] {
      expect_last_reply(
        name,
        "service {name} {shop_token}\n",
        "error that token isn't for that name\n",
      )
    }
  })
}

test "a greeting's logger is checked first, then its instance, and then its token" with scenarios {
  with_server(() => {
    expect send("good", "service shop.db@mail {shop_token}\n") == "ok\nlevels shop.db=off\n"
    (greeting, reason) = each(
      ("shop.@ {watcher_token}", "bad logger name"),
      ("shop@ {watcher_token}", "bad instance name"),
      ("shop@ {shop_token}", "bad instance name"),
      ("shop@web-1 {watcher_token}", "bad token"),
      ("mail@shop {shop_token}", "that token isn't for that name"),
    )
    expect_last_reply("bad", "service {greeting}\n", "error {reason}\n")
  })
}

test "a client without the right token learns nothing, and no token is logged" with scenarios {
  with_server(() => {
    since = checkpoint()
    start_watcher("ann", ["watch shop info", "watch mail.private debug"])
    _ = start_service("mail")
    expect send("shop", "service shop {shop_token}\n") == "ok\nlevels shop=info\n"
    expect send("stranger", "watcher ") == ""
    _ = send("mail", "log debug mail.private secret\n")
    expect receive("ann") == "log debug mail.private secret\n"

    // Whatever follows a wrong token isn't carried out, even if the token is nearly right.
    expect_last_reply("stranger", "{watcher_token}0\nwatch * trace\nstats\n", "error bad token\n")
    expect_last_reply(
      "forger",
      "service mail {shop_token}\nlog fatal mail forged\n",
      "error that token isn't for that name\n",
    )
    expect_last_reply("shop", "watch * trace\n", "error expected: log[+LINES] LEVEL LOGGER TEXT\n")
    expect receive("ann") == "" and receive("mail") == ""
    for text in [any_service_token, shop_token, watcher_token, "secret"] {
      expect not since.was_logged(text)
    }
  })
}

test "the hub takes 100 watchers, and another when one leaves" with scenarios {
  with_server(() => {
    for i in 0..100 { start_watcher("watcher-{i}") }
    expect_last_reply("late", "watcher {watcher_token}\n", "error the hub is full\n")
    close("watcher-7")
    wait(1s)
    start_watcher("later")
  })
}

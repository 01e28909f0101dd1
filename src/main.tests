// These tests run the real main on a simulated network and clock.
import server/scenarios { checkpoint, send_sigterm, write_bytes }

const any_service_token = "any-service-0123456789"
const shop_token = "shop-only-0123456789"
const watcher_token = "watcher-0123456789"

fn with_server(scenario: fn()) {
  scenarios.run(
    main,
    settings: [
      "--listen",
      "127.0.0.1:8090",
      "SERVICE_TOKENS=*:{any_service_token},shop:{shop_token}",
      "WATCHER_TOKENS=ann:{watcher_token}",
    ],
    scenario,
  )
}

// Sends text on the named connection, which stays open, and returns what arrives within a second.
fn send(connection: Str, text: Str) -> Text {
  write_bytes(connection, text, 1s).bytes().utf8_lossy()
}

fn receive(connection: Str) -> Text { send(connection, "") }

fn expect_last_reply(connection: Str, text: Str, expected: Str) {
  reply = write_bytes(connection, text, 1s)
  expect reply.bytes().utf8_lossy() == expected
  expect reply.is_closed()
}

test "a watcher and a service sign in with their own tokens" with scenarios {
  with_server(() => {
    expect send("a", "watcher {watcher_token}\n") == "ok\n"
    expect send("b", "service shop.eu {shop_token}\r\n") == "ok\n"
    expect send("c", "service mail {any_service_token}\n") == "ok\n"
  })
}

test "any other greeting closes the connection" with scenarios {
  with_server(() => {
    expect_last_reply("a", "watcher {shop_token}\n", "error bad token\n")
    expect_last_reply("b", "service shop {watcher_token}\n", "error bad token\n")
    expect_last_reply("c", "service shop. {shop_token}\n", "error bad logger name\n")
    expect_last_reply("d", "a".repeat(2000), "error line too long\n")
    expect_last_reply(
      "e",
      "watch * trace\n",
      "error begin with: service NAME TOKEN, or: watcher TOKEN\n",
    )
    for name in ["shopping", "*"] {
      expect_last_reply(
        name,
        "service {name} {shop_token}\n",
        "error that token isn't for that name\n",
      )
    }
  })
}

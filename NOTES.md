# Notes

## Open questions about the spec
- **Is there one tree of logger names, or one for each service?** One. A service signs in at a name in it, such as `shop`, and logs at or below that name.
- **Which goes first among entries of one level?** The oldest, since a live tail is about what's happening now.
- **When is an entry "delivered"?** When the hub takes it to write to the watcher's connection. Watchers don't acknowledge entries.
- **Who may connect?** The spec doesn't say. Logs are private and debug output is costly, so both services and watchers need a token.

## Rules that must always hold
1. A service is asked for exactly the detail that some connected watcher wants: no less, no more, and nothing for a watcher who has gone.
2. I get the entries that I asked for and no others, in the order that they reached the hub. A logger for which I chose nothing follows its parent.
3. If I fall behind, I never lose an entry while a less severe one is kept for me, and I lose nothing while there's room.
4. A stack trace reaches me whole or not at all.
5. My delivered, waiting and dropped entries add up to those that matched, and I'm told of each dropped one once.
6. A slow watcher holds up no service and no other watcher, and can't fill the hub's memory.

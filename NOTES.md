# Notes

## Open questions about the spec
None.

## Rules that must always hold
1. A service is asked for exactly the detail that some connected watcher wants from it: no less, no more, and nothing for a watcher who has gone.
2. I get the entries that I asked for and no others, in the order that they reached the hub. A logger for which I chose nothing follows its parent.
3. If I fall behind or pause, I never lose an entry while a less severe one is kept for me. I lose nothing until a new entry doesn't fit, and then the least severe go first, until the rest fit. The new entry takes its turn with them, so a large one can push others out and then be dropped itself. The exceptions are an entry over the limit on size or on lines, an unfinished one, and a large one that the hub has no memory for.
4. A stack trace reaches me whole or not at all.
5. My delivered, waiting and dropped entries add up to those that matched, and I'm told of each dropped one once.
6. A slow or paused watcher holds up no service and no other watcher, and can't fill the hub's memory.
7. If the hub starts, every name in SERVICE_TOKENS is one that a service can sign in under.
8. A burst from the services costs me nothing if I read as fast as the hub can write, which means that I'm not paused and my connection takes each write at once. The one exception is a large entry that the hub has no memory for, and I'm told of that.
9. A choice for one instance never changes what a service with another instance, or none, is asked for, or which of its entries match for me.
10. Each entry shows exactly the instance that its connection signed in with.
11. From the `ok` to my `pause` until the `ok` to my `resume`, or a shutdown, I get no entry.
12. Pausing and resuming never change which entries match for me, the order that they come in, or what any service is asked for.
13. Once the hub has read an entry's level and logger, each watcher who wants it gets it whole or counts it as dropped, once.
14. If I get `bye` without `error entries were left unread`, each entry that I wanted and that had reached the hub by the signal was delivered or counted as dropped. That leaves out what a service sent after a bad line, or within too high an N, since those aren't read as entries.
15. No burst of valid entries cuts off a client who has signed in and keeps reading.

## Other rules
- There's one tree of logger names. A service signs in at a name in it, such as `shop`, and logs at or below that name.
- Both services and watchers need a token.
- At the start, only the names of tokens are checked. A token with a space in it, or one too long for a greeting of 1024 bytes, is accepted and never works. So is a pair in the wrong order, if its secret happens to be a valid name, as a hex one is.
- An entry is large if it takes over 32 KiB as it's sent, with its line endings. While a service waits for memory for one, its later entries wait too, and that time doesn't count as its silence.
- Among entries of one level, the oldest is dropped first.
- An entry is delivered when the hub takes it to write to the watcher's connection. Watchers don't acknowledge entries.
- An entry that's over the size limit isn't cut short. It's dropped whatever its level, and the watchers who wanted it are told, as is the service.
- An entry is matched when its last line reaches the hub, or a moment later if the hub first has to catch up with its writing. A later change of choices doesn't remove entries that are already waiting.
- An entry that nobody wants is ignored without an error, since a service's levels can be a moment out of date.
- Several services can sign in under one name. Those with the same instance, or with none, are told the same levels, and watchers can't tell their entries apart.
- An entry counts against a backlog as the bytes that the watcher would be sent, with any `@INSTANCE`, plus 128.
- A `dropped` line counts the losses since the last one. It comes ahead of the waiting entries, so it doesn't mark where the gaps are.
- During a pause, a `dropped` line comes only ahead of a `stats` reply that counts it. Otherwise it waits until the pause ends.
- What's on its way at a `pause` is the entries that count as delivered. All the others are held, so a `pause` straight after a `resume` may let few or none through.
- Bytes that aren't UTF-8, and characters that a terminal would act on (but not tabs), reach watchers as U+FFFD.
- The limit on the N of `log+N` applies even if the first line is itself over the size limit. A line with any other mistake gets that mistake's error, and counts for nothing. An N over 2^56 is such a mistake.
- An unfinished entry gets just `error unfinished entry`, even if it's also too large, or its first line has no LF and has a mistake. If that line's only mistake is an N over the limit, it counts as dropped.
- Whole entries that have reached the hub are published even if their service has gone since.
- A client may be silent for good between messages, but only for a minute within one, or before its first.
- A watcher may go two minutes without reading, or without answering. That can disconnect one who reads 1 KB/s (see README.md), or whose network would have come back. A paused watcher still has to read its replies, and what was on its way.
- A watcher who closes its sending side has left. A watcher's line of over 1024 bytes ends its connection, and so does a command that finds 256 KiB of replies unsent for a second (`error too many unread replies`). In each case its wishes go at once, and it's still sent its replies and the entries that count as delivered.
- A watcher's 256 KiB of unsent replies grows by the longest `services` reply that it has had, so one long list doesn't end its connection.
- A service that has finished, or made a mistake, stays listed until the hub's last write to it ends.
- The hub sets no time limit of its own for a vanished service, since one whose network comes back may have entries that a watcher wants.
- A watcher who has left may keep its seat until its last write ends.
- A watcher whose connection breaks, or who is disconnected for not reading, may have part of an entry. The last line then lacks its LF, or there are fewer lines than `log+N` said.
- At a shutdown, entries that arrive after the signal may be published too, but nobody is told of those that aren't. A service that's still sending when the four seconds are up counts as having entries unread, unless the hub has read twice its socket's buffer since the signal.
- At a shutdown, the hub answers the commands that have arrived, while there's room for their replies, and then reads no more. A service that had finished gets no `bye` once all its entries have been read.

# Notes

## Open questions about the spec
None.

## Rules that must always hold
"I" is a watcher.

1. A service is asked for exactly the detail that some connected watcher wants from it: no less, no more, and nothing for a watcher who has gone.
2. I get the entries that I asked for and no others, in the order that they reached the hub. A logger for which I chose nothing follows its parent.
3. Once the hub has read the level and logger of an entry that I want, I get it whole, with all of its stack trace, or it counts as dropped, once. My delivered, waiting and dropped entries add up to those that matched, and I'm told of each dropped one once.
4. If I fall behind or pause, I never lose an entry while a less severe one is kept for me. I lose nothing until a new entry doesn't fit, and then the least severe go first, until the rest fit. The new entry takes its turn with them, so a large one can push others out and then be dropped itself. The exceptions are an entry over the limit on size or on lines, an unfinished one, and a large one that the hub has no memory for.
5. A slow or paused watcher holds up no service and no other watcher, and can't fill the hub's memory.
6. No burst of valid entries cuts off a client who has signed in and keeps reading. It costs me nothing if I read as fast as the hub can write, which means that I'm not paused and my connection takes each write at once. The one exception is a large entry that the hub has no memory for, and I'm told of that.
7. Each entry shows exactly the instance that its connection signed in with. A choice for one instance never changes what a service with another instance, or none, is asked for, or which of its entries match for me.
8. From the `ok` to my `pause` until the `ok` to my `resume`, or a shutdown, I get no entry. Pausing and resuming never change which entries match for me, the order that they come in, or what any service is asked for.
9. If I get `bye` without `error entries were left unread`, each entry that I wanted and that had reached the hub by the signal was delivered or counted as dropped. That leaves out what a service sent after a bad line, or within too high an N, since those aren't read as entries.
10. If the hub starts, every name in SERVICE_TOKENS is one that a service can sign in under.

## Other rules
These are the ones that neither SPEC.md nor README.md gives.

### Signing in and commands
- At the start, only the names of tokens are checked. A token with a space in it, or one too long for a greeting of 1024 bytes, is accepted and never works. So is a pair in the wrong order, if its secret happens to be a valid name, as a hex one is.
- Several services can sign in under one name. Those with the same instance, or with none, are told the same levels, and watchers can't tell their entries apart.
- A greeting or a command may have any spaces and tabs around its words. An empty line is an unknown command.

### Entries
- An entry is matched when its last line reaches the hub, or a moment later if the hub first has to catch up with its writing. Whole entries that have reached the hub are passed on even if their service has gone since.
- It's no mistake to send an entry that nobody wants, since a service's levels can be a moment out of date. But it gets the same errors as any other, such as the one for being too large.
- An entry is large if it takes over 32 KiB as it's sent, with its line endings. While a service waits for memory for one, its later entries wait too.
- A bad entry gets one error. A mistake in its first line comes first, and counts for nothing (an N over 2^56 is such a mistake). Then come the limit on N, being unfinished, and last the entry's size. But a first line that ends without its LF, and within the size limit, gets `error unfinished entry` whatever else is wrong. If its only mistake is an N over the limit, it counts as dropped.
- Bytes that aren't UTF-8, and characters that a terminal would act on (but not tabs), reach watchers as U+FFFD.

### Backlogs and drops
- An entry counts against a backlog as the bytes that the watcher would be sent, with any `@INSTANCE`, plus 128. Among entries of one level, the oldest is dropped first.
- An entry that's over the size limit isn't cut short. It's dropped whatever its level, and the watchers who wanted it are told.
- A `dropped` line counts the losses since the last one. It comes ahead of the waiting entries, so it doesn't mark where the gaps are.
- What's on its way at a `pause` is the entries that count as delivered, since watchers don't acknowledge any. All the others are held, so a `pause` straight after a `resume` may let few or none through.

### Ending a connection
- A client may be silent for good between messages, but only for a minute within one, or before its first. A service's wait for memory doesn't count as silence. A paused watcher still has two minutes to read its replies, and what was on its way. That limit can cut off a watcher whose network would have come back. The hub sets none for a vanished service, which may come back with entries that a watcher wants.
- A watcher's connection ends if it closes its sending side, sends a line of over 1024 bytes, or sends a command that finds 256 KiB of replies unsent for a second (`error too many unread replies`). Those 256 KiB grow by the longest `services` reply that it has had. In each case its wishes go at once, and it's still sent its replies and the entries that count as delivered.
- Until the hub's last write to it ends, a watcher who has left may keep its seat, and a service that has finished, or made a mistake, stays listed.
- A watcher whose connection breaks, or who is disconnected for not reading, may have part of an entry. The last line then lacks its LF, or there are fewer lines than `log+N` said.
- At a shutdown, the hub answers the commands that have arrived, while there's room for their replies, and then reads no more. Entries that arrive after the signal may be passed on too, but nobody is told of those that aren't. A service that's still sending when the four seconds are up counts as having entries unread, unless the hub has read twice its socket's buffer since the signal. One that had finished gets no `bye` once all its entries have been read.

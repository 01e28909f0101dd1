# Reviews

## 2027-01-07, at 6596373
Two bugs, both seen on the built program over loopback, on four cores. Both depend on timing, so repeat each run.

### Bug 1: a shutdown can cost paused watchers all that was waiting, if another client is mid-message
**Input,** with `STET_MEMORY` unset:
1. 20 watchers each send `watch shop info` and `pause`.
2. A service `shop@web-1` sends 17,000 lines of `log error shop ` and 80 `x`s. `stats` shows `waiting=17000 dropped=0`.
3. The service sends `log+1 error shop boom`, but not yet the line that follows it.
4. The hub gets SIGTERM. Each watcher reads as fast as it can.

**Right answer.** Each watcher gets its 17,000 entries and then `bye`. README.md says "A shutdown ends a pause, so they come before `bye`", as the ticket does, and NOTES.md gives a watcher about three seconds to read them. Without step 3, that's what happened in 10 runs of 10.

**What it did.** After about 3.5 s, in 9 runs of 10, from 3 to 15 of the watchers had their connections reset without a byte: no entry, no `dropped` line and no `bye`. The hub exited with 0. Its log said `task stopped: it kept working after SIGTERM`.

- With 10 watchers it happened in 3 runs of 10, with 5 in 4, and with 2 in 1, where both lost everything. I never saw it with one watcher, or with 5,000 entries waiting.
- Step 3 can instead be another watcher who has sent half a command (5 runs of 10), or a stranger with no token who has sent `wat` (1 of 10).
- A service that's just busy will do too. While one streamed whole entries that nobody wanted, 67 of 100 paused watchers, each with 26,000 short entries waiting, got nothing.

### Bug 2: when memory is short, a burst cuts off services and a fast watcher, and its losses aren't counted
**Input,** with `STET_MEMORY=256M`, which seats 22 watchers:
1. Watcher A sends `watch mail info`, and keeps reading.
2. The other 21 each send `watch shop.wN info`, with an N of their own, and `pause`. A service `shop` sends each of them 420 entries of 10 KB, which fills their backlogs.
3. 500 services sign in as `mail`. All at once, each sends three entries, of `log+1 error mail boom` and a line of 250,000 `x`s. It then closes its sending side and reads, as README.md says to.
4. A sends `stats`.

**Right answer.** Everyone stays connected, and A has `matched=1500`, with whatever it missed counted as dropped. NOTES.md's rule 8 says that in a burst too large for the memory "I'm told of what I lose", its rule on bursts says that "no service is cut off", and rule 6 says that a paused watcher holds up no service and no other watcher. Without step 2, that's what happened in 10 runs of 10.

**What it did.** In each of 10 runs, from 132 to 158 services were reset, and none of them read an `error` line. In 3 of the runs, A lost its connection too. In the other 7, it had from `matched=1092` to `matched=1162`, so 338 to 408 entries were neither delivered nor counted as dropped. The hub kept running.

- With `STET_MEMORY=128M`, it needs no step 2: about 200 services were reset in each of 10 runs, and A was cut off in 7.
- It also happened at 512M, with 43 paused watchers and 900 services. At 256M, 300 services did no harm.

### Known gaps, for the owner to decide
README.md or NOTES.md names each of these, so they aren't counted as bugs.
- **A long pause loses the entries that come next.** Of 20,000 errors of 100 bytes, the first 1,604 went, which are the ones just after the trace that the watcher paused to read. It isn't warned unless it asks for `stats`. The ticket says "the entries that match wait for me".
- **A shutdown's three seconds are short for a full backlog.** Reading 1 MB/s, a paused watcher got about 3,470 of 3,800 traces of 1 KB, the last of them torn, and then a reset, with no count and no `bye`. At 2 MB/s it got them all. Rule 4 says that a trace comes whole or not at all.
- **An entry that's dropped can take others with it.** Behind 4 MB of fatal entries, one error of 250 KB pushed out 500 info entries, and was then dropped itself.
- **Too high an N loses entries silently.** After `log+50` with one line, a service sent ten fatal entries and finished. The watcher had `matched=0`, and the service got no error.
- **A token with a space in it** lets the hub start, and never signs in.

### Tried, with nothing found
- 37,500 random steps (choices, instances, pauses, traces and leaving) against a separate model, checking every entry, `stats` reply and service's levels, and then a shutdown.
- Entries at 256 KiB and a byte over, with LF and CR LF, 50 MB lines, 100,000 lines, control bytes, lines that look like the hub's own, and odd commands.
- Wrong, swapped and repeated tokens, and 2,000 strangers at once.
- A five-minute pause, a trace sent over five minutes, and one that stalls.
- Every seat paused with a full backlog, of tiny, middling or large entries, at 128M and 256M, and the last two at 2G.
- Shutting down with one paused watcher, straight after a burst, or during floods, commands and a stuck write.
- 2,000 changes at once among 9,900 choices, slow/slow_reader.py and slow/vanished_watcher.py. I didn't try a vanished service, whose wait the owner has settled.

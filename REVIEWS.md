# Reviews
Bugs 1 to 4 have since been fixed, and an entry that's unfinished, for too high an N or a missing LF, now counts as dropped. The other gaps remain.

## 2027-01-07, at 6596373
Two bugs, both seen on the built program over loopback, on four cores. Both depend on timing, so repeat each run.

### Bug 1: a shutdown can cost paused watchers all that was waiting, if another client is mid-message
**Input,** with `STET_MEMORY` unset:
1. 20 watchers each send `watch shop info` and `pause`.
2. A service `shop@web-1` sends 17,000 lines of `log error shop ` and 80 `x`s. `stats` shows `waiting=17000 dropped=0`.
3. The service sends `log+1 error shop boom`, but not yet the line that follows it.
4. The hub gets SIGTERM. Each watcher reads as fast as it can.

**Right answer.** Each watcher gets its 17,000 entries and then `bye`. README.md says "A shutdown ends a pause, so they come before `bye`", as the ticket does, and NOTES.md gives a watcher about three seconds to read them. Without step 3, that's what happened in 10 runs of 10.

**What it did.** After about 3.5 s, in 9 runs of 10, from 3 to 15 of the watchers had their connections reset without a byte: no entry, no `dropped` line and no `bye`. The hub exited with 0. Its log said `task stopped: it kept working after SIGTERM`.

- With 10 watchers it happened in 3 runs of 10, with 5 in 4, and with 2 in 1, where both lost everything. I never saw it with one watcher, or with 5,000 entries waiting.
- Step 3 can instead be another watcher who has sent half a command (5 runs of 10), or a stranger with no token who has sent `wat` (1 of 10).
- A service that's just busy will do too. While one streamed whole entries that nobody wanted, 67 of 100 paused watchers, each with 26,000 short entries waiting, got nothing.

### Bug 2: when memory is short, a burst cuts off services and a fast watcher, and its losses aren't counted
**Input,** with `STET_MEMORY=256M`, which seats 22 watchers:
1. Watcher A sends `watch mail info`, and keeps reading.
2. The other 21 each send `watch shop.wN info`, with an N of their own, and `pause`. A service `shop` sends each of them 420 entries of 10 KB, which fills their backlogs.
3. 500 services sign in as `mail`. All at once, each sends three entries, of `log+1 error mail boom` and a line of 250,000 `x`s. It then closes its sending side and reads, as README.md says to.
4. A sends `stats`.

**Right answer.** Everyone stays connected, and A has `matched=1500`, with whatever it missed counted as dropped. NOTES.md's rule 8 says that in a burst too large for the memory "I'm told of what I lose", its rule on bursts says that "no service is cut off", and rule 6 says that a paused watcher holds up no service and no other watcher. Without step 2, that's what happened in 10 runs of 10.

**What it did.** In each of 10 runs, from 132 to 158 services were reset, and none of them read an `error` line. In 3 of the runs, A lost its connection too. In the other 7, it had from `matched=1092` to `matched=1162`, so 338 to 408 entries were neither delivered nor counted as dropped. The hub kept running.

- With `STET_MEMORY=128M`, it needs no step 2: about 200 services were reset in each of 10 runs, and A was cut off in 7.
- It also happened at 512M, with 43 paused watchers and 900 services. At 256M, 300 services did no harm.

### Known gaps, for the owner to decide
README.md or NOTES.md names each of these, so they aren't counted as bugs.
- **A long pause loses the entries that come next.** Of 20,000 errors of 100 bytes, the first 1,604 went, which are the ones just after the trace that the watcher paused to read. It isn't warned unless it asks for `stats`. The ticket says "the entries that match wait for me".
- **A shutdown's three seconds are short for a full backlog.** Reading 1 MB/s, a paused watcher got about 3,470 of 3,800 traces of 1 KB, the last of them torn, and then a reset, with no count and no `bye`. At 2 MB/s it got them all. Rule 4 says that a trace comes whole or not at all.
- **An entry that's dropped can take others with it.** Behind 4 MB of fatal entries, one error of 250 KB pushed out 500 info entries, and was then dropped itself.
- **Too high an N loses entries silently.** After `log+50` with one line, a service sent ten fatal entries and finished. The watcher had `matched=0`, and the service got no error.
- **A token with a space in it** lets the hub start, and never signs in.

### Tried, with nothing found
- 37,500 random steps (choices, instances, pauses, traces and leaving) against a separate model, checking every entry, `stats` reply and service's levels, and then a shutdown.
- Entries at 256 KiB and a byte over, with LF and CR LF, 50 MB lines, 100,000 lines, control bytes, lines that look like the hub's own, and odd commands.
- Wrong, swapped and repeated tokens, and 2,000 strangers at once.
- A five-minute pause, a trace sent over five minutes, and one that stalls.
- Every seat paused with a full backlog, of tiny, middling or large entries, at 128M and 256M, and the last two at 2G.
- Shutting down with one paused watcher, straight after a burst, or during floods, commands and a stuck write.
- 2,000 changes at once among 9,900 choices, slow/slow_reader.py and slow/vanished_watcher.py. I didn't try a vanished service, whose wait the owner has settled.

## 2027-01-07, second review, at 0280bc9
Two more bugs, numbered on from those above. Both were seen on the built program over loopback, on four cores, with `STET_MEMORY` unset. I looked mostly at many watchers who all keep reading, and didn't try Bugs 1 and 2 again.

### Bug 3: with many watchers, one service's burst takes minutes where seconds would do
**Input.**
1. 100 watchers each send `watch shop debug`, and read as fast as they can.
2. One service `shop` sends 200,000 lines of `log debug shop.db ` and 61 `x`s, and then `log fatal shop down`.

**Right answer.** Everyone has it all in a few seconds. The same entries reach the same watchers in 5.4 s if 50 services share the sending. README.md allows 100 watchers, and gives about 150,000 entries a second for one service and one watcher. Several engineers watching one service's debug output is the case that SPEC.md describes.

**What it did.** It took 118 s, and 161 s in another run. The service was held to under 1,700 entries a second, so its fatal entry came two minutes late. Nothing was lost, and nobody was told of the delay.

| Watchers | From one service | From 50 services |
|-|-|-|
| 1 | 1.0 s | |
| 5 | 5.2 s | |
| 20 | 22 s | 0.9 s |
| 100 | 118 s | 5.4 s |

With 100 watchers, 20,000 entries took 14 s, but 0.4 s if the watchers paused first and resumed afterwards.

### Bug 4: a shutdown just after a burst loses entries that had reached the hub, without counting them
**Input.**
1. 100 watchers each send `watch shop debug`, and read as fast as they can.
2. One service `shop` sends 6,999 lines of `log info shop ok`, and then `log fatal shop down`, 119 KB in all. It closes its sending side and reads, as README.md says to.
3. Half a second after the hub's system has acknowledged every byte, the hub gets SIGTERM.

**Right answer.** Each watcher gets all 7,000 entries, or a count of those that it lost, and then `bye`. NOTES.md says "Whole entries that have reached the hub are published even if their service has gone since", and its rule 8 says that a burst costs a fast reader nothing. If the watchers pause first, they all get everything within 0.2 s of the signal (5 runs of 5).

**What it did.** In 12 runs of 13, every watcher lacked the last 180 to 1,088 entries, with the fatal one among them. Each got `bye` and no `dropped` line, as if nothing were missing. The service got `bye` and no error. The hub exited with 0 after 3.5 s, and logged nothing about it.

It depends on timing. With 50 watchers, or 3,000 entries, nothing was lost. Nor was it with 10,000 or 20,000, where step 3 comes later. Unlike Bug 1, nobody is paused or in the middle of a message.

### Gaps, for the owner to decide
README.md or NOTES.md names the first two. The others are limits that they don't give.
- **One bad line ends a service's stream, and watchers aren't told.** A blank line, `log INFO …` or a logger such as `shop.café` gets an error and a hang-up. What the service had already sent after it is lost, even a fatal entry.
- **A last line with no LF is lost silently,** with the whole trace that it ends, even if the service then closes properly. The service gets no error.
- **Services can take every connection, so that no watcher gets in.** The watcher reads `error the hub is full`, though every seat is free. That took 512 services with `STET_MEMORY=128M`, 1,024 with 256M, and 704 under `ulimit -n 1024`.
- **Very long `levels` lines keep replicas out.** At 256M, 22 watchers each chose 99 loggers of their own under `shop`, with names of 190 bytes. Replicas then signed in one by one, and the 395th was reset with no `error` line (5 runs of 5). With names of 100 bytes it was about the 770th, and with 60 bytes all 900 got in. Those who were already in stayed.

### Tried, with nothing found
- SIGTERM straight after bursts of 1 to 10,000 entries from 1 or 20 services, with one watcher, paused or not.
- Tokens with `/`, `:` or non-ASCII text, or of 1,016 bytes, two tokens for one name, and a token for `shop.db` used for `shop`, `shop.dbx` and `*`.
- Entries that look like HTTP in the same packet as the greeting, `log+0`, `log+001`, `log+1_0`, CR CR LF, and Unicode's controls.
- 2,100 silent strangers at a full hub, who pushed out no client that had signed in, even in mid-trace.
- The number of seats at eight memory limits from 16M to 1200M.
- At 256M, every seat paused with a full backlog of long traces, blank lines, non-ASCII text, bad bytes or mixed sizes, at all six levels. The hub used at most 106 MB.
- 900 services that each send one large entry in turn, and a quiet service's fatal entries during ten floods of large ones, which came within 0.1 s.
- Signing in one by one, which took 3 s for 3,000 services and 30 s for 10,000.

I didn't get to the end of two trials: a vanished service, and making all those long choices with 500 replicas already connected. Half of the choices took 45 s, perhaps because of my own reader, and nobody had been cut off by then.

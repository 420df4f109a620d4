# Reviews

## 2027-01-08, at 5c2ed9c

Two bugs, neither in `--min-hold`. All that follows was seen in the built program. Unless it says
otherwise, the layout is `a hall farm` and `b hall farm`, and "withhold a" means reporting both links
up, and then a down and up three times.

### Bugs, worst first

**1. A failed start undoes a running daemon's withhold, and the status is wrong from then on.**
- Input: serve with `--socket s --state state`, and withhold a. While it runs, `cp -r state new`, as
  if to move the state, and start a second daemon with `--socket s --state new`. It's the same with an
  identical command line, if `state` has been replaced by a copy of itself, or was removed and made
  again before a was withheld.
- Right: the second start exits with 1 and runs no command. A start that fails never disturbs a
  running daemon (rule 10), and README.md says that it runs no command if another is using the state.
- Seen: it says "the address is already in use", runs `restore a`, and exits with 1. So a is back in
  the routing, but the first daemon still shows it as `withheld`. After three more drops, it showed
  RETURNS 45 minutes away, and ran no withhold.

**2. A caller that's reading its replies is cut off with none, if they add up to over 1 MB.**
- Input: 2,000 links, `link0` to `link1999`, each reported up by eight monitors. Send
  `link0 down\nmonitors\n` or `status\nmonitors\n` in one write, and read at once. Twenty `status`
  lines in one write do it with 1,000 links.
- Right: a line back for each request, as README.md says. NOTES.md only closes a connection that's
  idle, is displaced, or leaves its replies unread. `monitors` alone gets its 1.4 MB reply.
- Seen: the connection ends without a single reply, and the log doesn't say why. The down was taken
  and cost 1000, but never got its `ok`. The `calm` commands send one request each, so they're safe.

### For the owner to decide

These may be deliberate, and most are named in README.md or NOTES.md, but each could hurt a user.

A household can be left cut off:
- **By idle callers, under a low limit on open files** (not named anywhere). With a hard limit of 512
  and as many idle connections, a's way round expired, but its restores failed with "too many files
  are open" for all of the 30 s tried, and `calm report` timed out. A hard limit of 1,024 is enough.
- **By a start that fails after a crash.** With a withheld, a typo such as `--min-hold 5` exits with 2
  and restores nothing. An unreadable state.json exits with 1 and restores nothing, though a missing
  or damaged one restores every link. A state.json that's a symbolic link out of its folder counts as
  unreadable.
- **By a link that has left the layout.** If its one restore fails, it stays withheld until the next
  run. The status doesn't list it, and a stop exits with 0.
- **By a forgotten down.** One monitor had b down, state.json was lost, another said up, and a was
  withheld. The same goes for a ninth monitor's refused down, once the other eight say up.
- **By a way round that dies with its monitor.** The restore waits for all of `--stale-after`.
- **By a bad `#!` line in the command.** The daemon starts, and then can't run it.

Links are out for the wrong time:
- **`--min-hold` doesn't always prevent the ticket's two upsets.** With `--max-hold 3s --min-hold 2s`,
  a link that got its way round 2.8 s after flapping was out for 0.2 s. With `--min-hold 5m` and b
  dropping once a second, a was withheld and restored three times in 3 s.
- **A new `--half-life` is applied to the past** (not named anywhere). With 1s, a had been restored
  and had faded to 47. After a restart with 15m it had 2984, and with no new drop it was withheld,
  with RETURNS 30 minutes away.
- **A wrong date forgives penalties.** A state.json edited to come from another boot, in 1970, took a
  from 3000 to 0.
- **RETURNS can move later for a restore that's already due,** as NOTES.md's open question says. It
  went from 0 s to 1 s at a drop, while another link's command was running.

### What else was tried, and was right
- The ticket's eight cases on a real clock, and periods from 1us to a day, and bad ones.
- Commands that fail, hang, exit with 0 when timed out, or leave a service that prints megabytes.
- A stop or a kill during a withhold, even one whose child is under `setsid`. SIGTERM under a flood of
  reports, closed standard streams, and the program's file removed while it runs.
- A state.json or a layout that's cut short, and a state folder, layout, socket or command that's
  reached through a symbolic link.
- Links and monitors named `status`, `from` or `null`, with quotes, in other scripts or of 255 bytes.
  Layouts that are empty, or have tabs, CR LF or a byte order mark.
- Callers that close without reading, quick reports on separate connections, and 50 new callers at
  once when all 512 places are taken.
- Three large grids at the same time. A first start took 22 s for 1,012 links, 48 s for 2,112 and
  155 s for 5,100. With 1,024 links withheld, a report was answered in 40 ms.

Not tried: a real reboot or suspend, a disk that's full or hangs, and a command that SIGKILL can't end.

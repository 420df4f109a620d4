# Reviews

These describe the program as it was. Bugs 1, 3 and 4 have since been mended, and so have the slow disk
in a storm and the RETURNS that moved. The owner has chosen to leave the rest, including bug 2.

## 2027-01-08, at 5c2ed9c

Two bugs, neither in `--min-hold`. All that follows was seen in the built program. Unless it says
otherwise, the layout is `a hall farm` and `b hall farm`, and "withhold a" means reporting both links
up, and then a down and up three times.

### Bugs, worst first

**1. A failed start undoes a running daemon's withhold, and the status is wrong from then on.**
- Input: serve with `--socket s --state state`, and withhold a. While it runs, `cp -r state new`, as
  if to move the state, and start a second daemon with `--socket s --state new`. It's the same with an
  identical command line, if `state` has been replaced by a copy of itself, or was removed and made
  again before a was withheld.
- Right: the second start exits with 1 and runs no command. A start that fails never disturbs a
  running daemon (rule 10), and README.md says that it runs no command if another is using the state.
- Seen: it says "the address is already in use", runs `restore a`, and exits with 1. So a is back in
  the routing, but the first daemon still shows it as `withheld`. After three more drops, it showed
  RETURNS 45 minutes away, and ran no withhold.

**2. A caller that's reading its replies is cut off with none, if they add up to over 1 MB.**
- Input: 2,000 links, `link0` to `link1999`, each reported up by eight monitors. Send
  `link0 down\nmonitors\n` or `status\nmonitors\n` in one write, and read at once. Twenty `status`
  lines in one write do it with 1,000 links.
- Right: a line back for each request, as README.md says. NOTES.md only closes a connection that's
  idle, is displaced, or leaves its replies unread. `monitors` alone gets its 1.4 MB reply.
- Seen: the connection ends without a single reply, and the log doesn't say why. The down was taken
  and cost 1000, but never got its `ok`. The `calm` commands send one request each, so they're safe.

### For the owner to decide

These may be deliberate, and most are named in README.md or NOTES.md, but each could hurt a user.

A household can be left cut off:
- **By idle callers, under a low limit on open files** (not named anywhere). With a hard limit of 512
  and as many idle connections, a's way round expired, but its restores failed with "too many files
  are open" for all of the 30 s tried, and `calm report` timed out. A hard limit of 1,024 is enough.
- **By a start that fails after a crash.** With a withheld, a typo such as `--min-hold 5` exits with 2
  and restores nothing. An unreadable state.json exits with 1 and restores nothing, though a missing
  or damaged one restores every link. A state.json that's a symbolic link out of its folder counts as
  unreadable.
- **By a link that has left the layout.** If its one restore fails, it stays withheld until the next
  run. The status doesn't list it, and a stop exits with 0.
- **By a forgotten down.** One monitor had b down, state.json was lost, another said up, and a was
  withheld. The same goes for a ninth monitor's refused down, once the other eight say up.
- **By a way round that dies with its monitor.** The restore waits for all of `--stale-after`.
- **By a bad `#!` line in the command.** The daemon starts, and then can't run it.

Links are out for the wrong time:
- **`--min-hold` doesn't always prevent the ticket's two upsets.** With `--max-hold 3s --min-hold 2s`,
  a link that got its way round 2.8 s after flapping was out for 0.2 s. With `--min-hold 5m` and b
  dropping once a second, a was withheld and restored three times in 3 s.
- **A new `--half-life` is applied to the past** (not named anywhere). With 1s, a had been restored
  and had faded to 47. After a restart with 15m it had 2984, and with no new drop it was withheld,
  with RETURNS 30 minutes away.
- **A wrong date forgives penalties.** A state.json edited to come from another boot, in 1970, took a
  from 3000 to 0.
- **RETURNS can move later for a restore that's already due,** as NOTES.md's open question says. It
  went from 0 s to 1 s at a drop, while another link's command was running.

### What else was tried, and was right
- The ticket's eight cases on a real clock, and periods from 1us to a day, and bad ones.
- Commands that fail, hang, exit with 0 when timed out, or leave a service that prints megabytes.
- A stop or a kill during a withhold, even one whose child is under `setsid`. SIGTERM under a flood of
  reports, closed standard streams, and the program's file removed while it runs.
- A state.json or a layout that's cut short, and a state folder, layout, socket or command that's
  reached through a symbolic link.
- Links and monitors named `status`, `from` or `null`, with quotes, in other scripts or of 255 bytes.
  Layouts that are empty, or have tabs, CR LF or a byte order mark.
- Callers that close without reading, quick reports on separate connections, and 50 new callers at
  once when all 512 places are taken.
- Three large grids at the same time. A first start took 22 s for 1,012 links, 48 s for 2,112 and
  155 s for 5,100. With 1,024 links withheld, a report was answered in 40 ms.

Not tried: a real reboot or suspend, a disk that's full or hangs, and a command that SIGKILL can't end.

## 2027-01-08, again, at b546298

Two more bugs, from looking where the review above didn't. Both need an unusual setting. All that
follows was seen in the built program, with the same layout and "withhold a" as above. The code hasn't
changed, so bugs 1 and 2 stand, and weren't tried again.

### Bugs, worst first

**3. A withhold can outlive a kill, and leave its link withheld and forgotten.**
- Input: the command is a shell script that calls a helper, which takes 2 s to withhold and no time to
  restore. Withhold a. While that's running, kill the program by its file, as in
  `kill -9 $(pidof /path/to/calm)`, which lists three processes. Start the daemon again at once, and
  3 s later report a up and b down.
- Right: a ends up restored. README.md says that a command dies with the daemon, and no link is left
  withheld and forgotten (rule 5), or cuts anybody off (rule 1).
- Seen, four times in four: the new daemon runs `restore a`, and then the old withhold takes effect.
  With b down the farm is cut off, while the status calls a "flapping, but needed". A stop exits with
  0, and neither that nor the next start restores a.
- It also happens with no restart, if only the process that `ps` shows as `stet-exec` gets SIGKILL,
  and b is then reported down. README.md warns against killing `calm record`, but doesn't name this
  one. SIGKILL to the daemon alone, which is all that `pidof calm` lists, is safe, and so is SIGTERM to
  all three.

**4. A slow terminal holds up restores, and makes a clean stop exit with 101.**
- Input: standard output is a terminal that's read at 960 bytes a second, like a serial console at
  9600 baud, and the log is a file. Eleven links join hall and farm, and ten are withheld. Each restore
  prints 3.5 KB (`seq 1 900`) and succeeds. Send SIGTERM.
- Right: the ten are restored at once, and the daemon exits with 0, as it does in 0.06 s if its output
  is a file. Printing never makes a command wait, whatever has become of the daemon's output (rule 9).
  README.md says that words which can't be written are just lost, and has no exit code 101.
- Seen: the restores take 10 s. All succeed, but it exits with 101. Once the terminal's buffer is
  full, each command waits 2 s after the one before, so a first start with 20 links took 32 s.
- A terminal that isn't read at all costs one wait of 2 s. Even if it's then read again, and output is
  flowing, the stop says "The program couldn't write its standard output." and exits with 101.

### For the owner to decide

A household can be left cut off:
- **By a slow disk in a storm.** With 25 ms added to each sync, 200 connected monitors each reported a
  link down. A `b down` sent 5 ms after the first of them was answered, and a restored, 11 s later, and
  not in the usual 0.03 s. With 50 ms added, 118 of 400 `calm report`s at once failed after 30 s.
  Rule 7 allows any time for saving.
- **By a state.json that's wrong but well formed.** After a kill with a withheld, a copy from before
  the withhold was put back. No restore ran, and a was "in use", even with b down. One flipped bit
  that turns the name `a` into `c` also leaves a unrestored, and isn't reported as damage.
- **By a stop with restores that hang.** a's restore waited 20 s behind those of two links that were
  down, and `calm report` of b down was refused meanwhile.
- **By SIGQUIT or SIGUSR1,** which end the daemon and restore nothing.

Other surprises:
- **A new `--max-hold` is applied to the past,** as `--half-life` is. With 1s, a had been restored.
  After a restart with 1h, it was withheld for 30 minutes with no new drop.
- **A state folder that's removed isn't made again** while the daemon runs. From the next save on,
  reports get an error, and no link is withheld.
- **SIGHUP doesn't stop a daemon that was started with it ignored,** as by `nohup`.

### What else was tried, and was right
- A disk whose syncs fail as full, and then work again: reports got errors, a was restored, and it
  was only withheld again once a save had worked.
- 400 quick restarts among running commands, 320 of them by SIGKILL to the daemon. Each start worked,
  and no link was found left withheld.
- 1,500 callers that had each sent a report to a paused daemon, the order of such queued reports, and
  `--timeout` under a flood.
- Either output or both as a hung-up or Ctrl-S terminal, an unread or closed socket, or /dev/full, and
  each as a file at its size limit.
- One bit flipped in each of a state.json's 380 bytes, of which only the one above left a unrestored.
  Huge numbers in it, and the years 1 and 9999.
- 1,100 commands that each leave a service, under a limit of 1,024 open files. What a command inherits.
  A start with SIGCHLD ignored, signals blocked, or no variables.
- Periods up to 18,000 years, extreme thresholds, odd paths, names such as `help`, `@x` and `up`, and
  request lines of up to 300 KB.
- Eleven minutes on a real clock: the save at five minutes, a restore at `--max-hold 7m`, and the
  closing of an idle caller at ten.
- 1,000 links that are all flapping but needed, with a connection for each report: 7 ms a report.

Not tried: a real reboot or suspend, a command under `sudo`, and one that SIGKILL can't end. The slow
and full disks were made with `strace`, and the terminals were pseudo-terminals.

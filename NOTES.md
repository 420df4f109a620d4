# Notes

## Rules that must always hold
1. Nobody is cut off by a withheld link. A link is only withheld while working links that are in use
   join its two ends, and its restore falls due as soon as they no longer do. A link doesn't count as
   working on the strength of an expired report, or while any monitor has it down.
2. Hearing the same thing twice costs a link nothing. Only a drop adds a penalty, and a monitor that
   repeats itself never adds one, whatever other monitors say, and even across a restart.
3. A link that stops dropping is back within a fixed limit, however bad it was: its restore falls due
   at most `--max-hold` after its last drop, and then rule 7 applies.
4. A restart neither forgives a penalty nor stops it from fading.
5. No link is left withheld and forgotten, whether the command fails, the disk fills or the power
   goes, whichever of the program's processes are killed, and whatever becomes of the log, the saved
   state or a start. README.md gives the limits for a stray withhold.
6. If a withheld link stays steady, its restore falls due by the time that the status gave. That
   includes a link whose withhold is still running or has failed. While the restore is due and the link
   has a way round, the status gives no later time than now.
7. A restore that's due only waits for the command that's running, and for at most one restore of each
   other link that's out of use. So if N links are out of use, itself included, it has ended within
   (N + 1) × (`--timeout` + 1 s), plus the time that the daemon spends planning, saving and logging.
   If it failed, it falls due again 5 s later. That retry may also wait for one command under rule 8,
   and for the restore that undoes it, which makes N + 3. A stop or a restart begins the wait afresh.
8. Restores that keep failing don't shut out other work. After a restore fails, and before it's
   retried, one withhold gets a turn, or one restore of a link that has left the layout.
9. Printing never makes a command fail or wait, and never kills a service that it leaves running,
   whatever has become of the daemon's output. What a command prints never delays another command or
   changes the exit code. README.md gives the limit for a log on a slow terminal.
10. A start that fails never withholds a link, forgives a penalty, or disturbs the daemon on its socket
    or its folder.
11. `--min-hold` never changes a penalty, and never starts a withhold of a link that isn't flapping.
12. The wait for the disk doesn't grow with the number of monitors that report together, up to the
    number that the daemon lets in at once. Each caller's replies keep their order.

## Other rules

### Layout and names
- A link's or a monitor's name is one word of at most 255 bytes, with no control character or #, and
  doesn't begin with - or +. `calm report` exits with 1 for a bad one, or 2 if it looks like an option.
- Links work both ways, and several may join the same two places.
- A comment in the layout is a line that begins with #, or the rest of a line from a # that stands
  alone. Any other # is refused, since it may be part of a place's name, as in `house #2`.

### Reports and penalties
- A silence or a restart between an up and a down doesn't hide the drop. Staying down or silent counts
  as steady. A down that was lost or couldn't be saved is new to the next run, so its repeat may be a
  drop.
- An up's time counts from when the daemon read it. The log names a link once each time it goes silent.
- A repeat that only renews an unexpired up, or repeats a down, writes nothing to the disk or the log,
  unless it's the link's first report in this run.
- The unnamed monitor and an earlier run's downs count among a link's eight monitors. A refused report
  gets an error and counts as never said, so the same down may be a drop later.
- A down from an earlier run has an unknown age until it's repeated. One from before monitors had
  names is the unnamed monitor's.
- A penalty has no ceiling, so a link that's restored by `--max-hold` may be withheld at its next drop.
- Setting the date doesn't move a penalty or an expiry. A machine that loses its date at a reboot may
  lose the time that it was off, and up to five minutes before that.

### Withholds and restores
- A flapping link that has a way round is withheld even while it's down or silent.
- Of flapping links that could stand in for each other, the one with the highest penalty is withheld
  first. No link is restored so that another can be withheld, even one that's only waiting out
  `--min-hold`.
- `--max-hold` may be shorter than `--min-hold`, and always counts from the last drop, even one that
  doesn't make the link flap, and even if that puts off a restore that was due.
- Any restore ends `--min-hold`'s count, even one that fails, and the next withhold starts a new one.
- A withhold that the system failed to start may have left a stray too. A stray's time begins again at
  each start, until a restore after it has worked. That restore counts as a retry under rules 7 and 8,
  and the link may be withheld again before it.
- A link that leaves the layout loses its penalty and its downs. If it may be withheld, it gets one
  restore in each run until one succeeds. That waits for its own stray, and for the layout's restores
  or a turn under rule 8, and goes before any withhold. Its failure doesn't change the exit code. If
  the saved state is lost too, the link can't be known, and isn't restored.

### Saves, stops and failed starts
- While the disk fails, reports are acted on but answered with an error, and no link is withheld.
- A damaged state.json is copied to damaged.json.
- A stop or a failed start tries each restore once, and again if a stray may have undone it. Only a
  failed start makes that second try when the first has failed. A stop keeps the penalties, and exits
  with 1 if a link in the layout isn't restored or the save fails.
- A failed start doesn't change state.json, so the next start restores the same links again. A signal
  doesn't cut its restores short. It tries its socket before each, and only a refused connection counts
  as no listener, so one that it may not connect to, or that doesn't answer in 10 s, stops it.

### Output and callers
- If nobody reads the log, the daemon keeps 1 MB of lines, drops the rest, and later says how many. A
  stop then takes up to 20 s more to exit, or longer if the log is being read slowly.
- If standard output is a file that takes over 1 s to write, a command's output may come late. If
  `calm record` can't be started, the command still runs, and its output is lost.
- When every connection is taken, a new caller displaces the one that has sent nothing for longest. The
  daemon also closes one that's idle for ten minutes, or that leaves its replies unread.
- Up to 256 new callers are let in at a time. A status, or a list of monitors, may reflect reports sent
  just after it.

# Notes

## Rules that must always hold
1. Nobody is cut off by a withheld link. A link is only withheld while working links that are in use
   join its two ends, and its restore falls due as soon as they no longer do.
2. Hearing the same thing twice costs a link nothing. Only a drop adds a penalty, and a monitor that
   repeats itself never adds one, whatever other monitors say, and even across a restart.
3. A link that stops dropping is back within a fixed limit, however bad it was: its restore falls due
   at most `--max-hold` after its last drop, and then rule 7 applies.
4. A restart neither forgives a penalty nor stops it from fading.
5. No link is left withheld and forgotten, whether the command fails, the disk fills or the power
   goes, whichever of the program's processes are killed, and whatever becomes of the log, the saved
   state or a start. README.md gives the limits for a stray withhold.
6. If a withheld link stays steady, its restore falls due by the time that the status gave. That
   includes a link whose withhold is still running or has failed. While the restore is due and the link
   has a way round, the status gives no later time than now.
7. A restore that's due only waits for the command that's running, and for at most one restore of each
   other link that's out of use. So if N links are out of use, itself included, it has ended within
   (N + 1) × (`--timeout` + 1 s), plus the time that the daemon spends planning, saving and logging.
   If it failed, it falls due again 5 s later. That retry may also wait for one command under rule 8,
   and for the restore that undoes it, which makes N + 3. A stop or a restart begins the wait afresh.
8. Restores that keep failing don't shut out other work. After a restore fails, and before it's
   retried, one withhold gets a turn, or one restore of a link that has left the layout.
9. Printing never makes a command fail or wait, and never kills a service that it leaves running,
   whatever has become of the daemon's output. What a command prints never delays another command or
   changes the exit code. (The log has a limit of its own, below.)
10. A start that fails never withholds a link, forgives a penalty, or disturbs the daemon on its socket
    or its folder.
11. No link is withheld, or left withheld, on the strength of an expired report, or of a link that any
    monitor has down.
12. `--min-hold` never changes a penalty, and never starts a withhold of a link that isn't flapping.
13. The wait for the disk doesn't grow with the number of monitors that report together, up to the
    number that the daemon lets in at once. Each caller's replies keep their order.

## Other rules
- `--max-hold` and RETURNS give the time when a restore falls due, and rule 7 limits the wait after
  that.
- `--max-hold` and a lost way round outrank `--min-hold`.
- `--min-hold` counts from when the withhold's command starts, which is after its save. Any restore
  ends the count, even one that fails, and the next withhold starts a new one.
- `--min-hold` may be longer than `--max-hold`. That always counts from the last drop, even one that
  doesn't make the link flap, and even if it puts off a restore that was due.
- A link whose withhold has failed doesn't wait out `--min-hold`. Its RETURNS allows for the wait as
  long as a retry could start before it's steady, since that retry may work (rule 6).
- A link that's waiting out `--min-hold` isn't brought back so that a flapping one can be withheld.
- A withhold may go ahead of a restore's retry, one for each round of retries (rule 8).
- A withhold may have left a stray if it was killed by a signal, if the system failed to start it, or
  if the daemon died before saving its end. The stray gets that withhold's `--timeout`, from when the
  daemon sees the kill or from each later start, until a restore after that has worked.
- The restore that follows a stray counts as a retry under rules 7 and 8. Until it has worked, the link
  is no way round, but may be withheld again.
- A stopping daemon restores every link, and keeps the penalties.
- Ups don't outlast a restart, and only an up link is a way round, so a restart restores each withheld
  link for a short while.
- An up lasts for `--stale-after` from when the daemon read it, and has expired at that very moment.
- A down stands until the same monitor says up, even across a restart. A down in an older saved state
  is the unnamed monitor's.
- A drop is a down for a link that no monitor had down, except as its first report ever. So up,
  silent, down is one drop, and so is up, a restart, down. Staying down or silent counts as steady.
- A flapping link is withheld while it's down or silent too, but only if it has a way round. Otherwise
  it's left ready for the moment that it comes up.
- The log names a link once each time that it goes silent, whether or not that calls for a restore.
- A repeat that only renews an unexpired up, or repeats a down, writes nothing to the disk or the log,
  unless it's the link's first report in this run.
- A link keeps eight monitors at most, counting the unnamed one and an earlier run's downs. A ninth
  displaces the one whose up is oldest, or is refused if all eight say down. A refused report counts
  as never said: it doesn't end `unknown`, and the same down may be a drop later.
- Of flapping links that could stand in for each other, the one with the highest penalty is withheld
  first. The one left in use isn't swapped for a calmer one while it's up.
- A penalty has no ceiling, so a link that's restored by the limit may be withheld at its next drop.
- A link's name is one word of at most 255 bytes, with no control character or #, and doesn't begin
  with - or +. So is a monitor's, and `calm report` exits with 1 for a bad one, or with 2 if it
  looks like an option.
- Links work both ways, and several may join the same two places.
- A comment in the layout is a line that begins with #, or the rest of a line from a # that stands
  alone. Any other # is refused, since it may be part of a place's name, as in `house #2`.
- A report is answered `ok` once it's saved. While the disk fails, reports are acted on but answered
  with an error, and links are restored but not withheld.
- Setting the date doesn't move a penalty or an expiry. A reboot trusts the date: the time away goes
  by it, and is at least the time since the boot. A machine that loses its date may lose the time that
  it was off, and up to five minutes before that.
- A damaged state.json is copied to damaged.json, its penalties and downs are lost, and every link in
  the layout is restored.
- A down that was lost with the saved state, or that couldn't be saved, is new to the next run, so its
  repeat may be a drop.
- A link that leaves the layout while the saved state is lost or damaged can't be known, and isn't
  restored.
- A link that leaves the layout loses its penalty and its downs.
- A link that leaves the layout while it may be withheld gets one restore in each run, until one
  succeeds. That waits for any stray of its own, and until no link in the layout is due one, or for a
  turn under rule 8, and goes before any withhold. Its failure doesn't change the exit code.
- A stopping daemon tries each restore once, and again if a stray may have undone it. If one fails it
  exits with 1, and the next run retries.
- A start that fails doesn't change state.json, so the next start restores the same links again, even
  those whose restores worked. A signal doesn't cut its restores short.
- A start that fails tries its socket before each restore, and runs no more unless the connection is
  refused. So a socket that it may not connect to, or that doesn't answer in 10 s, counts as in use.
- If nobody reads the log, the daemon keeps 1 MB of lines and drops the rest, and later says how many.
  A stop then restores links as usual, but takes up to 20 s more to exit, or longer if the log is being
  read slowly. If the log is a terminal, the daemon waits up to 250 ms for it each time that it fills.
- If standard output is a file that takes over 1 s to write, the daemon goes on, and those words may
  come late.
- If `calm record` can't be started, the command still runs, and all its output is lost.
- The daemon serves 512 connections at once. One more displaces the caller that has sent nothing for
  longest. It also closes one that's idle for ten minutes, or that leaves its replies unread. It lets
  in up to 256 new callers at a time, whose reports share a save. A status, or a list of monitors, may
  reflect reports sent just after it.

# calm

Wind can make a radio link in a village's mesh go up and down all day, and each change disrupts
everyone. calm is a Linux daemon that keeps such links out of use until they settle. Your monitors
tell it when a link drops, and each drop adds to a penalty that fades with time. When the penalty is
high, calm runs a command of yours to *withhold* the link, and later runs it again to *restore* it.

It only withholds a link that has a *way round*, which means that other links join its two ends, and
each of them is up and in use.

## Try it

`stet build` writes the program to tmp/main. Put that on your PATH as `calm`, and run this in an empty
folder. It uses `echo` as the command, so it changes nothing on your network.

```sh
cat > layout <<END
# link  the two places that it joins
north   hall hill
ridge   hill mill
river   mill hall
lane    mill farm
END

calm serve --socket calm.sock --layout layout --state state --run echo 2> log &
sleep 1

for link in north ridge river lane; do calm report --socket calm.sock $link up; done
for state in down up down up down up; do
  for link in ridge lane; do calm report --socket calm.sock $link $state; done
done

sleep 1
calm status --socket calm.sock
kill $!
wait
```

```text
restore north
restore ridge
restore river
restore lane
withhold ridge
LINK   STATE  PENALTY  USE                   RETURNS
north  up           0  in use
ridge  up        2998  withheld              2027-01-08T00:01:12Z (in 29m 59s)
river  up           0  in use
lane   up        2998  flapping, but needed
restore ridge
```

The date will be half an hour from now. The two penalties and the time left may differ a little.

The daemon had no saved state, so it began by restoring every link. Two links flapped, but the lane
is the farm's only one, so it stayed in use. The ridge came back because the daemon was stopped.

## Set it up

**Write the layout** with a line for each link, as above. Restart the daemon when you change it.

**Write your command,** which is run as `PROGRAM withhold LINK` or `PROGRAM restore LINK`. It should
take the link out of the routing or put it back, and leave the radio on for the monitors to see. It
should exit with 0 once that's so, even if it was so already. If it fails or takes too long, it's due
again 5 seconds later. When it ends, the last 4,096 bytes that it printed go to the daemon's standard
output if it succeeded, and to the log (standard error) if it didn't.

**Have your monitors report** each change, and repeat it every minute or so, by running
`calm report --socket PATH --from MONITOR LINK up`, or `down`. Give each monitor its own name, since
reports with no `--from` all count as one unnamed monitor's. The daemon keeps each monitor's last
word. An up expires, and doesn't outlast a restart. A down stands until the same monitor says up.

**Run `calm serve`** as in the example, under something that restarts it after a crash, since links
stay withheld until then. Keep the `--state` folder on a disk that outlasts a reboot. `--run` takes a
path or a name on the PATH, which has to be an executable file outside that folder.

| Option | Default | Meaning |
|-|-|-|
| `--half-life` | 15m | How long a penalty takes to fade by half. A drop adds 1000. |
| `--withhold-at` | 2500 | The penalty at which a link counts as flapping. |
| `--restore-at` | 750 | The penalty at which it counts as steady again. |
| `--max-hold` | 1h | It also counts as steady this long after its last drop, whatever its penalty. |
| `--min-hold` | none | How long a withheld link stays out, even if it turns steady. |
| `--stale-after` | 5m | How long a monitor's up lasts, unless it's repeated. |
| `--timeout` | 10s | How long your command may take. |

Make `--stale-after` a few times the gap between your slowest monitor's repeats. If it's too short,
working links go silent between repeats. If it's too long, a household waits that long for a restore
when a mast dies along with its monitor.

Make `--min-hold` several times as long as your routers take to settle, such as 5m if they take half
a minute, and keep it well below `--max-hold`. If it's too long, steady links sit idle.

**Stop it** with SIGTERM, SIGINT or SIGHUP, and it restores every link first. Any other fatal signal
is a crash. It exits with 1 for a failure, and with 2 for a wrong command line.

## Watch it

`calm status` lists the links, and `calm monitors` lists each monitor's last word and its age. Both
take `--socket` and `--json`. A link's STATE is the first of these that fits.

| STATE | Meaning |
|-|-|
| `unknown` (null in JSON) | Nobody has reported it in this run. |
| `down` | Some monitor's last word is down. |
| `up` | Some monitor's up hasn't expired. |
| `silent` | Every up has expired. This adds no penalty. |

RETURNS is when a withheld link's restore falls due, which is when it's steady and has waited out any
`--min-hold`, counted from the start of its withhold. The restore falls due sooner if the link loses
its way round, if `--max-hold` has passed since its last drop, if it's steady and its withhold has
failed, or if the daemon stops or restarts.

## When things go wrong

**A retired monitor's down** keeps its link down for good. Find it with `calm monitors`, and report up
in that monitor's name. Leave out `--from` for the unnamed monitor, which is listed as `-`.

**If state.json is missing or damaged,** the daemon restores every link in the layout, and any
penalties and downs are lost.

**If a start fails,** it gives its error, tries to restore each link that the saved state says may be
withheld, and exits with 1. It runs no command if it can't read that state, if another daemon is using
it, or if anything is listening on its socket.

**A kill during a withhold** may leave a *stray*, which is a part of your command that runs on, and
could withhold the link after its restore. So the daemon restores the link as usual, and again once
that withhold's `--timeout` has passed since the kill or the restart. In between, the link shows as
`changing` and is no way round. A stop or a failed start waits for the second restore.

## Use the socket directly

Send the line `LINK up` or `LINK down`, which may begin with `from MONITOR`, and read back `ok` or
`error MESSAGE`. The lines `status` and `monitors` get `ok` and the JSON that `--json` prints. Anyone
who may write to the socket can report under any name, and the daemon's umask sets its mode.

## Limits

- The daemon only knows what it's told. If a way round drops, a household is cut off until that's
  reported or its last up expires, and the restore has run.
- Commands run one at a time, so ten restores that fall due together and take 1 s each need 10 s.
  With N links out of use, a restore has ended within (N + 1) × (`--timeout` + 1 s) of falling due,
  plus the time spent planning, saving and logging. A retry may wait for two commands more.
- A stray can cut a household off until the second restore. It's only undone if it ends within
  `--timeout` of its start, and state.json is kept. A restore that outlives a kill isn't allowed for,
  and could put a link back while it shows as withheld.
- A disk that hangs holds up the daemon, and a command that even SIGKILL can't end takes 10 s more.
  If the log is a slow terminal, the daemon waits up to 250 ms each time that it fills.
- After the machine is suspended, an expiry may be noticed up to a minute late. A reboot trusts the
  date, so penalties are forgiven if the last save had one that was far too early.
- A new `--max-hold` or `--half-life` applies to past drops, so a faded penalty can come back.
- A saved state that's well formed is trusted, even an older copy. Don't remove its folder while the
  daemon runs. A start can't know of a daemon that has another socket and another folder.
- A link keeps the words of eight monitors at most.
- The daemon serves 512 connections, and needs a hard limit of at least 1,024 open files. It cuts off
  a caller if the replies to what that sends at once exceed 1 MB.
- What standard output can't take at once is lost. A service that your command leaves running prints
  to a process that `ps` shows as `/proc/self/exe record`, which drops it all. Don't kill that.
- The daemon doesn't check your command's `#!` line, and under `nohup` it ignores SIGHUP.

## What is proved, and what is only tested

The numbers are those of the rules in NOTES.md. The proofs hold for every layout, and for times within
1,000 years. They go by the daemon's last look at the clock, and none says that it can't crash or
hang. Each start of a command checks, as it runs, that no other is still being watched.

### Nobody is cut off (rule 1)

It's proved that a withhold only starts if the link has a way round, and was flapping when it was
chosen. The link then doesn't count as in use until a restore exits with 0. A restore falls due once
the way round is lost, unless one has just failed or has to wait for a stray.

It's only tested that your command gets the right arguments, and that its exit is matched to the
command that was started.

### A flapping link is kept out (rule 11)

It's proved that when the daemon looks for a link to withhold, it finds one if any flapping link in
use has a way round. Until the daemon stops, it restores no flapping link that has a way round. Nor does
it restore a link within `--min-hold`, except for the reasons under "Watch it", and no retry or report
moves the start of that count. The option has no effect on a penalty, or on whether a link is flapping.

It's only tested that a withhold which failed or couldn't be saved is tried again, and that the count
doesn't outlast a restart.

### A steady link comes back when the status says (rules 3, 6, 7 and 8)

It's proved that a restore falls due at most `--max-hold` after the last drop, unless one has just
failed or has to wait for a stray. A link that this run has withheld has a RETURNS, and its restore is
due by then unless it drops again. RETURNS allows for no more than fading and `--min-hold`, and is
rounded up by less than a second. If no command is running, the daemon never asks to sleep past a
restore that's due, and then starts one even if the disk has failed. Only a retry may let some other
command go first, and each restore that goes ahead of a link's own leaves one fewer that can.

The limit in seconds is only tested, since it needs waits to end on time and commands to be stopped at
`--timeout`. It's also only tested that failing restores give way, that RETURNS leaves out `--min-hold`
once a failed withhold can't be retried in time, and that the printed status is current and has the
right PENALTY and USE.

### Only a drop costs anything (rule 2)

It's proved that a down adds one drop's points if no monitor had the link down, unless it's the link's
first report ever, and that no other report changes the penalty. A steady link only begins to flap at
`--withhold-at`. It then flaps until the time worked out for fading, or for `--max-hold` if that's less.
A report becomes its monitor's last word, renews no other monitor's up and ends no other's down. It's
only refused if eight other monitors say down. An up lasts for just `--stale-after`, and STATE follows
the table above.

It's only tested that a drop adds 1000, that the arithmetic of fading is right, and that a ninth monitor
displaces the oldest up. The same goes for reading the options, the layout, the clocks and the socket's
lines, for taking each report once and in order, and for the replies, the log and `calm monitors`.

### A restart forgives nothing (rules 2 and 4)

It's proved that what's saved reads back the same, unless it has impossible numbers or names. Each link
that's still in the layout gets back its downs and no up, and its penalty is older by the time away.
Within one boot that time is exact. Across a reboot it's the change in the date, or the time since the
boot if that's more.

It's only tested that each down, and the up that ends it, is saved before it's answered `ok`, that a
fading penalty is saved every five minutes, that a save outlasts a power cut, and that older files open.

### No link is left withheld and forgotten (rules 5 and 10)

It's proved that a withhold only starts once the saved state marks its link and has its `--timeout`.
The next run knows of every marked link, even one that has left the layout, and marks the whole layout
if it finds the state missing or damaged. A withhold that's seen to be killed, or was running at the
last save, counts as a stray until a restore that starts after its time has succeeded. A stop only
succeeds if every link in the layout is in use.

It's also proved that a start which fails, other than for a wrong command line, withholds nothing, saves
no penalty and exits with 1. If it can lock its folder and read the state, it starts a restore of each
marked link, unless it finds a listener on its socket. It starts no other command, and none unless its
latest look found no listener.

It's only tested that a garbled state.json counts as damaged, that a command dies if the daemon alone
is killed, that a link which has left the layout gets its restore, and that this restore, a stop and a
failed start all wait for a stray. So is the rest of a failed start: finding the state, holding the
lock, telling a listener from a dead daemon's socket, and refusing a `--run` that can't be run.

### Crowds and slow outputs don't hold it up (rules 9 and 12)

It's proved that one round of the daemon's loop saves at most three times, however many callers it
hears, and makes any save that's due before it answers them. The daemon itself never writes to standard
output.

It's only tested that callers who come together share a round, that idle ones don't shut out a report,
and that printing, a slow output and an unread log harm no command, service, restore or stop.

### How it's tested

`stet prove` checks the proofs, and `stet test --scripts` runs the tests. Those in src/scenes/ run the
whole daemon on a simulated machine, with a file for each subject. In weather.tests it meets drawn
layouts, reports, failing commands, kills and power cuts, and a separate model judges it. The scripts
in test/ run the real program. A real reboot hasn't been tried.

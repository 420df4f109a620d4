# calm

A Linux daemon that keeps flapping radio links out of a village's mesh. Each drop adds to a link's
penalty, which fades with time. A link with a high penalty is withheld, by a command that you
supply, unless that would cut somebody off.

## Try it

`stet build` writes the program to tmp/main. Put that on your PATH as `calm`, and in an empty folder:

```sh
cat > layout <<END
# link  the two places that it joins
north   hall hill
ridge   hill mill
river   mill hall
lane    mill farm
END

calm serve --socket calm.sock --layout layout --state state --run echo 2> log &
sleep 1

for link in north ridge river lane; do calm report --socket calm.sock $link up; done
for state in down up down up down up; do
  for link in ridge lane; do calm report --socket calm.sock $link $state; done
done

sleep 1
calm status --socket calm.sock
kill $!
```

```text
restore north
restore ridge
restore river
restore lane
withhold ridge
LINK   STATE  PENALTY  USE                   RETURNS
north  up           0  in use
ridge  up        2998  withheld              2027-01-08T00:01:12Z (in 29m 59s)
river  up           0  in use
lane   up        2998  flapping, but needed
restore ridge
```

The daemon had no saved state, so it began by restoring every link. Two links flapped, but the lane
is the farm's only one. The ridge came back because the daemon was stopped.

## Running it

| Option of `serve` | Default | Meaning |
|-|-|-|
| `--half-life` | 15m | How long a penalty takes to fade by half. A drop adds 1000. |
| `--withhold-at` | 2500 | The penalty at which a link counts as flapping. |
| `--restore-at` | 750 | The penalty at which it counts as steady again. |
| `--max-hold` | 1h | It also counts as steady this long after its last drop, whatever its penalty. |
| `--min-hold` | none | How long a withheld link stays out, even if it turns steady. See below for the exceptions. |
| `--stale-after` | 5m | How long a monitor's up lasts, unless it's repeated. |
| `--timeout` | 10s | How long your command may take. |

**Your command** (`--run PROGRAM`) is run as `PROGRAM withhold LINK` or `PROGRAM restore LINK`. It
should exit with 0 once that's so, even if it was so already. One that fails or takes too long is
due again 5 seconds later. Withhold a link by taking it out of the routing, and leave its radio on
for the monitor to see. The program may be a bare name on the PATH. The daemon refuses to start if
it's missing, isn't executable or lies in the `--state` folder. A script's `#!` line isn't checked.

**What your command prints,** on either of its outputs, goes to a `calm record` process that keeps
the last 4,096 bytes. When the command ends, those go to the log (standard error) if it failed, and
to the daemon's standard output if it succeeded. What that can't take at once is lost, which no command
notices, and nor does the exit code. A service that it leaves running may go on printing, even after the
daemon has gone, but its words are dropped. Its `calm record` lasts as long as it does, and shows in
`ps` as `/proc/self/exe record`. Don't kill that, or the service loses its reader.

**A kill during a withhold** may leave a *stray*: a part of your command that runs on, and takes effect
after the link's restore. So the daemon restores the link as usual, and again once the withhold's
`--timeout` has passed since the kill or the restart. In between, the link shows as `changing` and is
no way round. A stop or a failed start waits for that second restore. This only covers a stray that ends
within `--timeout` of its start, and after a restart, only if state.json has been kept.

**A link's restore falls due** when it's steady and has waited out any `--min-hold`, which is the time
under RETURNS, or sooner if it loses its way round. Commands run one at a time, so it may then wait
for the one that's running, and for one restore of each other link that's out of use. If ten fall due
together and each takes 1 s, the last is back 10 s after its RETURNS. At worst, with N links out of
use, a steady link's restore has ended `--max-hold` + (N + 1) × (`--timeout` + 1 s) after its last
drop, plus the time that the daemon spends planning, saving and logging. If it fails, its retry may
wait for two commands more, so that restores which keep failing can't stop every withhold.

**`--min-hold`** counts from when a link's withhold command starts. A retry or a further drop doesn't
start the count again, but a new withhold after a restore does. The link shows as `withheld` while it
waits, and RETURNS allows for the wait. It comes back sooner if:
- it loses its way round,
- `--max-hold` has passed since its last drop,
- it's steady and its withhold has failed, or
- the daemon stops or restarts.

**Choose `--min-hold`** to be the shortest calm that's worth two upsets: several times as long as your
routers take to settle, such as 5m if they take half a minute. If it's too long, steady links sit idle,
and can't stand in for others that begin to flap. Keep it well below `--max-hold`, which cuts it short.

**Your monitors** run `calm report --from MONITOR LINK up`, or `down`, at each change, and again every
minute or so. Give each its own name, which follows the rules for a link's. Reports with no `--from`
all come from one unnamed monitor. The daemon keeps each monitor's last word, for up to eight monitors
on a link. An up expires, and doesn't outlast a restart. A down stands until the same monitor says up.
Only an up link is a way round.

| A link's state | The first of these that fits |
|-|-|
| `unknown` (null in JSON) | Nobody has reported it in this run. |
| `down` | Some monitor's last word is down. |
| `up` | Some monitor's up hasn't expired. |
| `silent` | Every up has expired. This adds no penalty, and the log names the link. |

**Choose `--stale-after`** to be a few times the gap between your slowest monitor's repeats, so that
one or two can go missing: 5m suits a repeat each minute. If it's too short, working links go silent
between repeats, and the flapping links that they stand in for are restored and withheld again. If
it's too long, a household waits that long for a restore when a mast dies along with its monitor.

**`calm monitors --socket PATH`** shows which monitor needs a visit, and takes `--json` too. AGE is
the time since the word was last said, which is unknown for an earlier run's down until it's repeated.

```text
LINK   MONITOR  SAYS         AGE
ridge  -        down         unknown
ridge  hill     up           42s
ridge  mill     up, expired  913s
```

**A retired monitor's down** keeps its link down for good. Clear it by reporting up in its name, as in
`calm report --socket calm.sock --from mill ridge up`. Leave out `--from` for the unnamed monitor,
which is listed as `-`. It owns any down from before your monitors had names.

**The socket** can be used directly, by anyone who may write to it, under any monitor's name. The
daemon's umask sets its mode. Send the line `LINK up`, `LINK down`, either of those after
`from MONITOR`, `status` or `monitors`, and read a line back: `ok`, `error MESSAGE`, or for the last
two, `ok` and the JSON that `--json` prints. If 512 connections are open, a new one displaces the one
that has been idle longest. Reports that come together share a save, and each is answered after it.

**SIGTERM, SIGINT or SIGHUP** restores every link and stops the daemon. Restart it to change the
layout. Have it restarted after a crash, since links stay withheld until then, and keep `--state` on
a disk that outlasts a reboot. Any other fatal signal is a crash, and under `nohup`, SIGHUP is ignored.
Exit codes are 1 for a failure and 2 for a wrong command line.

**A start with no saved state** restores every link in the layout, since a first start can't be told
from one whose state.json was lost. Any penalties and downs are lost then.

**A start that fails** gives its error, tries once to restore each link that the saved state says may
be withheld, and exits with 1. It keeps every penalty, and the next start tries those restores again.
It runs no command if another daemon is using the state, if anything is listening on its `--socket`, or
if there's no readable saved state. It can't know of a daemon with another socket and another folder.

**Other limits:**
- The hard limit on open files should be at least 1,024.
- A caller is cut off if the replies to what it sends at once exceed 1 MB.
- A saved state that's well formed is trusted, even an older copy.
- The `--state` folder mustn't be removed while the daemon runs.
- A new `--max-hold` or `--half-life` applies to past drops, so a penalty that had faded can come back.

## How sure it is

The numbers are those of the rules in NOTES.md.

A link has a *way round* if other links join its two ends, and each of them is in use and up. Here up
means that no monitor has it down, and that an up from this run hadn't expired at the daemon's last
look at the clock.

### Proved, for every layout
- **Nobody is cut off (1, 11).** A withhold only starts if the link has a way round, and was flapping
  when the daemon chose it. The link then doesn't count as in use until a restore exits with 0.
- **A restore falls due (1, 3, 11)** once a link that may be withheld has no way round, or is steady
  and isn't waiting out `--min-hold`, or last dropped `--max-hold` ago. One that has failed waits 5 s,
  and one that a stray may undo waits for the stray's time.
- **A restore starts when it's due.** If no command is running, the daemon never asks to sleep past
  that time, and it then starts a restore, even if the disk has failed. Only a retry may let one other
  command go first.
- **Restores take turns (7).** Each restore that goes ahead of a link's own leaves one fewer that can,
  even if it fails.
- **A flapping link that has a way round isn't restored** until the daemon stops.
- **A command's outcome is recorded for its own link alone.**
- **No flapping link is overlooked.** When the daemon looks for a link to withhold, it only finds none
  if no flapping link that's in use has a way round.
- **The minimum hold (12).** The count begins when a withhold starts, and no retry or report moves it.
  Until `--min-hold` has passed, the link is only restored if it has no way round, its withhold has
  failed, it last dropped `--max-hold` ago, or the daemon stops or restarts. The option has no effect
  on a penalty, or on whether a link is flapping.
- **A report becomes its monitor's last word.** An up lasts for just `--stale-after`. A report renews
  no other monitor's up, and ends no other's down. A link keeps eight monitors at most, so a ninth
  displaces an up. It's only refused if all eight say down, and then the link is unchanged.
- **Only a drop costs anything (2).** A down for a link that no monitor had down adds one drop's
  points, unless it's the link's first report ever. No other report changes the penalty, so one that
  repeats its monitor's last word never does.
- **The thresholds.** A drop only makes a steady link flap if its penalty reaches `--withhold-at`.
  One that reaches it, or that finds the link flapping, leaves it flapping until the time worked out
  for fading to `--restore-at`, or for `--max-hold` if that's less.
- **STATE and RETURNS (6).** STATE is the first that fits in the table above. A link has a RETURNS just
  while this run has it withheld, or its withhold is running or has failed. Its restore is due by
  then, unless it drops again. RETURNS allows for no more than its fading and any `--min-hold`, within
  `--max-hold`, and is rounded up by less than a second. If the restore is already due and the link has
  a way round, RETURNS is now.
- **A restart keeps each saved penalty and down (2, 4).** What's saved reads back the same, unless it
  has impossible numbers or names. Each link that's still in the layout gets back its downs, no up, and
  its penalty as of its last drop, older by the time away. Within one boot, that time is exact. Across
  a reboot it's the change in the date, or the time since the boot if that's more.
- **The next run knows what may be withheld (5).** A withhold only starts once the saved state marks
  its link. A run that reads that state knows of every marked link, even one that has left the layout.
  One that finds it missing or damaged marks every link in the layout.
- **A stray is allowed for (5).** A withhold only starts once the saved state has its `--timeout`, and
  the next daemon counts that from its own start. A withhold that's seen to be killed gets as long. Only
  a restore that starts after that time, and succeeds, puts the link back in use or drops the stray.
- **Reports share a save (13).** A round of the daemon saves at most three times, however many callers
  it hears, and makes any save that's due before it answers them. That callers who come together are
  heard in the same round is only tested.
- **The daemon never writes to standard output itself (9).** That its `calm record` does so without
  waiting is only tested.
- **A stop only succeeds if every link in the layout is in use (5).** One that has left the layout may
  still be withheld.
- **A failed start only restores (5, part of 10).** It withholds nothing, saves no penalty and exits
  with 1. If it can lock its `--state` folder and read the saved state, it starts a restore of each
  marked link, unless it finds a listener on its socket. Otherwise it starts no command, and it only
  ever starts one if its latest look found no listener. This doesn't cover a wrong command line, which
  exits with 2 and restores nothing.

The proofs that add times together are for times within 1,000 years. None says that the daemon can't
crash or hang.

### Only tested
- That a drop adds 1000, the arithmetic of fading, and that the time worked out for it really reaches
  `--restore-at`.
- That reports which are sent together are each taken once, and in order.
- The status's PENALTY and USE.
- That a state.json which is cut short or garbled counts as damaged.
- That a withhold which failed, or couldn't be saved, is tried again.
- That RETURNS leaves out `--min-hold` once a failed withhold can't be retried in time, and that the
  count doesn't outlast a restart.
- Rule 7's limit in seconds. That needs a wait to end on time, or as soon as a report comes or a
  command ends, and a command to be stopped at `--timeout`.
- That your command gets its job's action and link as arguments, that an exit is matched to the job
  that was started, and that a command dies if the daemon alone is killed.
- That a stop, a failed start and the restore of a link that has left the layout all wait for a stray.
- That each down, and the up that ends it, is saved before it's answered `ok`, that a fading penalty
  is saved every five minutes, and that a save outlasts a power cut.
- That failing restores give way (8), and that a link which has left the layout gets its restore.
- That a failed start finds the saved snapshot, holds the lock to its end, and tries each restore just
  once if there's no stray. That it looks at the socket before each, and can tell a listener from a dead
  daemon's socket. That a `--run` which can't be run is refused.
- That a ninth monitor displaces the oldest up, that a refused report is answered with an error, and
  that a down in an older saved state is the unnamed monitor's.
- That a mere repeat writes nothing, that the log names a silent link, and what `calm monitors` lists.
- That a new caller displaces the one that has been idle longest.
- Reading the options, the layout, the clocks and the socket's lines.
- That a log which nobody reads doesn't hold up the daemon, that printing harms no command or
  service, that a slow output neither delays a restore nor spoils a stop, and that a failing command's
  last words are logged.
- That the status which is printed comes from the daemon's current state.

The whole daemon is run through drawn weather on drawn layouts of six links, with three monitors,
expiring reports, minimum holds, slow, failing and hanging commands, stops, kills, power cuts and lost
state. A separate model (src/village.tests) judges it. Other simulated runs cover a full or slow disk,
a changed date or layout, failed starts, strays, and monitors that report at once. The scripts in test/
run the real program. A real reboot hasn't been tried.

### Checked as it runs
Each start of a command checks that no other is still being watched, and panics if one is.

### Not covered
The daemon only knows what it's told, so a household can be cut off from when its way round drops
until that's reported, or its last up expires, and the restore has run. After the machine is
suspended, an expiry may be noticed up to a minute late. A disk that hangs holds up the daemon, and a
command that even SIGKILL can't end takes 10 s more to give up on. A reboot trusts the date, so if the
last save had one that was far too early, and the next start has the right one, penalties are
forgiven.

A stray that does take effect can cut a household off until the second restore. A restore that outlives
a kill isn't allowed for, and could put a link back in the routing while it shows as withheld. If the
log is a slow terminal, the daemon waits up to 250 ms each time that it fills.

# calm

A Linux daemon that keeps flapping radio links out of a village's mesh. Each drop adds to a link's
penalty, which fades with time. A link with a high penalty is withheld, by a command that you
supply, unless that would cut somebody off.

## Try it

`stet build` writes the program to tmp/main. Put that on your PATH as `calm`, and in an empty folder:

```sh
cat > layout <<END
# link  the two places that it joins
north   hall hill
ridge   hill mill
river   mill hall
lane    mill farm
END

calm serve --socket calm.sock --layout layout --state state --run echo 2> log &
sleep 1

for link in north ridge river lane; do calm report --socket calm.sock $link up; done
for state in down up down up down up; do
  for link in ridge lane; do calm report --socket calm.sock $link $state; done
done

sleep 1
calm status --socket calm.sock
kill $!
```

```text
withhold ridge
LINK   STATE  PENALTY  USE                   RETURNS
north  up           0  in use
ridge  up        2998  withheld              2027-01-08T00:01:12Z (in 29m 59s)
river  up           0  in use
lane   up        2998  flapping, but needed
restore ridge
```

Both links flapped, but the lane is the farm's only one. The ridge came back because the daemon was
stopped.

## Running it

| Option of `serve` | Default | Meaning |
|-|-|-|
| `--half-life` | 15m | How long a penalty takes to fade by half. A drop adds 1000. |
| `--withhold-at` | 2500 | The penalty at which a link counts as flapping. |
| `--restore-at` | 750 | The penalty at which it counts as steady again. |
| `--max-hold` | 1h | It also counts as steady this long after its last drop, whatever its penalty. |
| `--timeout` | 10s | How long your command may take. |

**Your command** (`--run PROGRAM`) is run as `PROGRAM withhold LINK` or `PROGRAM restore LINK`. It
should exit with 0 once that's so, even if it was so already. One that fails or takes too long is
tried again 5 seconds later. Commands run one at a time, so a slow one delays the next restore.
Withhold a link by taking it out of the routing, and leave its radio on for the monitor to see.

**Your monitors** run `calm report` at each change, and again every minute or so. The repeats matter,
since after a restart no link is relied on as a way round until it's reported up.

**The socket** can be used directly, by anyone who may write to it. The daemon's umask sets its mode.
Send the line `LINK up`, `LINK down` or `status`, and read a line back: `ok`, `error MESSAGE`, or for
`status`, `ok` and the JSON that `calm status --json` prints.

**SIGTERM, SIGINT or SIGHUP** restores every link and stops the daemon. Restart it to change the
layout. Have it restarted after a crash, since links stay withheld until then, and keep `--state` on
a disk that outlasts a reboot. Exit codes are 1 for a failure and 2 for a wrong command line.

## How sure it is

Proved, for every layout:
- The planner only chooses to withhold a link if it's flapping, and other links that are reported up
  and in use join its ends. It only leaves a flapping link in use if they don't, or if
  withholding it has just failed.
- It chooses a restore before anything else while any withheld link has no such way round, or last
  dropped `--max-hold` ago, unless that link's restore has just failed.
- Going from up to down adds one drop's points to a link's penalty, and no other report changes it.
- A link that's rebuilt from its saved record has the same penalty, older by the time away.
- A withhold command only starts once a save that marks the link as perhaps withheld has succeeded.

Only tested:
- The arithmetic of fading and of the two thresholds, the status's return times, and reading the
  layout.
- Writing and reading the state file, and working out the time away.
- That the daemon asks the planner on time and does what it says. Simulated runs cover failing
  commands, kills, power cuts, a full disk, a changed date and monitors that report at once. The
  scripts in test/ run the real program.

The daemon only knows what it's told, so a household can be cut off from when its way round drops
until that's reported and the restore has run.

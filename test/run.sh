#!/bin/sh
# Runs the built daemon, $PROGRAM, with a real socket, clock, command and signals.
set -eu

cat > route <<'END'
#!/bin/sh
echo "$1 $2" >> commands
echo "$ROUTER $(grep NoNewPrivs /proc/self/status)" > inherited
if [ -e hang ]; then
  rm hang
  sleep 60 &
  echo $! > sleeper
  wait
fi
END
chmod +x route
printf 'a hall hill\nb hill mill\nc mill hall\nspur mill farm\n' > layout
: > commands
export ROUTER=hall

eventually() {
  for _ in $(seq 300); do
    if "$@" > /dev/null 2>&1; then return; fi
    sleep 0.1
  done
  echo "this never became true: $*"
  cat commands log
  exit 1
}

start() {
  "$PROGRAM" serve --socket calm.sock --layout layout --state state --run ./route "$@" 2>> log &
  daemon=$!
  eventually "$PROGRAM" status --socket calm.sock
}

report() { "$PROGRAM" report --socket calm.sock "$@"; }
report_all_up() { for link in a b c spur; do report $link up; done; }
flap() { for _ in 1 2 3; do report "$1" down; report "$1" up; done; }
shows() { "$PROGRAM" status --socket calm.sock | grep -- "$1"; }
has_run() { [ "$(paste -s -d, commands)" = "$1" ]; }

expect_commands() {
  eventually has_run "$1"
  : > commands
}

scene() { current_scene=$1; }

finish() {
  [ $? = 0 ] || echo "this scene failed: $current_scene"
  kill -9 $daemon 2> /dev/null || true
}

trap finish EXIT

scene 'a start with no saved state restores every link'
start
expect_commands 'restore a,restore b,restore c,restore spur'

scene "a link in the ring is withheld, and the farm's only link isn't"
report_all_up
flap spur
flap a
expect_commands 'withhold a'
eventually shows '^a .* withheld .*Z (in '
eventually shows '^spur .* needed'

scene "the command has the operator's variables, and may use sudo if the operator may"
[ "$(cat inherited)" = "hall $(grep NoNewPrivs /proc/self/status)" ]

scene 'after a kill, a link is restored until its way round has been heard from'
kill -9 $daemon
wait $daemon || true
start --timeout 2s
expect_commands 'restore a'
report_all_up
expect_commands 'withhold a'
eventually shows '^a .* withheld'

scene 'a command that hangs is stopped, with all that it started, and tried again'
touch hang
report b down
expect_commands 'restore a,restore a'
[ ! -e "/proc/$(cat sleeper)" ]
report b up
expect_commands 'withhold a'

scene 'a stop restores the withheld link'
kill $daemon
wait $daemon
expect_commands 'restore a'

scene "a withhold dies with the daemon, but the next run can't know that, and restores twice"
start
touch hang
rm sleeper
report_all_up
expect_commands 'withhold a'
eventually [ -s sleeper ]
kill -9 $daemon
wait $daemon || true
eventually [ ! -e "/proc/$(cat sleeper)" ]
start
expect_commands 'restore a'
kill $daemon
wait $daemon
expect_commands 'restore a'

scene 'the limit brings a link back, with no report to prompt it'
start --max-hold 3s
report_all_up
flap c
expect_commands 'withhold c,restore c'
kill $daemon
wait $daemon

scene "a link that's steady after 4 s stays out for the minimum, and then needs no report"
rm state/state.json
start --half-life 2s --min-hold 8s --withhold-at 1500
expect_commands 'restore a,restore b,restore c,restore spur'
report_all_up
began=$(date +%s)
flap a
expect_commands 'withhold a,restore a'
[ $(($(date +%s) - began)) -ge 8 ]

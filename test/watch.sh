#!/bin/sh
# Measures an importer beside a real server. Shared memory is in shared.sh, since the kernel counts
# it for the whole machine.
set -eu
. "$(dirname "$0")/helpers.sh"
echo map > town
echo larger map > county

expect_untouched() {
  ask pass
  test ! -e signals
}

start_server
ask 'held = b"x" * (100 << 20)'

echo "A server counts once, with a worker that it starts later, and isn't waited for."
load='echo "in_worker(lambda: hold(100, 0.7)); os.wait()" > requests; sleep 1'
measure_town 0 --watch $server --watch $server -- sh -c "$load"
expect_peak 200 219
tr -d ' \n' < trials.json > flat
expect_text flat '"servers":\["server.py"\]'
if grep waiting err; then exit 1; fi

echo "Its trials aren't mixed with those that didn't watch it."
measure 2 -e town -- sh -c "$load"
expect_text err 'watched other servers'

echo "A spike from before the trial doesn't make a lower bound, and one during it does."
ask 'hold(300, 0); in_worker(lambda: hold(300, 0)); os.wait()'
measure_town 0 --watch $server -- sh -c 'sleep 0.2'
expect_peak 100 119
for spike in 'hold(100, 0)' 'in_worker(lambda: hold(200, 0)); os.wait()'; do
  measure_town 0 --watch $server --interval 1m -- sh -c "sleep 0.2; echo '$spike' > requests; sleep 1"
  expect_text out 'at least .*sampling may have missed'
done

echo "At the ceiling, only the importer is killed, even if it has just ended."
for ending in 'sleep 60' 'sleep 1'; do
  interval=$(if [ "$ending" = 'sleep 1' ]; then echo 1m; else echo 20ms; fi)
  measure_town 0 -e county --watch $server --ceiling 180M --interval $interval -- \
    sh -c "sleep 0.2; echo 'more = b\"x\" * (100 << 20)' > requests; $ending"
  expect_text trials.json '"ending": "hit_ceiling"'
  expect_text err 'the server may still be busy'
  ask 'del more'
done
expect_untouched

echo "Nor is it signalled if the importer fails, or mapfit is stopped."
measure_town 1 --watch $server -- sh -c 'exit 3'
for signal in TERM KILL; do
  rm trials.json
  sh -c 'echo $$ > mapfit_pid; exec "$@"' sh "$PROGRAM" measure -t trials.json -e town \
    --watch $server -- sh -c "kill -$signal \$(cat mapfit_pid); sleep 60" '{extract}' \
    2> err && { echo "a stopped run succeeded"; exit 1; }
done
expect_untouched

echo "A thread is no process, and neither mapfit nor its ancestors can be watched."
ask 'thread = threading.Thread(target=hold, args=(0, 5), daemon=True); thread.start()'
ask 'open("thread", "w").write(str(thread.native_id))'
measure_town 2 --watch $server --watch "$(cat thread)" -- touch ran
expect_text err 'no process'
measure_town 2 --watch $server --watch $$ -- touch ran
expect_text err 'ancestor'
expect_exit 2 sh -c 'exec "$0" measure -t trials.json -e town --watch $$ -- touch ran {extract}' "$PROGRAM"
expect_text err 'mapfit or an ancestor'
test ! -e ran
test ! -e trials.json

echo "A server that ends spoils the run, and the earlier trial is kept."
end_at_county='case $0 in *county) echo "os._exit(0)" > requests ;; esac; sleep 0.5'
measure_town 1 -e county --watch $server -- sh -c "$end_at_county"
expect_text err 'has ended'
test "$(grep '"extract":' trials.json | tr -d ' ')" = '"extract":"town",'

echo "A restarted server is the same one."
start_server
ask pass
measure 0 -e town --watch $server -- sh -c "$end_at_county"
test "$(grep -c '"extract":' trials.json)" = 2

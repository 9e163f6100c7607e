#!/bin/sh
# Measures an importer beside a real server. Shared memory is in shared.sh, since the kernel counts
# it for the whole machine.
set -eu
. "$(dirname "$0")/helpers.sh"
echo map > town
echo larger map > county

# watch CODE SCRIPT [OPTION...]
watch() {
  expected=$1 script=$2
  shift 2
  rm -f trials.json
  expect_exit "$expected" "$PROGRAM" measure -t trials.json -e town --watch $server "$@" -- \
    sh -c "$script" '{extract}'
}

expect_finished() { expect_text out ": peak $1[01][0-9] MiB"; }

expect_untouched() {
  ask pass
  test ! -e signals
}

start_server
ask 'held = b"x" * (100 << 20)'

echo "A server counts once, with a worker that it starts later, and isn't waited for."
watch 0 'echo "in_worker(lambda: hold(100, 0.7)); os.wait()" > requests; sleep 1' --watch $server
expect_finished 2
tr -d ' \n' < trials.json > flat
expect_text flat '"servers":\["server.py"\]'
if grep waiting err; then exit 1; fi

echo "Its trials aren't mixed with those that didn't watch it."
expect_exit 2 "$PROGRAM" measure -t trials.json -e town -- sh -c "$script" '{extract}'
expect_text err 'watched other servers'

echo "A spike from before the trial doesn't make a lower bound, and one during it does."
ask 'hold(300, 0); in_worker(lambda: hold(300, 0)); os.wait()'
watch 0 'sleep 0.2'
expect_finished 1
for spike in 'hold(100, 0)' 'in_worker(lambda: hold(200, 0)); os.wait()'; do
  watch 0 "sleep 0.2; echo '$spike' > requests; sleep 1" --interval 1m
  expect_text out 'at least .*sampling may have missed'
done

echo "At the ceiling, only the importer is killed, even if it has just ended."
for ending in 'sleep 60' 'sleep 1'; do
  interval=$(if [ "$ending" = 'sleep 1' ]; then echo 1m; else echo 20ms; fi)
  watch 0 "sleep 0.2; echo 'more = b\"x\" * (100 << 20)' > requests; $ending" \
    -e county --ceiling 180M --interval $interval
  expect_text trials.json '"ending": "hit_ceiling"'
  expect_text err 'the server may still be busy'
  ask 'del more'
done
expect_untouched

echo "Nor is it signalled if the importer fails, or mapfit is stopped."
watch 1 'exit 3'
for signal in TERM KILL; do
  rm trials.json
  sh -c 'echo $$ > mapfit_pid; exec "$@"' sh "$PROGRAM" measure -t trials.json -e town \
    --watch $server -- sh -c "kill -$signal \$(cat mapfit_pid); sleep 60" '{extract}' \
    2> err && { echo "a stopped run succeeded"; exit 1; }
done
expect_untouched

echo "A thread is no process, and neither mapfit nor its ancestors can be watched."
ask 'thread = threading.Thread(target=hold, args=(0, 5), daemon=True); thread.start()'
ask 'open("thread", "w").write(str(thread.native_id))'
watch 2 'touch ran' --watch "$(cat thread)"
expect_text err 'no process'
watch 2 'touch ran' --watch $$
expect_text err 'ancestor'
expect_exit 2 sh -c 'exec "$0" measure -t trials.json -e town --watch $$ -- touch ran {extract}' "$PROGRAM"
expect_text err 'mapfit or an ancestor'
test ! -e ran
test ! -e trials.json

echo "A server that ends spoils the run, and the earlier trial is kept."
watch 1 'case $0 in *county) echo "os._exit(0)" > requests ;; esac; sleep 0.5' -e county
expect_text err 'has ended'
test "$(grep '"extract":' trials.json | tr -d ' ')" = '"extract":"town",'

echo "A restarted server is the same one."
start_server
ask pass
expect_exit 0 "$PROGRAM" measure -t trials.json -e town --watch $server -- sh -c "$script" '{extract}'
test "$(grep -c '"extract":' trials.json)" = 2

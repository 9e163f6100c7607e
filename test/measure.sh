#!/bin/sh
# Measures real processes whose memory is known.
set -eu
. "$(dirname "$0")/helpers.sh"
echo map > town
echo larger map > county

expect_missed() {
  expect_text out 'at least .*sampling may have missed'
  expect_text trials.json '"ending": "missed_peak"'
}

expect_ended() {
  if kill -0 "$(cat pid)" 2> /dev/null; then echo "process $(cat pid) is still running"; exit 1; fi
}

cat > hold.py <<'END'
import os, sys, time
open("pid", "w").write(str(os.getpid()))
held = b"x" * (int(sys.argv[1]) << 20)
time.sleep(float(sys.argv[2]))
END

echo "Processes are added when they overlap, and not when they take turns."
measure_town 0 -- sh -c "$python hold.py 200 1; $python hold.py 100 1"
expect_peak 200 219
measure_town 0 -- sh -c "$python hold.py 200 2 & $python hold.py 100 2; wait"
expect_peak 300 319
expect_text trials.json '/hold.py": 3[1-3][0-9]{7}'

echo "A program goes by its file, however long its name."
mkdir nodes ways
for folder in nodes ways; do cp "$(command -v sleep)" $folder/a-very-long-program-name; done
measure_town 0 -- sh -c 'nodes/a-very-long-program-name 0.3; cd ways; ./a-very-long-program-name 0.3'
expect_text trials.json '/nodes/a-very-long-program-name": '
expect_text trials.json '/ways/a-very-long-program-name": '

echo "A process that detaches is still measured, and waited for."
measure_town 0 -- sh -c "(setsid $python hold.py 100 1 &)"
expect_peak 100 119
expect_text err 'the importer has exited; waiting for'

echo "Memory that forked workers share counts once."
measure_town 0 -- "$python" -c '
import os, time
held = b"x" * (100 << 20)
os.fork(); os.fork(); time.sleep(1); os._exit(0)'
expect_peak 100 119

echo "Workers that come and go don't hide their parent's memory, or let it pass the ceiling."
truncate -s 8M 8.pbf
rm trials.json
measure 0 -e 8.pbf --ceiling 1G -- "$python" "$tests/batch.py"
expect_peak 231 281 8.pbf
measure 0 -e 8.pbf --ceiling 175M -- "$python" "$tests/batch.py"
expect_text out 'stopped at the ceiling'

echo "Memory isn't doubled by vfork, and processes that come and go don't upset the sampling."
measure_town 0 --interval 1ms -- "$python" -c '
import subprocess
held = b"x" * (100 << 20)
for _ in range(2000): subprocess.run(["true"])'
expect_peak 100 119

echo "A mapped file isn't memory that the import needs."
measure_town 0 -- "$python" -c '
import mmap, time
held = b"x" * (100 << 20)
with open("big", "wb") as big: big.truncate(200 << 20)
with open("big", "rb") as big: pages = mmap.mmap(big.fileno(), 0, prot=mmap.PROT_READ)
pages.find(b"x"); time.sleep(1)'
expect_peak 100 119
rm big

echo "A spike between two samples makes the trial a lower bound."
measure_town 0 --interval 2s -- "$python" -c '
import time
time.sleep(0.3); held = b"x" * (100 << 20); del held; time.sleep(3)'
expect_missed

echo "A file that's mapped only between two samples doesn't raise the peak."
head -c 100M /dev/zero > cached
measure_town 0 --interval 1s -- "$python" -c '
import mmap, time
held = b"x" * (50 << 20)
time.sleep(1.3)
with open("cached", "rb") as file: pages = mmap.mmap(file.fileno(), 0, prot=mmap.PROT_READ)
pages[::4096]; pages.close(); time.sleep(1.5)'
expect_peak 50 69

echo "A process that no sample saw makes the trial a lower bound."
measure_town 0 --interval 1m -- sh -c "sleep 0.5; $python hold.py 100 0"
expect_missed

echo "So does a smaller one, and one that grows after its last sample."
cat > late.py <<'END'
import sys, time
time.sleep(float(sys.argv[1]))
held = b"x" * (90 << 20)
END
for wait in 0 2; do
  measure_town 0 --interval 2s -- sh -c "$python hold.py 100 2.2; $python late.py $wait"
  expect_missed
done

echo "But a script's many small commands don't."
measure_town 0 --interval 1s -- sh -c "$python hold.py 100 1.5; for n in \$(seq 500); do expr 1; done"
expect_peak 100 119

echo "The ceiling stops even a detached process, and no larger extract is tried."
measure_town 0 -e county --ceiling 100M -- sh -c "(setsid $python hold.py 200 60 &)"
expect_text out '^town .*at least [12].. MiB .stopped at the ceiling'
expect_text trials.json '"ending": "hit_ceiling"'
expect_text out 'Skipped 1 more extract'
expect_ended

echo "Ctrl-Z doesn't take the ceiling away."
cat > grow.py <<'END'
import os, time
open("pid", "w").write(str(os.getpid()))
held = []
for _ in range(100): held.append(b"x" * (10 << 20)); time.sleep(0.03)
END
# Like a shell, it gives the job a group of its own, and signals all of that.
cat > pause.py <<'END'
import os, signal, subprocess, sys, time
job = subprocess.Popen(sys.argv[1:], preexec_fn=os.setpgrp)
while not os.path.exists("pid") and job.poll() is None: time.sleep(0.01)
os.killpg(job.pid, signal.SIGTSTP); time.sleep(2); os.killpg(job.pid, signal.SIGCONT)
sys.exit(job.wait())
END
rm pid trials.json
expect_exit 0 "$python" pause.py \
  "$PROGRAM" measure -t trials.json -e town --ceiling 200M -- "$python" grow.py '{extract}'
expect_text out 'at least 2.. MiB .stopped at the ceiling'
expect_text err "a trial can't be paused"
expect_ended

echo "A signal stops everything that the importer started."
for signal in TERM KILL; do
  rm -f pid trials.json
  "$PROGRAM" measure -t trials.json -e town -- sh -c "setsid $python hold.py 1 60 & wait" '{extract}' 2> err &
  for _ in $(seq 100); do [ -s pid ] || sleep 0.1; done
  kill -$signal $!
  if wait $!; then echo "a stopped run succeeded"; exit 1; fi
  if [ $signal = KILL ]; then
    for _ in $(seq 100); do if kill -0 "$(cat pid)" 2> /dev/null; then sleep 0.1; fi; done
  fi
  expect_ended
done

echo "A child that mapfit inherits isn't part of the import."
rm trials.json
expect_exit 0 sh -c '"$0" hold.py 300 2 & exec "$@"' "$python" \
  "$PROGRAM" measure -t trials.json -e town -- "$python" hold.py 100 2 '{extract}'
expect_peak 100 119

echo "An importer that fails gives no trial."
measure_town 1 -- sh -c 'exit 3'
expect_text err 'failed with exit code 3'
expect_text trials.json '"trials": \[\]'
measure_town 1 -- sh -c 'kill -9 $$'
expect_text err 'killed by signal 9'
measure_town 1 -- ./absent
expect_text err "didn't start"

echo "An importer that fails or is stopped keeps the earlier trials, and tries no larger extract."
echo the largest map > state
for ending in 'exit 3' 'kill -TERM $(cat mapfit_pid); sleep 60'; do
  rm -f trials.json tried
  echo "echo \$1 >> tried; case \$1 in *county) $ending ;; esac" > import.sh
  sh -c 'echo $$ > mapfit_pid; exec "$@"' sh \
    "$PROGRAM" measure -t trials.json -e state -e county -e town -- sh import.sh '{extract}' \
    > out 2> err && { echo "a spoiled run succeeded"; exit 1; }
  test "$(grep '"extract":' trials.json | tr -d ' ')" = '"extract":"town",'
  test "$(wc -l < tried)" = 2
done

# Huge pages are counted for the whole machine, so these could make another script's trial a lower bound.
run_alone
echo "A file that was mapped doesn't hide a spike, even one of huge pages."
for advice in MADV_NORMAL MADV_HUGEPAGE; do
  measure_town 0 --interval 2s -- "$python" -c '
import mmap, sys, time
with open("cached", "rb") as file: pages = mmap.mmap(file.fileno(), 0, prot=mmap.PROT_READ)
pages[::4096]; time.sleep(2.3); pages.close()
spike = mmap.mmap(-1, 80 << 20, flags=mmap.MAP_PRIVATE)
if sys.argv[1] == "MADV_HUGEPAGE": spike.madvise(mmap.MADV_HUGEPAGE)
spike[::4096] = b"x" * (20 << 10); spike.close(); time.sleep(2.2)' $advice
  expect_missed
done

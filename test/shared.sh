#!/bin/sh
# Measures real shared memory. The kernel counts it for the whole machine, so no other script has any.
set -eu
. "$(dirname "$0")/helpers.sh"
echo map > town

echo "Shared memory still counts once the workers that filled it have ended."
measure_town 0 -- "$python" -c '
import mmap, os, time
shared = mmap.mmap(-1, 400 << 20)
for part in range(4):
    if os.fork() == 0:
        shared[part * 50 << 20:(part + 1) * 50 << 20:4096] = b"x" * (50 << 8)
        time.sleep(0.2); os._exit(0)
    os.wait()'
expect_peak 200 219

echo "A cache that overwrites the last run's counts in full."
CACHE=$(mktemp /dev/shm/mapfit.XXXXXX)
export CACHE
trap 'rm -f "$CACHE"' EXIT
head -c 100M /dev/zero > "$CACHE"
truncate -s 2M 2.pbf
rm -f trials.json
measure 0 -e 2.pbf -- "$python" "$tests/cache.py"
expect_peak 97 117 2.pbf
rm "$CACHE"

echo "Shared memory counts once while workers are taking it up, or letting it go."
cat > workers.py <<'END'
import mmap, os, sys, time
deed = sys.argv[1]
pages = mmap.mmap(-1, 1000 << 20, flags=mmap.MAP_PRIVATE if deed == "free" else mmap.MAP_SHARED)
pages[::4096] = b"x" * (1000 << 8)
for _ in range(4):
    if os.fork() == 0:
        if deed == "read": pages[::4096]
        if deed == "write": pages[::4096] = b"y" * (1000 << 8)
        if deed == "free": time.sleep(0.2); pages.close()
        time.sleep(0.5); os._exit(0)
for _ in range(4): os.wait()
END
for deed in read write free; do
  measure_town 0 -- "$python" workers.py $deed
  expect_peak 1000 1019
done

echo "A server's shared memory counts once, though an ended worker filled it before the trial."
start_server
ask 'file = os.memfd_create("cache"); os.truncate(file, 200 << 20); cache = mmap.mmap(file, 0)'
ask 'in_worker(lambda: cache.write(b"x" * (200 << 20))); os.wait(); os.dup2(file, 99)'
measure_town 0 --watch $server -- sh -c 'sleep 0.2'
expect_text trials.json 'server.py": 2[12][0-9]{7}'
ask 'cache[::4096]'
measure_town 0 --watch $server -- "$python" -c "
import mmap, time
with open('/proc/$server/fd/99', 'r+b') as file: cache = mmap.mmap(file.fileno(), 0)
cache[::4096]; time.sleep(0.5)"
expect_peak 200 219

echo "It still counts once while the importer unmaps it, though the machine has more."
more=$(mktemp /dev/shm/mapfit.XXXXXX)
trap 'rm -f "$more"; kill -KILL $server' EXIT
head -c 300M /dev/zero > "$more"
measure_town 0 --watch $server --interval 1ms --ceiling 250M -- "$python" -c "
import mmap, time
file = open('/proc/$server/fd/99', 'r+b')
for access in [mmap.ACCESS_WRITE] * 40 + [mmap.ACCESS_COPY] * 10:
    cache = mmap.mmap(file.fileno(), 0, access=access); cache[::4096]; time.sleep(0.05); cache.close()"
expect_peak 200 219
rm "$more"
kill -KILL $server
wait $server || true
trap - EXIT

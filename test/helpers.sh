# Shared by the scripts here, which run the built program, $PROGRAM, in an empty folder.

tests="$(dirname "$0")/../test"

# This skips any wrapper that a version manager puts around Python.
python=$(python3 -c 'import sys; print(sys.executable)')

# The scripts run side by side, and each holds a shared lock on this file until it ends.
exec 9< "$tests/helpers.sh"
flock --shared 9

# Waits until no other script is running, and lets none start until this one ends.
run_alone() { flock --exclusive 9; }

# Runs a command, saves what it prints in the files out and err, and checks its exit code.
expect_exit() {
  expected_code=$1
  shift
  code=0
  "$@" > out 2> err || code=$?
  if [ "$code" != "$expected_code" ]; then
    echo "$*: expected exit code $expected_code, but got $code: $(cat out err)"
    exit 1
  fi
}

# expect_text FILE PATTERN
expect_text() {
  grep -qE -- "$2" "$1" || { echo "expected '$2' in $1, but got: $(cat "$1")"; exit 1; }
}

# measure CODE OPTION... -- COMMAND...: adds trials to trials.json, and checks the exit code. The
# extract is the command's last argument.
measure() {
  expected=$1
  shift
  expect_exit "$expected" "$PROGRAM" measure -t trials.json "$@" '{extract}'
}

# The same, but it makes a new trials.json, and begins with the extract town.
measure_town() {
  expected=$1
  shift
  rm -f trials.json
  measure "$expected" -e town "$@"
}

# expect_peak LEAST MOST [EXTRACT]: the last measure's trial of that extract, or else of town,
# finished. Its peak is between so many MiB, both as it was printed and as it was saved.
expect_peak() {
  "$python" - "$1" "$2" "${3:-town}" <<'END'
import json, re, sys
least, most, extract = int(sys.argv[1]), int(sys.argv[2]), sys.argv[3]
out = open("out").read()
line = re.search(rf"^{re.escape(extract)} .*: peak ([0-9.]+) ([MG])iB$", out, re.MULTILINE)
if not line: sys.exit(f"expected a finished trial of {extract}, but got: {out}")
printed = float(line[1]) * (1024 if line[2] == "G" else 1)
trial = [each for each in json.load(open("trials.json"))["trials"] if each["extract"] == extract][-1]
saved = max(sum(each.values()) for each in trial["snapshots"]) / 2**20
if trial["ending"] != "finished" or not (least <= printed <= most and least <= saved <= most):
    sys.exit(f"expected {least} to {most} MiB, but saved {saved:.1f} ({trial['ending']}), and printed: {out}")
END
}

# Starts server.py, whose number is then in $server. It ends by itself within two minutes.
start_server() {
  rm -f requests
  mkfifo requests
  "$python" "$tests/server.py" &
  server=$!
  trap 'kill -KILL $server 2> /dev/null || true' EXIT
}

# Has the server run a line of Python, and waits until it has.
ask() {
  rm -f answered
  echo "$1; open('answered', 'w').close()" > requests
  for _ in $(seq 100); do if [ -e answered ]; then return; else sleep 0.1; fi; done
  echo "the server didn't answer: $1"
  exit 1
}

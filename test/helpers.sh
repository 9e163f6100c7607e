# Shared by the scripts here, which run the built program, $PROGRAM, in an empty folder.

# This skips any wrapper that a version manager puts around Python.
python=$(python3 -c 'import sys; print(sys.executable)')

# Runs a command, saves what it prints in the files out and err, and checks its exit code.
expect_exit() {
  expected_code=$1
  shift
  code=0
  "$@" > out 2> err || code=$?
  if [ "$code" != "$expected_code" ]; then
    echo "$*: expected exit code $expected_code, but got $code: $(cat out err)"
    exit 1
  fi
}

# expect_text FILE PATTERN
expect_text() {
  grep -qE -- "$2" "$1" || { echo "expected '$2' in $1, but got: $(cat "$1")"; exit 1; }
}

# measure CODE [OPTION...] -- COMMAND...: makes a new trials.json, with one trial of the file town.
measure() {
  expected=$1
  shift
  rm -f trials.json
  expect_exit "$expected" "$PROGRAM" measure -t trials.json -e town "$@" '{extract}'
}

# The interpreter adds a few MiB to the hundreds that are asked for.
expect_peak() { expect_text out "peak $1[01][0-9] MiB"; }

# expect_trial EXTRACT MIB: the last trial of that extract finished, with a peak within 10% of MIB.
expect_trial() {
  "$python" - "$@" <<'END'
import json, sys
trial = [each for each in json.load(open("trials.json"))["trials"] if each["extract"] == sys.argv[1]][-1]
peak, expected = max(sum(each.values()) for each in trial["snapshots"]) / 2**20, int(sys.argv[2])
if trial["ending"] != "finished" or abs(peak - expected) > expected / 10:
    sys.exit(f"{sys.argv[1]}: expected {expected} MiB, but got {peak:.0f} ({trial['ending']})")
END
}

# Starts server.py, whose number is then in $server. It ends by itself within two minutes.
start_server() {
  rm -f requests
  mkfifo requests
  "$python" "$(dirname "$0")/server.py" &
  server=$!
  trap 'kill -KILL $server 2> /dev/null || true' EXIT
}

# Has the server run a line of Python, and waits until it has.
ask() {
  rm -f answered
  echo "$1; open('answered', 'w').close()" > requests
  for _ in $(seq 100); do if [ -e answered ]; then return; else sleep 0.1; fi; done
  echo "the server didn't answer: $1"
  exit 1
}

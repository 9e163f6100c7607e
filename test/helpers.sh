# Shared by the scripts here, which run the built program, $PROGRAM, in an empty folder.

# This skips any wrapper that a version manager puts around Python.
python=$(python3 -c 'import sys; print(sys.executable)')

# Runs a command, saves what it prints in the files out and err, and checks its exit code.
expect_exit() {
  expected_code=$1
  shift
  code=0
  "$@" > out 2> err || code=$?
  if [ "$code" != "$expected_code" ]; then
    echo "$*: expected exit code $expected_code, but got $code: $(cat out err)"
    exit 1
  fi
}

# expect_text FILE PATTERN
expect_text() {
  grep -qE -- "$2" "$1" || { echo "expected '$2' in $1, but got: $(cat "$1")"; exit 1; }
}

#!/bin/sh
# Checks which stages real scripts are saved as.
set -eu
. "$(dirname "$0")/helpers.sh"
echo map > town
mkdir nodes ways

# expect_stage PATH LEAST MOST: it's below this folder, and took between so many MiB.
expect_stage() {
  "$python" - "$PWD/$1" "$2" "$3" <<'END'
import json, sys
peaks = json.load(open("trials.json"))["trials"][0]["peaks"]
if not int(sys.argv[2]) <= peaks.get(sys.argv[1], -1) / 2**20 <= int(sys.argv[3]):
    sys.exit(f"expected {sys.argv[1:]}, but got {peaks}")
END
}

echo "A script that's started through its #! line is its own stage, even by way of env."
for line in "#!$(command -v awk) -f" '#!/usr/bin/env -S awk -f'; do
  for script in nodes.awk:0 a-script-with-a-long-name.awk:500000; do
    printf '%s\nBEGIN { for (i = 0; i < %s; i++) a[i] = i; system("sleep 0.3") }\n' \
      "$line" "${script#*:}" > "${script%:*}"
    chmod +x "${script%:*}"
  done
  measure_town 0 -- sh -c './nodes.awk "$0"; ./a-script-with-a-long-name.awk "$0"'
  expect_stage nodes.awk 0 5
  expect_stage a-script-with-a-long-name.awk 10 500
done

echo "Scripts of one name are two stages, even if they move and fork once they've been seen."
for step in nodes:50 ways:100; do
  cat > "${step%:*}/main.py" <<END
import os, time
time.sleep(0.3); os.chdir("../nodes")
if os.fork() == 0: held = b"x" * (${step#*:} << 20); time.sleep(0.3); os._exit(0)
os.wait()
END
done
measure_town 0 -- "$python" -c '
import subprocess, sys
for step in ["nodes", "ways"]: subprocess.run([sys.executable, "main.py"], cwd=step, check=True)'
expect_stage nodes/main.py 50 70
expect_stage ways/main.py 100 120

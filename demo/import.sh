#!/bin/sh
# A stand-in for a map importer: import.sh EXTRACT
# It reads the nodes, and then joins the ways and pipes them to a database.
set -e
here=$(dirname "$0")
python=${PYTHON:-python3}
"$python" "$here/nodes.py" "$1"
"$python" "$here/ways.py" "$1" | "$python" "$here/database.py"

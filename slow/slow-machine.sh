#!/bin/sh
# Runs test/largest.sh as if on a slower machine, by putting the server under valgrind. It fails if a
# route has only just enough CPU time for the largest file. Run it from the top, after `stet build`.
set -e

project=$PWD
work=$(mktemp -d)
trap 'rm -rf "$work"' EXIT
cd "$work"

cat >slow-server <<END
#!/bin/sh
exec valgrind -q --tool=cachegrind --cache-sim=no "${PROGRAM:-$project/tmp/main}"
END
chmod +x slow-server

export PORT="${PORT:-8080}"
PROGRAM=./slow-server URL="http://127.0.0.1:$PORT" "$project/test/largest.sh"

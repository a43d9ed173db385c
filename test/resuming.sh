#!/bin/sh
# Resumes a download with wget and with curl, before and after another file comes on offer.
command -v wget >/dev/null || { echo "wget isn't installed" >"$SKIP_FILE"; exit 0; }
. "$(dirname "$0")/harness.sh"

# Has a command resume half of A, and fails unless its exit code and its file are as given.
expect_resumed() {
  expected=$1 ended=0
  shift
  printf AAAAA >tool
  "$@" "$URL$linux/download" || ended=$?
  [ "$ended $(cat tool)" = "$expected" ] || { echo "$1 gave $ended $(cat tool)" >&2; return 1; }
}

start
declare_release 1.0 '"linux"' | has '"pending"'
printf AAAAAAAAAA >a
printf BBBBBBBBBB >b

upload ann a | has '"pending"'
upload bo a | has '"confirmed"'
expect_resumed "0 AAAAAAAAAA" wget -q -c -O tool
expect_resumed "0 AAAAAAAAAA" curl -fs -C - -o tool

upload cy b | has '"confirmed"'
upload di b | has '"disputed"'
settle $linux b a checked | has '"confirmed"'
expect_resumed "8 AAAAA" wget -q -c -O tool
expect_resumed "22 AAAAA" curl -fs -C - -o tool

#!/bin/sh
# Resumes a download with wget and with curl, before and after another file comes on offer.
set -e
command -v wget >/dev/null || { echo "wget isn't installed" >"$SKIP_FILE"; exit 0; }

token=a-long-token-for-this-script
MAINTAINER_TOKENS="mia:$token" "$PROGRAM" >server.log 2>&1 &
server=$!
trap 'kill $server 2>/dev/null || true; wait' EXIT
curl -fs --retry 30 --retry-delay 1 --retry-connrefused "$URL/healthz" >/dev/null

linux=$URL/releases/1.0/linux
maintainer() { curl -fsS --oauth2-bearer $token "$@"; }
hash_of() { printf "$1" | sha256sum | cut -d' ' -f1; }

# Uploads the text as a new builder, which has an organization to itself.
upload() {
  builder=$(maintainer "$URL/builders" --json "{\"name\":\"$1\",\"organization\":\"$1\"}" |
    sed 's/.*"token":"\([^"]*\)".*/\1/')
  printf "$2" | curl -fsS --oauth2-bearer "$builder" -X PUT "$linux/build" \
    -F file=@- -F 'environment={"cc":"gcc"}' >/dev/null
}

# Has a command resume half of A, and fails unless its exit code and its file are as given.
expect_resumed() {
  expected=$1 ended=0
  shift
  printf AAAAA >tool
  "$@" "$linux/download" || ended=$?
  [ "$ended $(cat tool)" = "$expected" ] || { echo "$1 gave $ended $(cat tool)" >&2; return 1; }
}

maintainer "$URL/releases" --json '{"version":"1.0","source":"s","platforms":["linux"]}' >/dev/null
a=AAAAAAAAAA b=BBBBBBBBBB
upload ann $a
upload bo $a
expect_resumed "0 $a" wget -q -c -O tool
expect_resumed "0 $a" curl -fs -C - -o tool

upload cy $b
upload di $b
maintainer -X PUT "$linux/settlement" >/dev/null \
  --json "{\"chosen\":\"$(hash_of $b)\",\"rejected\":[\"$(hash_of $a)\"],\"reason\":\"checked\"}"
expect_resumed "8 AAAAA" wget -q -c -O tool
expect_resumed "22 AAAAA" curl -fs -C - -o tool

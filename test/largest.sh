#!/bin/sh
# Runs the largest file through the built server: uploads, a dispute, a comparison, kills, damage,
# resumed downloads and a settlement.
set -e

largest=$((256 * 1024 * 1024))
maintainer=a-long-token-for-this-script
export MAINTAINER_TOKENS="mia:$maintainer"

start() {
  "$PROGRAM" >>server.log 2>&1 &
  server=$!
  curl -fs --retry 30 --retry-delay 1 --retry-connrefused "$URL/healthz" >/dev/null
}

call() {
  token=$1 path=$2
  shift 2
  curl -sS --max-time 120 -H "authorization: Bearer $token" "$URL$path" "$@"
}

# Fails unless its input contains the text.
has() {
  reply=$(cat)
  case $reply in *"$1"*) ;; *) echo "expected $1 in: $reply" >&2; return 1 ;; esac
}

# Uploads a file as a new builder, which has an organization to itself.
upload() {
  builder=$(call $maintainer /builders --json "{\"name\":\"$1\",\"organization\":\"$1\"}" |
    sed 's/.*"token":"\([^"]*\)".*/\1/')
  call "$builder" $linux/build -X PUT -F "environment={\"host\":\"$1\"}" -F "file=@$2"
}

hash_of() { sha256sum "$1" | cut -d' ' -f1; }

restart() {
  kill -9 $server
  wait $server || true
  start
}

# Prints a download's status and size.
fetch() { curl -fsS -w '%{http_code} %{size_download}.' "$URL$linux/download" "$@"; }

trap 'kill -9 $server $downloads 2>/dev/null || true; wait' EXIT
start
linux=/releases/1.0/linux
call $maintainer /releases --json '{"version":"1.0","source":"commit 4f2a","platforms":["linux"]}' |
  has '"pending"'

# `late` differs from `good` only at its very end, and `noise` differs throughout.
head -c $((largest - 8)) /dev/urandom >good
cp good late
printf '\0stamp 1' >>good
printf '\0stamp 2' >>late
head -c $largest /dev/urandom >noise

upload a good | has '"pending"'
upload b good | has '"confirmed"'
stored=$(echo data/files/*)
upload c late | has '"confirmed"'
upload d noise | has '"confirmed"'
curl -fsS "$URL$linux/download" | cmp - good

# None of a damaged file is sent, so resuming after the repair can't keep a damaged byte.
printf 'bad disk' | dd of="$stored" bs=1 seek=9 conv=notrunc status=none
fetch -o repaired | has '500 0.'
fetch -r -1 -o repaired | has '500 0.'
[ ! -e repaired ]
has "$(basename "$stored") is damaged" <server.log
cp good "$stored"
fetch -C - -o repaired | has "200 $largest."
cmp repaired good
rm repaired

# Damage that arises during a download cuts it off. The pipe holds this one up after its first byte.
{ curl -fs "$URL$linux/download" || echo "curl ended with $?." >ended; } | {
  head -c 1
  printf 'bad disk' | dd of="$stored" bs=1 seek=$((largest / 2)) conv=notrunc status=none
  cat
} >/dev/null
has 'with 18.' <ended
cp good "$stored"

head -c 100000001 good >resumed
restart
fetch -C - -o resumed | has '206 168435455.'
cmp resumed good

# These hash nearly the whole file between one write and the next.
fetch -r 0-0 -o /dev/null | has '206 1.'
fetch -r -7 | has 'stamp 1206 7.'

# A scene's client can't send a header twice, or one that's empty or isn't UTF-8.
for header in 'range: bytes=4-5' 'if-range;' "if-range: $(printf '\377')"; do
  fetch -H 'range: bytes=0-1' -H "$header" -o /dev/null | has "200 $largest."
done

call $maintainer $linux/differences | has "{\"offset\":$((largest - 7)),\"text\":\"stamp 2\"}"
call $maintainer "$linux/differences?right=$(hash_of noise)" | has '"differing_bytes":267'
call $maintainer "$linux/groups/$(hash_of noise)/file" | cmp - noise

# `from` reaches the very end of what `short` lacks.
printf HEAD >short
upload g short | has '"confirmed"'
call $maintainer "$linux/differences?right=$(hash_of short)&from=$((largest - 7))" |
  has "{\"differing_bytes\":7,\"left\":{\"start\":$((largest - 7)),\"end\":$largest,"

printf x >>noise
upload e noise | has too_large

# A dispute cuts off the downloads that have begun. A client that's behind has its connection reset,
# and one that's keeping up has it closed. A limited curl is each by turns, so these are paused.
curl -fs --limit-rate 2M "$URL$linux/download" -o partial &
downloads=$!
curl -fs --limit-rate 2M -r 1- "$URL$linux/download" -o partial-range &
downloads="$downloads $!"
timeout 60 sh -c 'until [ -s partial ] && [ -s partial-range ]; do sleep 0.1; done'
kill -STOP $downloads
upload f late | has '"disputed"'
sleep 3
kill -CONT $downloads
for download in $downloads; do
  ended=0
  wait $download || ended=$?
  echo "curl ended with $ended." | has 'with 56.'
done
downloads=

restart
curl -sS "$URL$linux/download" | has '"disputed"'
call $maintainer $linux/settlement -X PUT \
  --json "{\"chosen\":\"$(hash_of late)\",\"rejected\":[\"$(hash_of good)\"],\"reason\":\"checked\"}" |
  has '"confirmed"'
curl -fsS "$URL$linux/download" | cmp - late

kill $server
wait $server

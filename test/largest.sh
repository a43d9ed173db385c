#!/bin/sh
# Runs the largest file through the built server. The parts are listed at the end, and each goes on
# from where the last left off.
. "$(dirname "$0")/harness.sh"

largest=$((256 * 1024 * 1024))

# Prints a download's status and size.
fetch() { curl -fsS -w '%{http_code} %{size_download}.' "$URL$linux/download" "$@"; }

# `late` differs from `good` only at its very end, and `noise` differs throughout.
make_files() {
  head -c $((largest - 8)) /dev/urandom >good
  cp good late
  printf '\0stamp 1' >>good
  printf '\0stamp 2' >>late
  head -c $largest /dev/urandom >noise
}

confirm_and_download() {
  declare_release 1.0 '"linux"' | has '"pending"'
  upload a good | has '"pending"'
  upload b good | has '"confirmed"'
  stored=$(echo data/files/*)
  upload c late | has '"confirmed"'
  upload d noise | has '"confirmed"'
  curl -fsS "$URL$linux/download" | cmp - good
}

# None of a damaged file is sent, so resuming after the repair can't keep a damaged byte.
damage_before_a_download() {
  damage "$stored" 9
  fetch -o repaired | has '500 0.'
  fetch -r -1 -o repaired | has '500 0.'
  [ ! -e repaired ]
  has "$(basename "$stored") is damaged" <server.log
  cp good "$stored"
  fetch -C - -o repaired | has "200 $largest."
  cmp repaired good
  rm repaired
}

# That cuts it off. The pipe holds this one up after its first byte.
damage_during_a_download() {
  { curl -fs "$URL$linux/download" || echo "curl ended with $?." >ended; } | {
    head -c 1
    damage "$stored" $((largest / 2))
    cat
  } >/dev/null
  has 'with 18.' <ended
  cp good "$stored"
}

resume_after_a_kill() {
  head -c 100000001 good >resumed
  kill_and_restart
  fetch -C - -o resumed | has '206 168435455.'
  cmp resumed good
}

# These hash nearly the whole file between one write and the next.
fetch_short_ranges() {
  fetch -r 0-0 -o /dev/null | has '206 1.'
  fetch -r -7 | has 'stamp 1206 7.'
}

# A scene's client can't send a header twice, or one that's empty or isn't UTF-8.
send_malformed_headers() {
  for header in 'range: bytes=4-5' 'if-range;' "if-range: $(printf '\377')"; do
    fetch -H 'range: bytes=0-1' -H "$header" -o /dev/null | has "200 $largest."
  done
}

compare_groups() {
  maintainer $linux/differences | has "{\"offset\":$((largest - 7)),\"text\":\"stamp 2\"}"
  maintainer "$linux/differences?right=$(hash_of noise)" | has '"differing_bytes":267'
  maintainer "$linux/groups/$(hash_of noise)/file" | cmp - noise
}

# `from` reaches the very end of what it lacks.
compare_with_a_short_file() {
  printf HEAD >short
  upload g short | has '"confirmed"'
  maintainer "$linux/differences?right=$(hash_of short)&from=$((largest - 7))" |
    has "{\"differing_bytes\":7,\"left\":{\"start\":$((largest - 7)),\"end\":$largest,"
}

upload_one_byte_too_many() {
  printf x >>noise
  upload e noise | has too_large
}

# That cuts them off. A client that's behind has its connection reset, and one that's keeping up has
# it closed. A limited curl is each by turns, so these are paused.
dispute_during_downloads() {
  curl -fs --limit-rate 2M "$URL$linux/download" -o partial &
  background=$!
  curl -fs --limit-rate 2M -r 1- "$URL$linux/download" -o partial-range &
  background="$background $!"
  timeout 60 sh -c 'until [ -s partial ] && [ -s partial-range ]; do sleep 0.1; done'
  kill -STOP $background
  upload f late | has '"disputed"'
  sleep 3
  kill -CONT $background
  for download in $background; do
    ended=0
    wait $download || ended=$?
    echo "curl ended with $ended." | has 'with 56.'
  done
  background=
}

settle_after_a_kill() {
  kill_and_restart
  curl -sS "$URL$linux/download" | has '"disputed"'
  settle $linux late good checked | has '"confirmed"'
  curl -fsS "$URL$linux/download" | cmp - late
}

start
make_files
confirm_and_download
damage_before_a_download
damage_during_a_download
resume_after_a_kill
fetch_short_ranges
send_malformed_headers
compare_groups
compare_with_a_short_file
upload_one_byte_too_many
dispute_during_downloads
settle_after_a_kill
stop

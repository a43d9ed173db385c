#!/bin/sh
# Damages a stored file while a range of it is being sent, at a place that's outside the range. The
# reply has to be cut off.
. "$(dirname "$0")/harness.sh"

mib=$((1024 * 1024))

start
declare_release 1.0 '"linux"' | has '"pending"'
head -c $((128 * mib)) /dev/urandom >good
upload ann good | has '"pending"'
upload bo good | has '"confirmed"'
stored=$(echo data/files/*)

# The pipe holds the download up after its first byte.
{
  code=0
  curl -fs -r 0-$((64 * mib - 1)) -D headers "$URL$linux/download" || code=$?
  echo "curl ended with $code." >ended
} | {
  dd bs=1 count=1 status=none
  damage "$stored" $((100 * mib))
  cat
} >received

has 'HTTP/1.1 206' <headers
has 'with 18.' <ended
[ "$(wc -c <received)" -lt $((64 * mib)) ]
has "$(basename "$stored") is damaged" <server.log

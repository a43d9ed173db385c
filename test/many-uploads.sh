#!/bin/sh
# Revokes a builder that has uploaded for 30,000 platforms, each time with an environment of nearly
# 16 KiB, through the built server. Then it revokes one that has made 500 such uploads late.
set -e

maintainer=a-long-token-for-this-script
export MAINTAINER_TOKENS="mia:$maintainer"

call() {
  token=$1 path=$2
  shift 2
  curl --no-progress-meter --fail-with-body --max-time 120 -H "authorization: Bearer $token" \
    "$URL$path" "$@"
}

# Fails unless its input contains the text that many times.
has() {
  count=$(grep -o "$2" | wc -l)
  [ "$count" -eq "$1" ] || { echo "expected $2 $1 times, and not $count" >&2; return 1; }
}

"$PROGRAM" >server.log 2>&1 &
server=$!
trap 'kill $server 2>/dev/null || true; wait' EXIT
curl -fs --retry 30 --retry-delay 1 --retry-connrefused "$URL/healthz" >/dev/null

# curl's -F sends its form to only the first of several addresses.
printf '%s\r\n' >form \
  --b 'content-disposition: form-data; name="file"; filename="tool"' '' x \
  --b 'content-disposition: form-data; name="environment"' '' "{$(seq -s, -f '"%g":""' 1700)}" \
  --b--

platforms=$(seq -s, -f '"p%g"' 100)
for version in $(seq 300); do
  call $maintainer /releases \
    --json "{\"version\":\"$version\",\"source\":\"s\",\"platforms\":[$platforms]}" >/dev/null
done

# Registers a builder, which has an organization to itself, and uploads for that many releases.
upload() {
  builder=$(call $maintainer /builders --json "{\"name\":\"$1\",\"organization\":\"$1\"}" |
    sed 's/.*"token":"\([^"]*\)".*/\1/')
  call "$builder" "/releases/[1-$2]/p[1-100]/build" --parallel --parallel-max 100 --fail-early \
    -X PUT -H 'content-type: multipart/form-data; boundary=b' --data-binary @form
}

upload thief 300 | has 30000 '"builds":1'
call $maintainer /builders/thief -X DELETE
call $maintainer '/releases/[1-300]' | has 30000 '"builds":0'

upload ann 5 | has 500 '"pending"'
upload bo 5 | has 500 '"late_organizations":\[\]'
upload copier 5 | has 500 '"late_organizations":\["copier"\]'
call $maintainer /builders/copier -X DELETE
call $maintainer '/releases/[1-5]' | has 500 '"confirmed","required":2,"builds":2'

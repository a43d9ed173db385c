#!/bin/sh
# Revokes a builder that has uploaded for 30,000 platforms, each time with an environment of nearly
# 16 KiB, through the built server. Then it revokes one that has made 500 such uploads late, and
# one whose late uploads are on platforms that have 70 MB of settlements.
set -e

maintainer=a-long-token-for-this-script
export MAINTAINER_TOKENS="mia:$maintainer"

call() {
  token=$1 path=$2
  shift 2
  curl --no-progress-meter --fail-with-body --max-time 120 -H "authorization: Bearer $token" \
    "$URL$path" "$@"
}

# Fails unless its input contains the text that many times.
has() {
  count=$(grep -o "$2" | wc -l)
  [ "$count" -eq "$1" ] || { echo "expected $2 $1 times, and not $count" >&2; return 1; }
}

"$PROGRAM" >server.log 2>&1 &
server=$!
trap 'kill $server 2>/dev/null || true; wait' EXIT
curl -fs --retry 30 --retry-delay 1 --retry-connrefused "$URL/healthz" >/dev/null

# Sets what's uploaded. curl's -F sends its form to only the first of several addresses.
write_form() {
  printf '%s\r\n' >form \
    --b 'content-disposition: form-data; name="file"; filename="tool"' '' "$1" \
    --b 'content-disposition: form-data; name="environment"' '' "$2" \
    --b--
}

platforms=$(seq -s, -f '"p%g"' 100)
for version in $(seq 300); do
  call $maintainer /releases \
    --json "{\"version\":\"$version\",\"source\":\"s\",\"platforms\":[$platforms]}" >/dev/null
done

# Registers a builder, which has an organization to itself, and uploads for a range of releases.
upload() {
  builder=$(call $maintainer /builders --json "{\"name\":\"$1\",\"organization\":\"$1\"}" |
    sed 's/.*"token":"\([^"]*\)".*/\1/')
  call "$builder" "/releases/[$2]/p[1-100]/build" --parallel --parallel-max 100 --fail-early \
    -X PUT -H 'content-type: multipart/form-data; boundary=b' --data-binary @form
}

write_form x "{$(seq -s, -f '"%g":""' 1700)}"
upload thief 1-300 | has 30000 '"builds":1'
call $maintainer /builders/thief -X DELETE
call $maintainer '/releases/[1-300]' | has 30000 '"builds":0'

upload ann 1-5 | has 500 '"pending"'
upload bo 1-5 | has 500 '"late_organizations":\[\]'
upload copier 1-5 | has 500 '"late_organizations":\["copier"\]'
call $maintainer /builders/copier -X DELETE
call $maintainer '/releases/[1-5]' | has 500 '"confirmed","required":2,"builds":2'

hash_of() { printf "$1" | sha256sum | cut -d' ' -f1; }
a=AAAAAAAAAA b=BBBBBBBBBB
write_form $b '{"cc":"gcc"}'
upload cy 11-21 | has 1100 '"pending"'
upload di 11-21 | has 1100 '"confirmed"'
write_form $a '{"cc":"gcc"}'
upload al 11-21 | has 1100 '"confirmed"'
upload bea 11-21 | has 1100 '"disputed"'
upload ed 11-22 >replies
ed=$builder
has 100 '"pending"' <replies
call $maintainer '/releases/[11-21]/p[1-100]/settlement' -X PUT \
  --json "{\"chosen\":\"$(hash_of $a)\",\"rejected\":[\"$(hash_of $b)\"],
    \"reason\":\"$(head -c 64000 /dev/zero | tr '\0' r)\"}" |
  has 1100 '"late_organizations":\["ed"\]'

call $maintainer /builders/ed -X DELETE -w '%{http_code}' | has 1 204
call "$ed" /releases/23/p1/build -X PUT -w '%{http_code}' 2>/dev/null | has 1 '401$'
call $maintainer '/releases/[11-21]' >replies
has 1100 "\"builds\":4,\"file\":{\"sha256\":\"$(hash_of $a)" <replies
has 1100 '"late_organizations":\[\]' <replies
upload fay 22-22 | has 100 '"pending","required":2,"builds":1'

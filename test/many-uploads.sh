#!/bin/sh
# Revokes builders that have very many uploads, through the built server.
. "$(dirname "$0")/harness.sh"

# write_form CONTENTS ENVIRONMENT sets what's uploaded. curl's -F sends its form to only the first
# of several addresses.
write_form() {
  printf '%s\r\n' >form \
    --b 'content-disposition: form-data; name="file"; filename="tool"' '' "$1" \
    --b 'content-disposition: form-data; name="environment"' '' "$2" \
    --b--
}

# upload_all NAME VERSIONS uploads for every platform of a range of releases, as a new builder. It
# leaves that one's token in `builder`.
upload_all() {
  builder=$(register "$1")
  call "$builder" "/releases/[$2]/p[1-100]/build" --parallel --parallel-max 100 --fail-early \
    -X PUT -H 'content-type: multipart/form-data; boundary=b' --data-binary @form
}

declare_300_releases() {
  platforms=$(seq -s, -f '"p%g"' 100)
  for version in $(seq 300); do declare_release $version "$platforms" >/dev/null; done
}

# Each has an environment of nearly 16 KiB.
revoke_30000_pending_uploads() {
  write_form x "{$(seq -s, -f '"%g":""' 1700)}"
  upload_all thief 1-300 | has_count 30000 '"builds":1'
  maintainer /builders/thief -X DELETE
  maintainer '/releases/[1-300]' | has_count 30000 '"builds":0'
}

# These have the same form.
revoke_500_late_uploads() {
  upload_all ann 1-5 | has_count 500 '"pending"'
  upload_all bo 1-5 | has_count 500 '"late_organizations":\[\]'
  upload_all copier 1-5 | has_count 500 '"late_organizations":\["copier"\]'
  maintainer /builders/copier -X DELETE
  maintainer '/releases/[1-5]' | has_count 500 '"confirmed","required":2,"builds":2'
}

revoke_late_uploads_among_70_mb_of_settlements() {
  printf AAAAAAAAAA >a
  printf BBBBBBBBBB >b
  write_form "$(cat b)" '{"cc":"gcc"}'
  upload_all cy 11-21 | has_count 1100 '"pending"'
  upload_all di 11-21 | has_count 1100 '"confirmed"'
  write_form "$(cat a)" '{"cc":"gcc"}'
  upload_all al 11-21 | has_count 1100 '"confirmed"'
  upload_all bea 11-21 | has_count 1100 '"disputed"'
  upload_all ed 11-22 >replies
  ed=$builder
  has_count 100 '"pending"' <replies
  settle '/releases/[11-21]/p[1-100]' a b "$(head -c 64000 /dev/zero | tr '\0' r)" |
    has_count 1100 '"late_organizations":\["ed"\]'

  maintainer /builders/ed -X DELETE -w '%{http_code}' | has_count 1 204
  call "$ed" /releases/23/p1/build -X PUT -w '%{http_code}' 2>/dev/null | has_count 1 '401$'
  maintainer '/releases/[11-21]' >replies
  has_count 1100 "\"builds\":4,\"file\":{\"sha256\":\"$(hash_of a)" <replies
  has_count 1100 '"late_organizations":\[\]' <replies
  upload_all fay 22-22 | has_count 100 '"pending","required":2,"builds":1'
}

start
declare_300_releases
revoke_30000_pending_uploads
revoke_500_late_uploads
revoke_late_uploads_among_70_mb_of_settlements

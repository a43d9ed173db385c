# Matching Release Builds

This is an HTTP server for a project that wants evidence that its downloads came from its published
source. A *maintainer* declares a release. *Builders* from independent organizations each build it for
a platform, and upload the result with a description of their environment. Anyone can download the
file once enough organizations have uploaded exactly the same bytes. When the builds disagree, the
server shows the maintainer where they differ, and which settings could be the cause.

Uploads that have the same bytes form a *group*. A file has *reached agreement* once its group has the
required number of organizations. A platform is `pending` until a file has, and is then `confirmed`. If
a second file reaches agreement too, it's `disputed`, and downloads stop until a maintainer settles it.

## Trying it
Paste these commands into bash, in a new checkout. First build the server, start it with a token for
the maintainer Mia, and wait until it's listening:

    stet build
    export TOKEN=$(head -c 24 /dev/urandom | base64)
    MAINTAINER_TOKENS="mia:$TOKEN" tmp/main >tmp/server.log 2>&1 &
    URL=http://127.0.0.1:8080
    curl -fs --retry 30 --retry-delay 1 --retry-connrefused $URL/healthz

Mia declares a release and registers two builders, who each get a token:

    maintainer() { curl -s --oauth2-bearer "$TOKEN" "$@"; }
    register() {
      maintainer $URL/builders --json "{\"name\":\"$1\",\"organization\":\"$2\"}" |
        sed 's/.*"token":"\([^"]*\)".*/\1/'
    }
    maintainer $URL/releases --json '{"version":"1.0","source":"commit 4f2a","platforms":["linux"]}'
    ANN=$(register ann acme) BO=$(register bo borealis)

Their first builds disagree. Mia sees that byte 10 differs, that it's in the text "built at 12:00",
and that TZ separates the two:

    upload() {
      printf "$2" | curl -s --oauth2-bearer "$1" -X PUT $URL/releases/1.0/linux/build \
        -F file=@- --form-string "environment=$3"
    }
    upload $ANN 'built at 12:00' '{"cc":"gcc 13","TZ":"UTC"}'
    upload $BO 'built at 13:00' '{"cc":"gcc 13","TZ":"CET"}'
    maintainer $URL/releases/1.0/linux/differences

Bo builds again, and then anyone can download the file:

    upload $BO 'built at 12:00' '{"cc":"gcc 13","TZ":"UTC"}'
    curl -f $URL/releases/1.0/linux/download

The later examples go on from here. When you've finished, stop the server with `kill $!`. To start
afresh, delete data/.

## Routes
Below, `…` is `/releases/:version/:platform`. An error is `{"error": code, "message": text}`. A list
takes `limit` (up to 200), and `from`, which is the `next` of the page before.

| Route | Who | What it does |
|-|-|-|
| `GET /releases`, `GET /releases/:version` | Anyone | Shows each platform as `pending`, `confirmed` or `disputed`, with a confirmed file's SHA-256, organizations and late organizations |
| `GET …/download` | Anyone | Sends the confirmed file or a `Range` of it, or else 409 `pending` or `disputed` |
| `PUT …/build` | Builder | Takes a form with a `file`, and an `environment` that's a JSON object of strings |
| `POST /builders` | Maintainer | Takes `{name, organization}`, and shows the builder's token, once |
| `GET /builders`, `DELETE /builders/:name` | Maintainer | Lists the builders, or revokes one |
| `POST /releases` | Maintainer | Takes `{version, source, platforms, required}`. `required` counts organizations, and is 2 unless it's set higher |
| `DELETE /releases/:version` | Maintainer | Deletes a release and its files, which is how to stop offering a confirmed one |
| `GET …/groups` | Maintainer | Lists the groups of identical builds, with their environments |
| `GET …/groups/:sha256/file` | Maintainer | Sends a group's file, always whole |
| `GET …/differences` | Maintainer | Compares the two leading groups, or those whose hashes are given as `left` and `right`. Its `ranges` are a list, whose `from` can be any offset, to look further into a range. With `entry=NAME`, the ranges are in that entry's unpacked contents, and it's 404 `no_entry` if either archive lacks it |
| `GET …/entries` | Maintainer | Picks two groups in the same way, and lists the `entries` in which their archives differ |
| `PUT …/settlement` | Maintainer | Takes `{chosen, rejected, reason}`: one agreed file's hash, and a list of all the other agreed ones' |
| `GET /healthz` | Anyone | Says that the server is up |

Anyone may see a platform's status and its number of builds. They may also see a confirmed file, its
organizations, which of them are late, its settlement's author, time and reason, and whether its address
has offered another file. Environments, and the hashes of other files, are only for maintainers.

## Running it for others
`MAINTAINER_TOKENS` is a list of name:token pairs, separated by commas. Give each maintainer a long
random token. `HOST` and `PORT` default to 127.0.0.1 and 8080. Put a proxy with TLS in front, set
`STET_BEHIND_PROXY=https` so that the server tells its clients apart, and list the site's names in
`HOSTS`.

Everything is kept in the folder `DATA` (data/ by default), with the uploads in its files/. To back it
up, stop the server and copy that whole folder, since a backup of the store alone lacks the uploads.
The server won't start if it finds uploads but no store. Set `DATA_THERE=1` after the first start, so
that it won't start empty if the whole folder is missing.

A start removes half-written uploads, and files that its store has given up. It leaves any other file
in files/ that its store doesn't know, and names each in the log. If that's because the store is an
older copy, stop the server and put the right one back. A crash just as an upload is counted can leave
such a file too, which you can delete once you're sure of the store.

## Looking inside archives
One changed byte can change nearly all of a compressed archive. To trace a disagreement to an entry,
list the entries that differ, narrow that to those whose content does, and look into one:

    maintainer $URL/releases --json '{"version":"1.1","source":"commit 9c1e","platforms":["linux"]}'
    upload_archive() {
      mkdir -p tmp/app && printf "$2" >tmp/app/run && printf hello >tmp/app/README
      tar czf - -C tmp app | curl -s --oauth2-bearer "$1" -X PUT $URL/releases/1.1/linux/build \
        -F file=@- --form-string "environment=$3"
    }
    upload_archive $ANN 'built at 12:00' '{"TZ":"UTC"}'
    sleep 1
    upload_archive $BO 'built at 13:00' '{"TZ":"CET"}'

    maintainer $URL/releases/1.1/linux/entries                    # Both files' times differ,
    maintainer "$URL/releases/1.1/linux/entries?differs=content"  # but only app/run's content,
    maintainer -G $URL/releases/1.1/linux/differences --data-urlencode entry=app/run  # at byte 10.

Each side may be a `tar` (V7, ustar, GNU or pax), a `tar.gz` or a `zip` (stored or deflated, so a jar
too). Its bytes decide its `format`. Besides `left`, `right` and `settings`, a listing has:

- **`entries`:** those that differ, paired by their names exactly as stored, in the names' byte order.
  `differs` is `["presence"]` if one side is null, or else those of `kind`, `content`, `mode`, `owner`
  and `modified` that differ. `differs=WORD` lists only the entries with one of those six words.
- **`counts`:** how many entries have each word, and how many are the `same`, in the whole archives.
- **`order_differs`:** whether the names that both have come in different orders.
- **`packaging_only`:** whether the files differ though no entry does, nor the order. They still don't
  agree, and the difference needn't be harmless. It may be in the compression, but also in extended
  attributes, device numbers or a program in front of a zip. **Some tool may still unpack different
  contents from archives that are `packaging_only`,** since tools don't all read an archive alike.

| An entry's | Is |
|-|-|
| `kind` | `file`, `directory`, `symlink`, `hardlink` or `other` |
| `size`, `sha256` | Those of its unpacked content. A link's content is its target |
| `mode` | Its permissions, like "0644", or null if none are recorded |
| `owner` | "uid:gid:user:group", or null in a zip. A V7 tar's user and group are empty |
| `modified` | Like "2023-11-14T22:13:20". That's UTC in a tar, and the DOS time in a zip |

Both ways of looking inside refuse a file with 422, and a message that gives its side and the reason.
The left is checked first. Such a file can still be uploaded, confirmed and compared by its bytes.

- **`not_an_archive`:** it's none of those formats.
- **`unreadable_archive`:** it's malformed, is cut short, fails a checksum, has a name twice or one that
  isn't UTF-8, or needs decryption, ZIP64, sparse files or another compression. Or it's one of these,
  about which tools disagree:
  - a tar in which an entry has several pax headers of its own
  - a tar with several global pax headers, unless they all hold only comments
  - a zip in which either of an entry's headers has a Unicode Path field that names anything but its
    stored name
- **`archive_too_large`:** it has, or says that it has, more than any of these:
  - 100,000 entries
  - 1 GiB of unpacked contents in all
  - 8 KiB in one name, or in one owner's user and group, or 32 MiB in all of those together
  - in a tar, 1 MiB in one pax header or GNU long name or target, or 512 MiB of headers and padding

Each request reads both archives afresh, and is stopped after five minutes. On our machines, looking
into an entry of 1 GiB took 5 to 31 s, depending on its contents. Archives that were made to be slow to
unpack took three minutes, and one with a 1 MiB number in a global pax header used up all five. The most
memory that we saw was 185 MB, which is for each comparison that's under way.

## Late uploads
Once a file is confirmed, anyone can download it, so uploading it no longer shows that one built it.
An upload is *late* if its file had already reached the required agreement when the upload was
counted, even if a dispute kept that file from being offered. An organization is late if all its
uploads of that file are. Here the reply has `"late_organizations":["cygnus"]`:

    upload $(register cy cygnus) 'built at 12:00' '{"cc":"gcc 13","TZ":"UTC"}'

- **To judge a download,** go by the `organizations` that aren't in `late_organizations`. There are
  always exactly `required` of them. The late ones may have built the file, or just copied it.
- **Maintainers** also see `late_organizations` in each group and each side of a comparison, and
  `is_late` on each build.
- **A late upload still counts** in `organizations`, in `builds` and in the order of groups, and its
  builder can't replace it with another file. The `settings` of `differences` and `entries` leave it
  out, since it doesn't show how the file was built.
- **Revoking a builder** withdraws all its uploads, with their environments, except those that made
  an agreement. If it was revoked before late uploads were told apart, revoke it again. If a crash
  cuts a revocation off once the builder shows as revoked, the server finishes it by itself.
- **Sending a file again** after it has reached agreement gets 200, but changes nothing. The build
  keeps its environment and time, and doesn't become late.
- **Uploads that an earlier version stored** are late by the same rule.

## Resuming a download
If a download breaks off, `curl -f -C -` or `wget -c` fetches just the rest. Here the first five bytes
stand in for what had arrived:

    curl -f -r 0-4 -o tmp/tool $URL/releases/1.0/linux/download
    curl -f -C - -o tmp/tool $URL/releases/1.0/linux/download
    sha256sum tmp/tool

Compare that hash with the one at `$URL/releases/1.0`, since the server can't check the part that you
already had. Browsers can resume too.

| `Range` | Reply |
|-|-|
| `bytes=A-`, `bytes=A-B` or `bytes=-N` | 206, with the bytes from A on, from A through B, or the last N, as far as the file has them. `Content-Range` is `bytes FIRST-LAST/SIZE` |
| One whose A is the size or more, or whose N is 0 | 416 `range_not_satisfiable`, with `Content-Range: bytes */SIZE` |
| Anything else, such as several ranges or a B below A | 200, with the whole file |

Each 200 and 206 has `Accept-Ranges: bytes`, and an `ETag` that's the whole file's SHA-256, in double
quotes. With an `If-Range` that's anything but that, the `Range` is ignored.

- **If the address has offered another file,** before a settlement or in a release that was deleted,
  a `Range` without `If-Range` gets 409 `file_changed` in place of a 206 or a 416, unless it covers the
  whole file. Otherwise you could end up with pieces of both. Delete what you have and start again, or
  give curl `-H 'If-Range: "HASH"'` with the hash of the file you began. The server keeps the hashes
  of the files that it has offered for good.
- **Don't give wget an `If-Range`.** If the file has changed, wget is sent the whole new one, adds its
  end to what it had, and reports success.
- **Ask for a few large ranges, and not many small ones.** The server hashes the whole file twice for
  each, which takes about 0.8 s for 256 MiB.

## Damaged files
Each request checks a stored file's size and SHA-256 before it sends or compares any of it. If the file
is damaged, a download, a group's file, `differences` and `entries` all get 500 `internal`, ahead of any
422 or `no_entry`. The log gives the file's name in files/, and the SHA-256 that it should have. Put a
good copy there, and they work again, with no restart.

## Known limits
- **A download that races a settlement can get 401** `bad_key`, though it needs no token. That's rare,
  and trying again works.
- **Offers that ended under an earlier version aren't known,** if that version didn't serve ranges. So
  at such an address, a resumed download can join parts of two files.
- **A stranger can slow downloads cheaply,** since even a range of one byte has its whole file hashed.
  With 200 of those under way, a download of 256 MiB took 43 s instead of 1 s.
- **A stranger can hold up uploads if the server has few file descriptors.** With a hard limit of 1,024,
  and 1,800 downloads that were never read, an upload waited for minutes. Keep `ulimit -Hn` high.
- **A copy isn't always late.** Someone who downloaded a confirmed file can help to confirm it for
  another platform, or for a release that was deleted and declared again, and doesn't show as late.
- **A stalled upload can replace a newer one** from the same builder, since the last to finish counts.
- **Two small changes can look like one huge one.** Files are compared at equal offsets, and if their
  sizes differ, the ending that they share is set aside first. So if one change moves the bytes after
  it, everything up to the last change can be one range.
- **Text in UTF-16,** as Windows programs have, isn't shown as nearby text.
- **An upload whose group's file is missing** gets 500, and the log doesn't name the file. Asking for
  that group's file does log its name.

## What's checked
The numbers are those of the rules in NOTES.md. The proofs cover what the server decides and records,
and say nothing of a request that panics (stops on an internal error). It's only tested that callers are
signed in correctly, that each route passes on what it was sent, and that its reply shows what was
decided. We trust Stet's store and its gzip library, that the organizations are really independent, and
that builders really build the source and describe their environments truthfully.

**Agreement and disputes (1, 2 and 4).** Given the record of who uploaded which file, it's proved that
a file is offered exactly when enough different organizations uploaded it, and a maintainer has chosen
it over any other such file. No upload or withdrawal ends a dispute or swaps a confirmed file, and every
dispute can be settled. The comparison that lets an upload join a group is proved to be byte for byte,
given the bytes that were read. It's only tested that a file is saved and sent back unchanged, and that
a dispute or a deletion stops its downloads.

**Files that aren't confirmed (3).** It's proved that a release's reply, the platforms in the list of
releases, a download's choice of file or refusal, and the answer to recording an upload reveal only
what's public about the uploads, except that a builder can learn that its own has reached agreement.
Only the download route and maintainers' routes use the code that sends, excerpts or unpacks a stored
file. That nothing leaks in another way, such as by a header, is only tested. A builder can tell, from
the time or its quota, that its upload is the very same file as another's.

**Who may change what (5).** It's proved for every route that only a maintainer changes builders,
releases and settlements, and that a builder uploads only in its own name. A builder never changes its
organization or gets another token, and a release is never edited. A builder's quota is checked at each
change.

**What's kept (6).** It's proved that every upload that's counted has a record of its file and its
environment, though nothing checks that of an earlier version's data. It's only tested that the files
are on the disk, and that nothing acknowledged is lost in a crash, a race or a start on an older store.

**Comparisons (7, 8 and 9).** Given the bytes that were read, it's proved that a page's ranges cover
every byte that differs from `from` up to the next page. Each side is within its file, doesn't start
before `from` unless it's empty, and has the right hex. Given two groups' environments, the settings are
proved to be exactly those for which they have no value in common. It's only tested that a comparison is
answered at all, and so are the choice of groups and environments, how the bytes are divided into
ranges, their counts, moving `from` through a range's equal bytes, and the nearby text.

**Late uploads and revoking (10, 11 and 12).** Given the record of uploads and their order, it's proved
that a new upload is late exactly if its file had already reached agreement, and that an agreed file has
exactly the required number of organizations that aren't late. The uploads that made an agreement stay,
with their environments and times, until their release is deleted. Withdrawing a revoked builder's
uploads passes over no platform and changes no status, and those that were pending never help to make
an agreement. It's only tested that a revocation always finishes, even after a crash, and that the right
uploads are late in an earlier version's data.

**Archives (13 and 14).** Given the entries that were read, it's proved that each page leaves out none
that differ in the way that was asked, lists no others, and gives each exactly the words that apply.
Contents are compared by size and SHA-256. The code that parses tar and zip headers is proved to have no
bad index or overflow. Reading and unpacking each format, `counts`, `order_differs` and `packaging_only`
are only tested. That no archive stops the server, holds up other requests, takes over 256 MB or leaves
files behind is only measured.

**Ranges of a download (15).** It's proved that the server picks exactly the bytes in a range that it
acts on, that it answers 416 only if there are none, and that it records each offer that ends. Reading
the headers, the 409 `file_changed`, and the 206's body and headers are only tested. A resumed download
isn't guaranteed to be the confirmed file, so check its SHA-256.

**Damage (16).** It's proved that no route sends a stored file, or compares it for a maintainer, before
it has passed the check for damage. That the check notices damage, and is made afresh for each request,
is only tested. Damage that arises during a download cuts it off, but may have been sent by then, and
resuming keeps it. Damage that arises during a comparison can go unnoticed.

To check all this, run `stet prove --thorough` and `stet test --thorough --scripts`. The tests in src/
run the server with simulated faults, and compare it with a plain model. The scripts in test/ run the
built server on the largest inputs, and with real tools. Those in slow/ try hostile archives, a full
memory and a slow machine. Run them by hand, after `stet build`.

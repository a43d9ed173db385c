# Matching Release Builds

An HTTP release store that offers a download only after independent builders upload identical
bytes, and helps maintainers locate the differences when they disagree.

## Running it
Build it with `stet build`, and give each maintainer a long random token:

    export TOKEN=$(head -c 24 /dev/urandom | base64)
    MAINTAINER_TOKENS="mia:$TOKEN" tmp/main &

`MAINTAINER_TOKENS` is a list of name:token pairs, separated by commas. `HOST` and `PORT` default to
127.0.0.1 and 8080. To serve others, put a proxy with TLS in front, and list the site's names in
`HOSTS`. Everything is kept in the folder `DATA` (data/ by default), with the uploads in its files/.
To back it up, stop the server and copy that whole folder, since a backup of the store alone lacks
the uploads. The server won't start if it finds uploads but no store. Set `DATA_THERE=1` after the
first start, so that it won't start empty if the whole folder is missing.

A start removes half-written uploads, and files that its store has given up. It leaves any other file
in files/ that its store doesn't know, and names each in the log. If that's because the store is an
older copy, stop the server and put the right one back. A crash just as an upload is counted can leave
such a file too, which you can delete once you're sure of the store.

A maintainer declares a release and registers builders, who each get a token:

    URL=http://127.0.0.1:8080
    maintainer() { curl -s --oauth2-bearer "$TOKEN" "$@"; }
    register() {
      maintainer $URL/builders --json "{\"name\":\"$1\",\"organization\":\"$2\"}" |
        sed 's/.*"token":"\([^"]*\)".*/\1/'
    }
    maintainer $URL/releases --json '{"version":"1.0","source":"commit 4f2a","platforms":["linux"]}'
    ANN=$(register ann acme) BO=$(register bo borealis)

Their first builds disagree, and the maintainer sees that byte 10 differs, that it's in the text
"built at 12:00", and that TZ separates the two:

    upload() {
      printf "$2" | curl -s --oauth2-bearer "$1" -X PUT $URL/releases/1.0/linux/build \
        -F file=@- --form-string "environment=$3"
    }
    upload $ANN 'built at 12:00' '{"cc":"gcc 13","TZ":"UTC"}'
    upload $BO 'built at 13:00' '{"cc":"gcc 13","TZ":"CET"}'
    maintainer $URL/releases/1.0/linux/differences

Bo builds again, and then anyone can download the file:

    upload $BO 'built at 12:00' '{"cc":"gcc 13","TZ":"UTC"}'
    curl -f $URL/releases/1.0/linux/download

## Resuming a download
If a download breaks off, `curl -f -C -` or `wget -c` fetches just the rest. Here the first five bytes
stand in for what had arrived:

    curl -f -r 0-4 -o tmp/tool $URL/releases/1.0/linux/download
    curl -f -C - -o tmp/tool $URL/releases/1.0/linux/download
    sha256sum tmp/tool

Compare that hash with the one at `$URL/releases/1.0`, since the server can't check the part that you
already had. Browsers can resume too.

| `Range` | Reply |
|-|-|
| `bytes=A-`, `bytes=A-B` or `bytes=-N` | 206, with the bytes from A on, from A through B, or the last N, as far as the file has them. `Content-Range` is `bytes FIRST-LAST/SIZE` |
| One whose A is the size or more, or whose N is 0 | 416 `range_not_satisfiable`, with `Content-Range: bytes */SIZE` |
| Anything else, such as several ranges or a B below A | 200, with the whole file |

Each 200 and 206 has `Accept-Ranges: bytes`, and an `ETag` that's the whole file's SHA-256, in double
quotes. With an `If-Range` that's anything but that, the `Range` is ignored.

- **If the address has offered another file,** before a settlement or in a release that was deleted,
  a `Range` without `If-Range` gets 409 `file_changed` in place of a 206 or a 416, unless it covers the
  whole file. Otherwise you could end up with pieces of both. Delete what you have and start again, or
  give curl `-H 'If-Range: "HASH"'` with the hash of the file you began.
- **Don't give wget an `If-Range`.** If the file has changed, wget is sent the whole new one, adds its
  end to what it had, and reports success.
- **Ask for a few large ranges, and not many small ones.** The server hashes the whole file twice for
  each, which takes about 0.8 s for 256 MiB.

## Damaged files
Each request checks a stored file's size and SHA-256 before it sends or compares any of it. If the file
is damaged, a download, a group's file, `differences` and `entries` all get 500 `internal`, ahead of any
422 or `no_entry`. The log gives the file's name in files/, and the SHA-256 that it should have. Put a
good copy there, and they work again, with no restart.

## Late uploads
Once a file is confirmed, anyone can download it, so uploading it no longer shows that one built it.
An upload is *late* if its file had already reached the required agreement when the upload was
counted, even if a dispute kept that file from being offered. An organization is late if all its
uploads of that file are. Here the reply has `"late_organizations":["cygnus"]`:

    upload $(register cy cygnus) 'built at 12:00' '{"cc":"gcc 13","TZ":"UTC"}'

- **To judge a download,** go by the `organizations` that aren't in `late_organizations`. There are
  always exactly `required` of them. The late ones may have built the file, or just copied it.
- **Maintainers** also see `late_organizations` in each group and each side of a comparison, and
  `is_late` on each build.
- **A late upload still counts** in `organizations`, in `builds` and in the order of groups, and its
  builder can't replace it with another file. A comparison's `settings` leave it out, since it doesn't
  show how the file was built.
- **Revoking a builder** withdraws all its uploads, with their environments, except those that made
  an agreement. If it was revoked before late uploads were told apart, revoke it again. If a crash
  cuts a revocation off once the builder shows as revoked, the server finishes it by itself.
- **Sending a file again** after it has reached agreement gets 200, but changes nothing. The build
  keeps its environment and time, and doesn't become late.

## Looking inside archives
One changed byte can change nearly all of a compressed archive. To trace a disagreement to an entry,
list the entries that differ, narrow that to those whose content does, and look into one:

    maintainer $URL/releases --json '{"version":"1.1","source":"commit 9c1e","platforms":["linux"]}'
    upload_archive() {
      mkdir -p tmp/app && printf "$2" >tmp/app/run && printf hello >tmp/app/README
      tar czf - -C tmp app | curl -s --oauth2-bearer "$1" -X PUT $URL/releases/1.1/linux/build \
        -F file=@- --form-string "environment=$3"
    }
    upload_archive $ANN 'built at 12:00' '{"TZ":"UTC"}'
    sleep 1
    upload_archive $BO 'built at 13:00' '{"TZ":"CET"}'

    maintainer $URL/releases/1.1/linux/entries                    # Both files' times differ,
    maintainer "$URL/releases/1.1/linux/entries?differs=content"  # but only app/run's content,
    maintainer -G $URL/releases/1.1/linux/differences --data-urlencode entry=app/run  # at byte 10.

Each side may be a `tar` (V7, ustar, GNU or pax), a `tar.gz` or a `zip` (stored or deflated, so a jar
too). Its bytes decide its `format`. Besides `left`, `right` and `settings`, a listing has:

- **`entries`:** those that differ, paired by their names exactly as stored, in the names' byte order.
  `differs` is `["presence"]` if one side is null, or else those of `kind`, `content`, `mode`, `owner`
  and `modified` that differ. `differs=WORD` lists only the entries with one of those six words.
- **`counts`:** how many entries have each word, and how many are the `same`, in the whole archives.
- **`order_differs`:** whether the names that both have come in different orders.
- **`packaging_only`:** whether the files differ though no entry does, nor the order. They still don't
  agree, and the difference needn't be harmless. It may be in the compression, but also in extended
  attributes, device numbers or a program in front of a zip. **Some tool may still unpack different
  contents from archives that are `packaging_only`,** since tools don't all read an archive alike.

| An entry's | Is |
|-|-|
| `kind` | `file`, `directory`, `symlink`, `hardlink` or `other` |
| `size`, `sha256` | Those of its unpacked content. A link's content is its target |
| `mode` | Its permissions, like "0644", or null if none are recorded |
| `owner` | "uid:gid:user:group", or null in a zip. A V7 tar's user and group are empty |
| `modified` | Like "2023-11-14T22:13:20". That's UTC in a tar, and the DOS time in a zip |

Both ways of looking inside refuse a file with 422, and a message that gives its side and the reason.
The left is checked first. Such a file can still be uploaded, confirmed and compared by its bytes.

- **`not_an_archive`:** it's none of those formats.
- **`unreadable_archive`:** it's malformed, is cut short, fails a checksum, has a name twice or one that
  isn't UTF-8, or needs decryption, ZIP64, sparse files or another compression. Or it's one of these,
  about which tools disagree:
  - a tar in which an entry has several pax headers of its own
  - a tar with several global pax headers, unless they all hold only comments
  - a zip in which either of an entry's headers has a Unicode Path field that names anything but its
    stored name
- **`archive_too_large`:** it has, or says that it has, more than any of these:
  - 100,000 entries
  - 1 GiB of unpacked contents in all
  - 8 KiB in one name, or in one owner's user and group, or 32 MiB in all of those together
  - in a tar, 1 MiB in one pax header or GNU long name or target, or 512 MiB of headers and padding

Each request reads both archives afresh, and is stopped after five minutes. Looking into an entry of
1 GiB takes about 10 s. The costliest archives that we could make take a minute, or 180 MB. That
memory is for each comparison that's under way.

## Routes
Below, `…` is `/releases/:version/:platform`. An error is `{"error": code, "message": text}`. A list
takes `limit` (up to 200), and `from`, which is the `next` of the page before.

| Route | Who | What it does |
|-|-|-|
| `GET /releases`, `GET /releases/:version` | Anyone | Shows each platform as `pending`, `confirmed` or `disputed`, with a confirmed file's SHA-256, organizations and late organizations |
| `GET …/download` | Anyone | Sends the confirmed file or a `Range` of it, or else 409 `pending` or `disputed` |
| `PUT …/build` | Builder | Takes a form with a `file`, and an `environment` that's a JSON object of strings |
| `POST /builders` | Maintainer | Takes `{name, organization}`, and shows the builder's token, once |
| `GET /builders`, `DELETE /builders/:name` | Maintainer | Lists the builders, or revokes one |
| `POST /releases` | Maintainer | Takes `{version, source, platforms, required}`. `required` counts organizations, and is 2 unless it's set higher |
| `DELETE /releases/:version` | Maintainer | Deletes a release and its files |
| `GET …/groups` | Maintainer | Lists the groups of identical builds, with their environments |
| `GET …/groups/:sha256/file` | Maintainer | Sends a group's file, always whole |
| `GET …/differences` | Maintainer | Compares the two leading groups, or those whose hashes are given as `left` and `right`. Its `ranges` are a list, whose `from` can be any offset, to look further into a range. With `entry=NAME`, the ranges are in that entry's unpacked contents, and it's 404 `no_entry` if either archive lacks it |
| `GET …/entries` | Maintainer | Picks two groups in the same way, and lists the `entries` in which their archives differ |
| `PUT …/settlement` | Maintainer | Takes `{chosen, rejected, reason}`: one agreed file's hash, and a list of all the other agreed ones' |
| `GET /healthz` | Anyone | Says that the server is up |

## What's checked
The numbers are those of the rules in NOTES.md. The proofs cover what the server decides and records.
That each route passes on what it was sent, and that its reply shows what was decided, is only tested.
A proof says nothing of a request that panics (stops on an internal error), unless it says so here.
REVIEWS.md lists the known bugs.

### Agreement and disputes (1, 2 and 4)
**Proved,** given the record of who uploaded which file:
- A file is offered exactly when it has reached agreement and, if any other has too, a maintainer has
  chosen it over them. Agreement takes the required number of different organizations, and at least two.
- A platform is pending only while no file has reached agreement, and disputed only if two have.
- Whatever the route, an upload of an agreed file stays until its release is deleted, unless it's
  late and its builder has been revoked.
- Adding, replacing or withdrawing an upload never ends a dispute, or puts another file in a
  confirmed one's place.
- A settlement is recorded exactly when it chooses one of several agreed files and rejects just the
  others, and that file is then confirmed. Every dispute can be settled for any of its files.
- An upload that passes the other checks, such as those on its form and its builder's quota, is
  recorded, unless that builder's earlier one, of another file, has reached agreement.

**Checked at run time:** an upload joins a group only after it's compared with that group's file.
The comparison is proved to be byte for byte, given the bytes that were read. A download, even of a
range, is finished only if the whole file that was read has the recorded SHA-256.

**Only tested:** saving an upload and sending it back unchanged, that deleting a release stops its
downloads, and that a dispute cuts off a download in progress.

### Ranges of a download (1 and 15)
**Proved:**
- When the server acts on a `Range`, it picks exactly the file's bytes that are in that range, and
  answers 416 only if there are none. No `Range` can cause a panic as it's parsed.
- The server remembers exactly which files it has stopped offering at each address, even after their
  release is deleted. It doesn't know of offers that ended under an earlier version.

**Only tested:** reading `Range` and `If-Range`, and when a `Range` is ignored or gets `file_changed`;
and that a 206's body and headers are those of the part that was picked, so that the parts join to give
the file.

**Not guaranteed:** that a resumed download is the confirmed file, so check its SHA-256.
Damage that arises during a download cuts it off, but may have been sent by then, and resuming keeps it.

### Late uploads (10, 11 and 12)
**Proved,** given the record of who uploaded which file, and in what order:
- A new upload is late exactly if its file had already reached agreement. No route makes an upload
  late afterwards, or stops it being late.
- An organization is late exactly if all its uploads of the file are. An agreed file has exactly the
  required number that aren't, and they come first.
- Withdrawing a builder's uploads changes no platform's status, nor which file is confirmed.
- Whatever the route, an upload's environment and time don't change once its file has reached
  agreement. Before that, recording it again saves the new ones.

**Only tested:** that the right uploads are late in an earlier version's store. If that version let a
builder overwrite an environment or a time, the first one is lost.

### Revoking a builder (10)
**Proved:**
- Whatever the route, no file reaches agreement with an upload that was pending when its builder was
  revoked.
- A revocation goes through the platforms in batches, and passes over none. Each batch removes those of
  the builder's uploads that are late or haven't reached agreement, and no others.

**Only tested:** that a batch is small, and that they all get done, even after a crash.
slow/full-store.py, which is run by hand, revokes a builder when the memory is full.

### Files that aren't confirmed (3)
Anyone may see a platform's status and its number of builds, and a confirmed file with its
organizations, which of them are late, and its settlement's author, time and reason. They can also
tell whether its address has offered another file.

**Proved:**
- A release's reply, the platforms in the list of releases, and a download's choice of file, 404 or
  409 reveal no more than that about the uploads, and nothing of any environment (src/privacy.stet).
- Nor does the answer to recording an upload, except that a builder can learn that its own earlier
  upload has reached agreement.
- Only the download route and maintainers' routes use the code that sends, excerpts or unpacks a
  stored file.

**Only tested:** that nothing leaks in any other way, such as by a header, by which releases are on a
page, or by another route. Those tests run the server twice, with different secrets, and compare what
outsiders are sent.

**Not hidden:** a builder that uploads the very same file as another can tell so from the time that
it takes, or from its quota. It has the whole file already.

### Who may change what (5)
**Proved** for every route and for the cleanup, and checked again at each change:
- Only a maintainer changes builders, releases, platforms and settlements. A builder keeps its
  organization and never gets another token, and a release isn't edited.
- A builder uploads only in its own name and for its own organization. It can't change another's
  environment, or withdraw another's upload unless that builder has been revoked.
- The record of a stored file, with its size and SHA-256, is never edited.

**Checked at run time:** a builder's quota, how many requests it has under way, and that it hasn't
been revoked during an upload.

**Only tested:** signing in, which tells those proofs who is calling.

### What's kept (6)
**Proved:** every upload that's counted has a record of its file and of its environment, and no such
record outlasts its uploads. So a download or a list of groups never panics for want of one. Nothing
checks this of what an earlier version saved.

**Only tested:** that an acknowledged upload or settlement survives a crash; races and a full disk, in
simulation; that each recorded file is on the disk, and that those that are half-written or given up
are removed; and that a start on an older store, or without one, loses no upload.

### Damage (16)
**Proved:** whatever the route, a stored file is sent, opened as an archive or compared for a maintainer
only after it has passed the check for damage.

**Checked at run time:** the file's size and SHA-256, by that check.

**Only tested:** that the check notices damage, that each request makes it afresh, and what's logged.

**Not checked:** damage that arises during a comparison, which can add a difference or hide one.

### Comparisons (7, 8 and 9)
Files are compared at equal offsets. If their sizes differ, the ending that they share is set aside first.

**Proved** of each comparison that's answered, given the bytes that were read from the files or entries:
- Every byte that differs, from `from` up to the next page, is in a range. So two different files
  always have one.
- Each range that's found begins and ends with a byte that differs. There's a next page only after a
  full one, and it begins further on.
- Each side of a range is within its file, and doesn't start before `from` unless it's empty. Its hex
  is its first 64 bytes, so setting `from` to a byte that differs shows that byte.
- Of two groups' environments, the settings that are reported are exactly those for which the
  groups have no value in common.

**Only tested:** that a comparison is answered at all; picking the two groups, and leaving out late
uploads' environments; where one range ends and the next begins, and their counts; that moving `from`
also shows the equal bytes inside a range; the nearby text; and the settings' values and order.

### Archives (13 and 14)
**Proved,** given the entries that were read from each archive. Contents are compared by size and
SHA-256.
- A page has every entry, from `from` up to the next page, that differs or that only one archive has,
  and none that's the same. With `differs=WORD`, it has just those with that word.
- Each has both sides' details, and exactly the words that apply.
- They're in byte order. There's a next page only after a full one, and it begins further on.

**Also proved:** no archive can cause a bad index or an overflow in the code that parses tar and zip
headers. That leaves out the code that reads and decompresses the file for it.

**Checked at run time:** the limits and the checksums.

**Only tested:** reading each format, and an entry's bytes; `counts`, `order_differs` and
`packaging_only`; and the order of the words. That no archive can stop the server, hold up other
requests, take over 256 MB or leave files behind is only measured, by slow/hostile-archives.py, which
is run by hand.

### The whole server
src/model.tests compares it with a plain list of uploads, over drawn steps. These run the built server:
- test/largest.sh uploads, compares, damages and resumes 256 MiB files. slow/slow-machine.sh, which is
  run by hand, repeats that under valgrind.
- test/many-uploads.sh revokes a builder with 30,000 uploads, and one with late ones among 70 MB of
  settlements.
- test/resuming.sh resumes with wget and curl, before and after another file comes on offer.
- test/archives.py compares archives that Python and GNU tar wrote, up to 1 GiB and 100,000 entries.
- test/unpacking-tools.py checks listings of misleading archives against GNU tar and UnZip.

**Trusted:** Stet's store and its gzip library; that the organizations that maintainers register are
really independent; and that builders really build the source, and describe their environments truthfully.

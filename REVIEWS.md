# Reviews
Bugs 1 to 4 have since been fixed, and the owner has settled points 1, 2 and 7. Point 6's archive is
now refused. Bug 6 is still open. So is bug 5 for an upload, though the other routes now name the file.

## 2027-01-08, at cad1d0f
Two bugs were found. Everything below was seen in the built server.

### Bug 1: wget joins two files, and reports success
**Input.** A is 64 MiB of "A", and B is 64 MiB of "B". Two organizations upload A, two others upload B,
and a maintainer settles for A. A user runs `wget --limit-rate=5m …/download`. Two seconds later, the
maintainer settles for B.

**Right answer.** The user gets B, or the download fails. NOTES.md says that joining parts of two files
breaks rule 1, and that preventing it is why a `Range` without `If-Range` is ignored at such an address.

**What happened.** The download was cut off. wget 1.21.3 tried again by itself, got 200, said "saved"
and exited with 0. Its file had 16,580,608 bytes of the rejected A, and then 50,528,256 of B.

It needs no race. Confirm "AAAAAAAAAA", and fetch a part by `curl -r 0-4 -o t …/download`. Then put
"BBBBBBBBBB" on offer, by a settlement or by deleting the release and declaring it again.
`wget -c -O t …/download` exits with 0, and t is "AAAAABBBBB". `curl -C -` fails, as it should.
wget did the same with the build from before ranges (360e806).

### Bug 2: a damaged file is compared as if it were the builder's, with no warning
**Input.** Ann and Bo each upload a plain tar, in which app/README is "hello". app/run is "built at
12:00" in Ann's, and "built at 13:00" in Bo's. Then one byte of Ann's file in data/files/ is changed.

**Right answer.** The uploads' real difference (rules 7 and 13), or else a failure, with the damaged
file named in the log, as NOTES.md has it for downloads and uploads. A maintainer settles disputes and
revokes builders on this evidence.

**What happened.** The log named no damaged file, and each 200 gave the undamaged files' hashes.

| The damage | The reply |
|-|-|
| "hello" becomes "jello" | `entries` gives 200, and lists app/README with `["content"]`, though both uploaded the same |
| "12:00" becomes "13:00" | `differences` gives 200 and no ranges. `entries` gives no entries, and `packaging_only` true |
| The tars are gzipped, and a bit of Ann's CRC is flipped | 422 `unreadable_archive`, "The left file fails a checksum", as if she had uploaded a bad archive |
| The uploads are just the two texts, and "built" becomes "Built" | `differences` gives 200, with a range at byte 0 as well as the real one |

### For the owner to decide
These look deliberate, or no rule forbids them, but each could hurt someone. All were tried.
1. **A start deletes, for good, every file in files/ that the store doesn't know.** README.md says so
   of an older store. It also deleted a notes.txt that was never an upload, with files/ linked to another
   folder. The log mentioned neither. Should one mistaken start be able to lose acknowledged uploads?
2. **Resuming after a repair keeps the damage.** Byte 9 of a 64 MiB file was damaged, and curl was cut
   off. After the repair, `curl -C -` exited with 0 and the wrong byte. This is open in NOTES.md.
3. **Offers that ended under an earlier version aren't known.** On a store that 360e806 had settled for
   B, `curl -C -` turned "AAAAA" into "AAAAABBBBB", and exited with 0. Before the upgrade it failed.
4. **A stranger can slow downloads cheaply.** With 200 requests for `bytes=0-0` of a 256 MiB file under
   way, a whole download took 19.5 s, and not 0.5 s, on four cores. Short requests weren't delayed.
   An honest client that asks for 1 MiB at a time got 3 MiB a second.
5. **A copy can help to confirm a release that's declared again.** Cy downloaded a confirmed file. The
   release was deleted and declared again with `required` 3. Cy's copy then made the third organization,
   and wasn't late, though README.md tells users to judge by those that aren't.
6. **A 1 MB archive can use up a comparison's five minutes,** where README.md's costliest take one.
   It's a tar.gz with four global pax headers, which set `uid`, `gid`, `size` and `mtime` to 1,048,476
   zeros each, and then 100,000 empty files. With two of those, `entries` gave 504 after 301 s. Rule 15
   held: it took 25 MB, and others waited 21 ms at most.

### Tried, with nothing wrong
- About 1,400 drawn pairs of entries, of up to 6 MiB, against a separate model of ranges and paging.
  They were in tars, zips, and gzips with many members, odd headers and zeros after them.
- Archives from GNU tar (five formats), git, zip, jar and zipapp, and 130 ready-made ones, among them
  Go's test archives, against Python's readers. Names with control characters, or of 8 KiB, as `from`
  and `entry`. Archives at the limits on names, which took 185 MB at most.
- Odd `Range` and `If-Range` headers, HEAD, the largest file and environment and one byte more, and
  downloads of a stored file that was cut short, longer or missing.
- Twelve builders at once, through six kills and stops. No acknowledged upload was lost.
- Strangers and builders on the routes that show candidates, a repeated registration, a second server
  on the same data, hanging up or being revoked during an upload, a dispute during a range's download,
  and paging through 256 releases of 100 platforms.

## 2027-01-08, at 72b244e
A second review of the same code, which looked where the first didn't. It found four more bugs.
Everything below was seen in the built server.

### Bug 3: two pax headers in a row hide a changed file
**Input.** Ann uploads a plain tar whose app/run is "echo hello\n". Bo's tar has a pax header (type
`x`) with "11 size=11\n", then another with "13 comment=x\n", and then app/run. That has Ann's header,
except that its size is 21, and holds "echo hello\necho evil\n".

**Right answer.** app/run is listed with `["content"]` (rule 13), since GNU tar 1.34 unpacks both lines
from Bo's, with no warning. Or else it's `unreadable_archive`, since tools disagree: Python 3.11 reads
only the first line.

**What happened.** `entries` gave 200, with no entries, `same` 1 and `packaging_only` true.
`differences?entry=app/run` gave no ranges. So a builder can make a changed program look unchanged to
the maintainer who settles the dispute.

Two global headers (type `g`) did the same. With `path` in place of `size`, two files swapped names
unseen, though both GNU tar and Go read them as swapped.

### Bug 4: a builder with very many late uploads can't be revoked
**Input.** Declare 300 releases of 100 platforms, as test/many-uploads.sh does. Register builder-00 to
builder-24, for organization-00 to organization-24. Each in turn uploads "x" for every platform, which
takes five minutes in all. Then send `DELETE /builders/builder-24`.

**Right answer.** 204, with its token refused and its late and pending uploads withdrawn. All of this
is within the stated limits, and revoking is the only remedy for a stolen token.

**What happened.** 413 `too_large`, "a change can write at most 67108864 bytes", and the same on a
retry. `is_revoked` stayed false. The builder then uploaded for a new release, and was one of the two
organizations that confirmed its file.

That's far more data than a small utility has. This gives the same 413 in seconds: on each platform of
11 releases of 100, five organizations upload A, A, B, B and A, and a maintainer settles for A with a
`reason` of 64,000 letters. Then revoke the fifth builder.

### Bug 5: nothing tells the operator which file is missing
**Input.** Ann and Bo confirm "hello", and Di uploads "jello". Remove hello's file from data/files/.
Then download it, upload it again, and ask for `differences`, `entries` and the group's file.

**Right answer.** The log gives the file's name and SHA-256, as it does for a damaged one. NOTES.md
leaves it to the operator to replace a missing file, and that takes its name, which is random.

**What happened.** Uploads got 500, and the rest 503. The log said "no such file or folder", with just
the route's pattern. It never gave the name, the hash, the version or the platform, even after a restart
with `STET_VERBOSE=1`. No reply has the name either. The platform stayed `confirmed`, and worked again
only when the file was put back under a name that had been noted beforehand.

### Bug 6: a download that races a settlement is told to sign in
**Input.** "A" and "B" have both reached agreement. Four users keep downloading, with no token, while
a maintainer settles for each file in turn.

**Right answer.** A or B, or a download that's cut off. Anyone may download, and a file was always on offer.

**What happened.** Of 80,000 downloads, over 5,766 settlements, 241 got 401 `bad_key`, "sign in to do
this". It's rare, and trying again works.

### For the owner to decide
These look deliberate, or no rule forbids them, but each could hurt someone. All were tried.

7. **A zip can hide a changed file too.** Bo's zip had Ann's two entries, but each had a Unicode Path
   field (0x7075) with the other's name. UnZip 6.00 unpacked them swapped, and `entries` gave
   `packaging_only` true. README.md's warning doesn't say that the unpacked contents may differ.
8. **A copy from another platform isn't late.** Ann and Bo confirmed a file for one platform, and Ann
   uploaded it for a second. Cy downloaded the first's, and confirmed the second with it, with no late
   organization. That matters where platforms share a file, such as a jar.
9. **A stalled upload replaces a newer one.** Ann's upload of "old" stalled, and her upload of "new" got
   200. The first then finished. Bo's "new" left the platform pending.
10. **Two small changes can look like one huge one.** Two files had the same 1 MiB of random bytes,
    between "/home/ann" and "built at 12:00" in one, and "/home/bo" and "built at 13:00" in the other.
    That gave one range of 1,044,460 differing bytes, which didn't show the time.
11. **Text in UTF-16,** as Windows programs have, isn't shown as nearby text.
12. **A stranger can hold up uploads where descriptors are few.** With a hard limit of 1,024, and 1,800
    downloads that were never read, an upload from another address waited 241 s. Without that limit
    it didn't wait. README.md mentions neither the limit nor `STET_BEHIND_PROXY`, which the log asks
    for behind a proxy.

### Tried, with nothing wrong
- Forms that were cut short, reordered, encoded or had parts twice, and files that held the boundary.
  Odd environments, values of `required`, names with "+", cursors and query numbers.
- Chunked and HTTP/1.0 uploads, an upload and a download that each took over a minute, an upload that
  the disk refused, 128 stalled uploads and one more, and a release replaced during an upload.
- The whole 64 GiB quota and one byte more, then joining, replacing, restarting and deleting at it.
- Starting on a store whose files were cut short, changed or missing, after a stop and after a kill,
  and restoring the store after a refused start. No upload was lost.
- Sixteen callers that uploaded, downloaded, compared, settled, revoked and deleted at once, 32,000
  times. Apart from bug 6, no reply was unexpected, and files/ ended with just the groups' files.
- A dispute during slow downloads of 1 to 64 MiB, paging while releases are deleted, and eight large
  comparisons at once in 512 MB, of which some were refused and the server went on.
- 1,000 builders on one platform, with 1,000 settings each. `differences` took 25 s, and the rest
  under a second.

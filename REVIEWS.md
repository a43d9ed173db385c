# Reviews

## 2027-01-08, at cad1d0f
Two bugs were found. Everything below was seen in the built server.

### Bug 1: wget joins two files, and reports success
**Input.** A is 64 MiB of "A", and B is 64 MiB of "B". Two organizations upload A, two others upload B,
and a maintainer settles for A. A user runs `wget --limit-rate=5m …/download`. Two seconds later, the
maintainer settles for B.

**Right answer.** The user gets B, or the download fails. NOTES.md says that joining parts of two files
breaks rule 1, and that preventing it is why a `Range` without `If-Range` is ignored at such an address.

**What happened.** The download was cut off. wget 1.21.3 tried again by itself, got 200, said "saved"
and exited with 0. Its file had 16,580,608 bytes of the rejected A, and then 50,528,256 of B.

It needs no race. Confirm "AAAAAAAAAA", and fetch a part by `curl -r 0-4 -o t …/download`. Then put
"BBBBBBBBBB" on offer, by a settlement or by deleting the release and declaring it again.
`wget -c -O t …/download` exits with 0, and t is "AAAAABBBBB". `curl -C -` fails, as it should.
wget did the same with the build from before ranges (360e806).

### Bug 2: a damaged file is compared as if it were the builder's, with no warning
**Input.** Ann and Bo each upload a plain tar, in which app/README is "hello". app/run is "built at
12:00" in Ann's, and "built at 13:00" in Bo's. Then one byte of Ann's file in data/files/ is changed.

**Right answer.** The uploads' real difference (rules 7 and 13), or else a failure, with the damaged
file named in the log, as NOTES.md has it for downloads and uploads. A maintainer settles disputes and
revokes builders on this evidence.

**What happened.** The log named no damaged file, and each 200 gave the undamaged files' hashes.

| The damage | The reply |
|-|-|
| "hello" becomes "jello" | `entries` gives 200, and lists app/README with `["content"]`, though both uploaded the same |
| "12:00" becomes "13:00" | `differences` gives 200 and no ranges. `entries` gives no entries, and `packaging_only` true |
| The tars are gzipped, and a bit of Ann's CRC is flipped | 422 `unreadable_archive`, "The left file fails a checksum", as if she had uploaded a bad archive |
| The uploads are just the two texts, and "built" becomes "Built" | `differences` gives 200, with a range at byte 0 as well as the real one |

### For the owner to decide
These look deliberate, or no rule forbids them, but each could hurt someone. All were tried.
1. **A start deletes, for good, every file in files/ that the store doesn't know.** README.md says so
   of an older store. It also deleted a notes.txt that was never an upload, with files/ linked to another
   folder. The log mentioned neither. Should one mistaken start be able to lose acknowledged uploads?
2. **Resuming after a repair keeps the damage.** Byte 9 of a 64 MiB file was damaged, and curl was cut
   off. After the repair, `curl -C -` exited with 0 and the wrong byte. This is open in NOTES.md.
3. **Offers that ended under an earlier version aren't known.** On a store that 360e806 had settled for
   B, `curl -C -` turned "AAAAA" into "AAAAABBBBB", and exited with 0. Before the upgrade it failed.
4. **A stranger can slow downloads cheaply.** With 200 requests for `bytes=0-0` of a 256 MiB file under
   way, a whole download took 19.5 s, and not 0.5 s, on four cores. Short requests weren't delayed.
   An honest client that asks for 1 MiB at a time got 3 MiB a second.
5. **A copy can help to confirm a release that's declared again.** Cy downloaded a confirmed file. The
   release was deleted and declared again with `required` 3. Cy's copy then made the third organization,
   and wasn't late, though README.md tells users to judge by those that aren't.
6. **A 1 MB archive can use up a comparison's five minutes,** where README.md's costliest take one.
   It's a tar.gz with four global pax headers, which set `uid`, `gid`, `size` and `mtime` to 1,048,476
   zeros each, and then 100,000 empty files. With two of those, `entries` gave 504 after 301 s. Rule 15
   held: it took 25 MB, and others waited 21 ms at most.

### Tried, with nothing wrong
- About 1,400 drawn pairs of entries, of up to 6 MiB, against a separate model of ranges and paging.
  They were in tars, zips, and gzips with many members, odd headers and zeros after them.
- Archives from GNU tar (five formats), git, zip, jar and zipapp, and 130 ready-made ones, among them
  Go's test archives, against Python's readers. Names with control characters, or of 8 KiB, as `from`
  and `entry`. Archives at the limits on names, which took 185 MB at most.
- Odd `Range` and `If-Range` headers, HEAD, the largest file and environment and one byte more, and
  downloads of a stored file that was cut short, longer or missing.
- Twelve builders at once, through six kills and stops. No acknowledged upload was lost.
- Strangers and builders on the routes that show candidates, a repeated registration, a second server
  on the same data, hanging up or being revoked during an upload, a dispute during a range's download,
  and paging through 256 releases of 100 platforms.

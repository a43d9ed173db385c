# Notes

## Rules that must always hold
1. I can only download a file that the required number of organizations, and at least two, each
   uploaded byte for byte, even if it's an archive.
2. An organization counts once for a file, however many builders it has and however often they upload.
3. Nobody but a maintainer sees any part of a file, or inside an archive, before it's confirmed.
4. Once two different files have reached the required agreement, nothing is downloaded until a
   maintainer chooses between them. Nothing that a builder does can end the dispute.
5. Only a maintainer registers builders, declares releases and settles disputes, and a builder
   uploads only in its own name.
6. An upload or a settlement that was acknowledged survives a crash, and starting on an older store
   loses none of the uploads that came later.
7. A comparison leaves out no byte that differs, and no setting that separates the two groups'
   uploads that aren't late.
8. By moving `from`, I can see every byte of every range, in either file.
9. A side of a range that has any bytes never starts before `from`, and no side reaches outside its
   file.
10. I can always revoke a builder, and that never changes whether a platform is pending, confirmed or
    disputed, or which file it offers. Once the builder shows as revoked, none of its pending uploads
    helps to confirm a file, even after a crash.
11. Every file that has reached agreement has exactly the required number of organizations that
    aren't late.
12. The uploads that made an agreement stay, with the environments and times that they had then,
    until their release is deleted.
13. A listing of two archives leaves out no entry that differs or that only one has, and lists none
    that's the same.
14. However an archive was made, one comparison of it can't stop the server, hold up other requests,
    take more than 256 MB of memory, or leave files behind.
15. A 206 has exactly the bytes that its `Content-Range` names, so however I split a file into ranges,
    the parts join to give that file.
16. I'm never sent, or shown a comparison of, a file that was already damaged when I asked.

## Other rules
These are the ones that neither SPEC.md nor README.md gives.

### Builders and releases
- Names of builders, organizations and platforms are 1 to 100 lower-case letters, digits or `._+-`,
  and begin with a letter or a digit. A version may have capitals too.
- A builder's name is never used again.
- A release has at most 100 platforms, and a source of at most 2,000 bytes. A deleted version may be
  declared again, and starts with no builds.
- A builder or a maintainer may have 128 requests under way, and gets 429 for more.
- A builder shows as revoked, and its token is refused, before its uploads have all been withdrawn.
  Until then they may still show in `builds` and in groups. The 204 comes once they're gone.

### Uploads and settlements
- A file is 1 byte to 256 MiB. An environment has at least one setting, and is at most 16 KiB.
- A builder may store 64 GiB. Identical files for a platform are stored once, and count against
  their first uploader. Unfinished uploads don't count, and nor do environments, for which revoking
  the builder is the remedy.
- If one organization's builders disagree, it counts once for each file that one of them uploaded.
- Until a builder's file has reached agreement, its next upload replaces the last, along with its
  environment and time, even if the file is the same. An upload ignores `idempotency-key`.
- A file's organizations, and its late ones, are listed in the order that they joined.
- A settlement doesn't cover a file that reaches agreement later. That's a new dispute.
- A maintainer can replace a settlement.

### Downloads and stored files
- A download in progress, whole or of a range, is cut off within about a second of a dispute.
- A download's 404 or 409 comes before its 416, and all three come before the 500 for damage.
- In a `Range`, `bytes` may be in any case, and a number may have any length. A `Range` is ignored on
  a HEAD, or if it or `If-Range` is sent twice.
- A HEAD of a damaged file gets 500 too. If both sides of a comparison are damaged, both are logged.
- Asking for a stored file that's missing gets 503, and the log gives its name and SHA-256.
- Damage that arises during a download, in bytes that are still to be read, cuts it off even if it's
  outside the range.
- An upload that doesn't match a file because that's damaged gets 500, and the log names the file. An
  upload doesn't replace a damaged or missing file. The operator does.
- A store that has no builders counts as no store, so the server won't start on it if files/ has any
  file at all. Folders in files/ are ignored.

### Comparisons
- A range ends at 8 equal bytes. Its first 64 bytes are shown in hex, along with the readable text
  (4 or more characters) within 64 bytes of those.
- If `from` is among the bytes that only the longer file has, there's one range. The longer file's
  side starts at `from`, and `differing_bytes` counts from there. The shorter file's side is empty,
  at the place where the extra bytes would go, and shows the text near that place, even if `from` is
  beyond that file's end.
- A setting that a builder left out has the value null. Separating settings with the fewest values
  come first, since one that varies within a group is a less likely cause.

### Archives
- Both archives are read to their ends before anything is shown, so a refusal of either comes before
  `no_entry`. An empty `entry=` asks for the entry whose name is empty.
- A tar has to end with two blocks of zeros, and zeros alone are a tar with no entries. What follows
  the end is packaging, unless it has another tar header, which makes the archive unreadable.
- A tar header without ustar's magic is V7's. A V7 tar is known by its first header's mode and
  checksum, so it's `not_an_archive` if either isn't an octal number.
- A gzipped tar may have several gzip members, and zeros after the last.
- Long names and pax headers aren't entries. An entry's own pax header outranks a global one, which
  outranks a GNU long name. Fractions of a second are rounded down.
- A pax header with no records still counts as one of several, and as holding only comments.
- An owner's user and group are compared byte for byte. Bytes that aren't UTF-8 show as U+FFFD.
- A zip's central directory says which entries it has, and in what order. It's unreadable if an
  entry's own header contradicts that, if entries overlap, or if it uses ZIP64's sizes or end record.
  A script or a program in front of a zip is packaging, or else zeros after it. Nothing else may follow.
- A Unicode Path field needs the stored name byte for byte, whatever its version and checksum. So one
  with an empty name, or none, makes the zip unreadable.
- A zip's entry has a mode, or is a symlink, only if it records Unix attributes. Its DOS time is
  shown as it's stored, even if there's no such date.

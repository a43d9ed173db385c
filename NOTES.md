# Notes

## Open questions
- **Does a stored file that's missing count as damaged?** Asking for one gets 503, and not the 500 of a
  damaged one. The log gives its name and SHA-256 in either case.

## Rules that must always hold
1. I can only download a file that the required number of organizations, and at least two, each
   uploaded byte for byte.
2. An organization counts once for a file, however many builders it has and however often they upload.
3. Nobody but a maintainer sees any part of a file before it's confirmed.
4. Once two different files have reached the required agreement, nothing is downloaded until a
   maintainer chooses between them. Nothing that a builder does can end the dispute.
5. Only a maintainer registers builders, declares releases and settles disputes, and a builder
   uploads only in its own name.
6. An upload or a settlement that was acknowledged survives a crash.
7. A comparison leaves out no byte that differs, and no setting that separates the two groups'
   uploads that aren't late.
8. By moving `from`, I can see every byte of every range, in either file.
9. A side of a range that has any bytes never starts before `from`, and no side reaches outside its
   file.
10. Revoking a builder never changes whether a platform is pending, confirmed or disputed, or which
    file it offers.
11. Every file that has reached agreement has exactly the required number of organizations that
    aren't late.
12. The uploads that made an agreement stay, with the environments and times that they had then,
    until their release is deleted.
13. A listing of two archives leaves out no entry that differs or that only one has, and lists none
    that's the same.
14. Archives agree only byte for byte, and nobody but a maintainer sees inside one that isn't
    confirmed.
15. However an archive was made, one comparison of it can't stop the server, hold up other requests,
    take more than 256 MB of memory, or leave files behind.
16. A 206 has exactly the bytes that its `Content-Range` names.
17. However I split a file into ranges, the parts join to give that file.
18. Starting on an older store loses none of the uploads that came later.
19. I'm never sent, or shown a comparison of, a file that was already damaged when I asked.
20. I can always revoke a builder. Once it shows as revoked, none of its pending uploads helps to
    confirm a file, even after a crash.

## Other rules
- Names of builders, organizations and platforms are 1 to 100 lower-case letters, digits or `._+-`,
  and begin with a letter or a digit. A version may have capitals too.
- A builder's name is never used again, and it can't change its organization or its token.
- A release can't be edited. It has at most 100 platforms, and a source of at most 2,000 bytes. A
  deleted version may be declared again, and starts with no builds.
- A file is 1 byte to 256 MiB. An environment has at least one setting, and is at most 16 KiB.
- A builder may store 64 GiB. Identical files for a platform are stored once, and count against
  their first uploader.
- Environments count against no quota. Revoking the builder is the remedy.
- A builder may learn, by the time or its quota, that its own upload matches a file that isn't
  confirmed. It has the whole file already.
- A builder or a maintainer may have 128 requests under way, and gets 429 for more. Unfinished uploads
  don't count against the quota.
- If one organization's builders disagree, it counts once for each file that one of them uploaded.
- A builder may upload again, so that it can mend its environment and join the others. The new upload
  replaces its old one, unless the old file has reached the required agreement, even if it was late.
- An upload is late if its file had already reached the required agreement when it was counted,
  whether or not that file was on offer. An organization is late for a file if all its uploads of
  that file are late. That goes for uploads that an earlier version stored, too.
- A file's organizations are listed in the order that they joined. Wherever they're shown, so are the
  late ones, in the same order. Late uploads count in `organizations`, `builds` and the groups' order.
- Revoking a builder withdraws its uploads, with their environments, except those whose files have
  reached agreement and that aren't late. Revoking it again withdraws any late ones that an earlier
  version left. To stop offering a confirmed file, a maintainer deletes the release.
- A builder shows as revoked, and its token is refused, before its uploads have all been withdrawn.
  Until then they may still show in `builds` and in groups. The 204 comes once they're gone.
- Uploading the same file again updates the build's environment and time, until that file has reached
  agreement. After that it gets 200 and changes nothing. An upload ignores `idempotency-key`.
- A settlement doesn't cover a file that reaches agreement later. That's a new dispute.
- A maintainer can replace a settlement. Its author, time and reason are public, but environments and
  the hashes of unconfirmed files are only for maintainers.
- A download in progress, whole or of a range, is cut off within about a second of a dispute.
- A download's 404 or 409 comes before its 416. `bytes` may be in any case, and a number may have any
  length. A `Range` is ignored on a HEAD, or if it or `If-Range` is sent twice.
- Once an address has offered another file, even in a release that was deleted, a `Range` without
  `If-Range` gets 409 `file_changed`, unless it covers the whole file. That comes before a 416. So the
  hashes of files that were on offer are kept for good. Those whose offer ended under an earlier version
  aren't known.
- A stored file is damaged if its size or its SHA-256 has changed. A HEAD then gets 500 too, but a
  download's 404, 409 or 416 comes first. If both sides of a comparison are damaged, both are logged.
- Damage that arises during a download, in bytes that are still to be read, cuts it off before its end,
  even if it's outside the range.
- An upload that doesn't match a file because that's damaged gets 500, and the log names the file. An
  upload doesn't replace a damaged or missing file. The operator does.
- A store that has no builders counts as no store, so the server won't start on it if files/ has any
  file at all. Folders in files/ are ignored.
- Files are compared at equal offsets. If their sizes differ, the ending that they share is set aside
  first. Moved content isn't tracked in any other way.
- A range ends at 8 equal bytes. Its first 64 bytes are shown in hex, along with the readable text
  (4 or more characters) within 64 bytes of those. Set `from` to an offset to look further into it.
- If `from` is among the bytes that only the longer file has, there's one range. The longer file's
  side starts at `from`, and `differing_bytes` counts from there. The shorter file's side is empty,
  at the place where the extra bytes would go, and shows the text near that place, even if `from` is
  beyond that file's end.
- A setting that a builder left out has the value null. Separating settings with the fewest values
  come first, since one that varies within a group is a less likely cause.
- A comparison's settings leave out late uploads, on both routes. Groups still list their environments.
- Both archives are read to their ends before anything is shown, so a refusal of either comes before
  `no_entry`. An empty `entry=` asks for the entry whose name is empty.
- A tar has to end with two blocks of zeros, and zeros alone are a tar with no entries. What follows
  the end is packaging, unless it has another tar header, which makes the archive unreadable.
- A tar header without ustar's magic is V7's, and has an empty user and group. A V7 tar is known by
  its first header's mode and checksum, so it's `not_an_archive` if either isn't an octal number.
- A gzipped tar may have several gzip members, and zeros after the last.
- Long names and pax headers aren't entries. An entry's own pax header outranks a global one, which
  outranks a GNU long name. Fractions of a second are rounded down.
- A pax header with no records still counts as one of several, and as holding only comments.
- An owner's user and group are compared byte for byte. Bytes that aren't UTF-8 show as U+FFFD.
- A zip's central directory says which entries it has, and in what order. It's unreadable if an
  entry's own header contradicts that, if entries overlap, or if it uses ZIP64's sizes or end record.
  A script or a program in front of a zip is packaging, or else zeros after it. Nothing else may follow.
- A Unicode Path field needs the stored name byte for byte, whatever its version and checksum. So one
  with an empty name, or none, makes the zip unreadable.
- A zip's entry has a mode, or is a symlink, only if it records Unix attributes. Its DOS time is
  shown as it's stored, even if there's no such date.

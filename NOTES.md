# Notes

## Open questions
- **May a builder learn that its own upload matches a file that isn't confirmed?** Today it can, even
  if the match confirms nothing. A match takes longer, since the two files are compared, and it uses
  none of the builder's quota, so one whose 64 GiB are used up is refused only for a file that nobody
  has uploaded. We take rule 3 to allow that, since the builder has to have the whole file already.
  If it doesn't, every upload has to count against its builder, and take the same time.
- **Should a release say which organizations joined only after it was confirmed?** Today a builder
  can download the confirmed file, upload it, and be listed like those that built it. Only the first
  `required` in the list can't have done that. The others could be marked, or left out.
- **Should environments count against a builder's quota?** Today they don't. The largest takes about
  170 KB of memory, so a builder that sends one for each of 5,000 platforms, over all releases, fills a
  1 GB server. Everyone's uploads then get 507 until it's revoked. A quota would prevent that, but
  would one day refuse an honest builder.
- **Should an upload replace a stored file that's damaged or missing?** Today it gets 500, and the
  operator has to put the file back. Replacing it would mean trusting the hash alone.

## Rules that must always hold
1. I can only download a file that the required number of organizations, and at least two, each
   uploaded byte for byte.
2. An organization counts once for a file, however many builders it has and however often they upload.
3. Nobody but a maintainer sees any part of a file before it's confirmed.
4. Once two different files have reached the required agreement, nothing is downloaded until a
   maintainer chooses between them. Nothing that a builder does can end the dispute.
5. Only a maintainer registers builders, declares releases and settles disputes, and a builder
   uploads only in its own name.
6. An upload or a settlement that was acknowledged survives a crash.
7. A comparison leaves out no byte that differs, and no setting that separates the two groups.
8. By moving `from`, I can see every byte of every range, in either file.
9. A side of a range that has any bytes never starts before `from`, and no side reaches outside its
   file.

## Other rules
- Names of builders, organizations and platforms are 1 to 100 lower-case letters, digits or `._+-`,
  and begin with a letter or a digit. A version may have capitals too.
- A builder's name is never used again, and it can't change its organization or its token.
- A release can't be edited. It has at most 100 platforms, and a source of at most 2,000 bytes. A
  deleted version may be declared again, and starts with no builds.
- A file is 1 byte to 256 MiB. An environment has at least one setting, and is at most 16 KiB.
- A builder may store 64 GiB. Identical files for a platform are stored once, and count against
  their first uploader.
- A builder or a maintainer may have 128 requests under way, and gets 429 for more. Unfinished uploads
  don't count against the quota.
- If one organization's builders disagree, it counts once for each file that one of them uploaded.
- A builder may upload again, so that it can mend its environment and join the others. The new upload
  replaces its old one, unless the old file has reached the required agreement.
- Revoking a builder withdraws only those of its uploads whose files haven't reached the required
  agreement. To stop offering a confirmed file, a maintainer deletes the release.
- An upload that comes after confirmation counts, though by then its builder could have downloaded
  the file. A file's organizations are listed in the order that they joined.
- Uploading the same file again updates the build's environment and time, and nothing else. An upload
  ignores `idempotency-key`.
- A settlement doesn't cover a file that reaches agreement later. That's a new dispute.
- A maintainer can replace a settlement. Its author, time and reason are public, but environments and
  the hashes of unconfirmed files are only for maintainers.
- A download can't be resumed, and one in progress is cut off within about a second of a dispute.
- If a stored file is damaged, its downloads are cut off before their end, and an upload that doesn't
  match it for that reason gets 500. The log names the file, for the operator to replace.
- Files are compared at equal offsets. If their sizes differ, the ending that they share is set aside
  first. Moved content isn't tracked in any other way.
- A range ends at 8 equal bytes. Its first 64 bytes are shown in hex, along with the readable text
  (4 or more characters) within 64 bytes of those. Set `from` to an offset to look further into it.
- If `from` is among the bytes that only the longer file has, there's one range. The longer file's
  side starts at `from`, and `differing_bytes` counts from there. The shorter file's side is empty,
  at the place where the extra bytes would go, and shows the text near that place, even if `from` is
  beyond that file's end.
- A setting that a builder left out has the value null. Separating settings with the fewest values
  come first, since one that varies within a group is a less likely cause.

# Notes

## Open questions
The spec is silent on these. Each has the answer that the program gives today.

- **What if one organization's builders disagree with each other?** The organization counts once
  for each file that one of its builders uploaded.
- **May a builder upload again?** Yes, so that it can mend its environment and join the others. The
  new upload replaces its old one, unless the old file has reached the required agreement.
- **Does revoking a builder undo its uploads?** Only those whose files haven't reached the required
  agreement. To stop offering a confirmed file, a maintainer deletes the release.
- **Does a settlement cover a file that reaches agreement later?** No. That's a new dispute.

## Rules that must always hold
1. I can only download a file that the required number of organizations, and at least two, each
   uploaded byte for byte.
2. An organization counts once for a file, however many builders it has and however often they upload.
3. Nobody but a maintainer sees any part of a file before it's confirmed.
4. Once two different files have reached the required agreement, nothing is downloaded until a
   maintainer chooses between them. Nothing that a builder does can end the dispute.
5. Only a maintainer registers builders, declares releases and settles disputes, and a builder
   uploads only in its own name.
6. An upload or a settlement that was acknowledged survives a crash.
7. A comparison leaves out no byte that differs, and no setting that separates the two groups.

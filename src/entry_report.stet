// Answers `entries`, with the entries in which two groups' archives differ.
import codec
import format { Flat }
import json { Json }
import server/http { Request }
import ./access { Maintainer }
import ./archives
import ./entries { Details, Kind }
import ./entry_changes { Aspect, Change, Counts }
import ./environments { Separator }
import ./names { Name, Version }
import ./paging { PageSize }
import ./pairs { Compared }

// `left` and `right` are groups' hashes, and `from` is an entry's name.
pub data EntriesQuery is http.Query {
  left: Text?,
  right: Text?,
  differs: Aspect?,
  from: Text = "",
  limit: PageSize = 50,
}

data ComparedArchive { group: Flat<Compared>, format: Text }

pub data EntryList is Json {
  left: ComparedArchive,
  right: ComparedArchive,
  settings: List<Separator>,
  entries: List<EntryView>,
  next: Text?,
  counts: Counts,
  order_differs: Bool,
  packaging_only: Bool,
}

data EntryView { name: Text, left: DetailsView?, right: DetailsView?, differs: List<Aspect> }
EntryView is Json { writes_null = true }

data DetailsView { kind: Kind, size: Int, sha256: Text, mode: Text?, owner: Text?, modified: Text }
DetailsView is Json { writes_null = true }

pub fn compare(
  _: Maintainer,
  request: Request,
  version: Version,
  platform: Name,
  wanted: EntriesQuery,
) -> EntryList {
  (pair, files) = pairs.find(request, (version, platform), wanted.left, wanted.right)
  summary = pair.summarize(request)
  (left, right) =
    files.look_into(() => (archives.open(:left, files.left), archives.open(:right, files.right)))

  listing = request.compute(() => {
    entry_changes.between(left.entries, right.entries, wanted.differs, wanted.from, wanted.limit)
  })

  EntryList {
    left: ComparedArchive { group: Flat(summary.left), format: left.format.label },
    right: ComparedArchive { group: Flat(summary.right), format: right.format.label },
    settings: summary.settings,
    entries: listing.changes.map(entry_view),
    next: listing.next,
    counts: listing.counts,
    order_differs: listing.order_differs,
    packaging_only: listing.are_alike and files.left.sha256 != files.right.sha256,
  }
}

fn entry_view(change: Change) -> EntryView {
  Change { name, left, right, differs } = change
  EntryView { name, left: left.map(details_view), right: right.map(details_view), differs }
}

fn details_view(details: Details) -> DetailsView {
  Details { kind, content, mode, owner, modified } = details
  DetailsView {
    kind,
    size: content.size,
    sha256: codec.hex(content.sha256),
    mode: mode.map(bits => bits.to_radix(8, 4)),
    owner: owner.map(it => "{it.uid}:{it.gid}:{it.user.utf8_lossy()}:{it.group.utf8_lossy()}"),
    modified,
  }
}

// Answers `differences`, with the ranges in which two groups' files, or one entry of each, differ.
import json { Json }
import server/http { Request }
import ./access { Maintainer }
import ./archives
import ./differences { Difference }
import ./environments { Separator }
import ./names { Name, Version }
import ./paging { PageSize }
import ./pairs { Compared, Files, Summary }
import ./unpacking

// `left` and `right` are groups' hashes, and `from` is an offset in their files, or in `entry`.
pub data RangesQuery is http.Query {
  left: Text?,
  right: Text?,
  entry: Text??,
  from: Size = 0,
  limit: PageSize = 50,
}

pub data Comparison is Json {
  left: Compared,
  right: Compared,
  settings: List<Separator>,
  ranges: List<Difference>,
  next: Int?,
}

pub fn compare(
  _: Maintainer,
  request: Request,
  version: Version,
  platform: Name,
  wanted: RangesQuery,
) -> Comparison {
  (pair, files) = pairs.find(request, (version, platform), wanted.left, wanted.right)
  Summary { left, right, settings } = pair.summarize(request)
  (ranges, next) = files.look_into(() => find_ranges(files, wanted))
  Comparison { left, right, settings, ranges, next }
}

fn find_ranges(files: Files, wanted: RangesQuery) -> (List<Difference>, Int?) {
  (left, right) = match wanted.entry {
    none => (unpacking.whole(files.left), unpacking.whole(files.right))
    // A query's empty value is read as none, but an entry's name can be empty.
    some(name) => archives.contents_named(name else "", files.left, files.right)
  }

  differences.between(left, right, wanted.from, wanted.limit)
}

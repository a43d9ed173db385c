// Finds where two files differ.
//
// Bytes are compared at the same offset. If one file is longer, the ending that the two share is
// set aside first, so that a single insertion doesn't make all that follows it look different.
import ./whole_files { WholeFiles }

pub type Side = left | right

// The bytes from `start` up to `end`.
pub data Span { start: Int, end: Int }

// The two sides are the same, except in the last range of files that have different sizes.
pub data Range { left: Span, right: Span, differing_bytes: Int }

// `next` is where the following page begins, if there is one.
pub data Page { ranges: List<Range> = [], next: Int? = none }

pub data Search { left_size: Size, right_size: Size, from: Size, limit: Int, block_size: Int }
  where limit > 0 and block_size > 0

// It takes this many equal bytes to end a range, so that a timestamp is one and not three.
const min_gap = 8

// A side of a range is inside its file, and doesn't start before `from` unless it's empty.
pub spec fn is_in_bounds(start: Int, end: Int, from: Int, file_size: Int) -> Bool {
  0 <= start <= end <= file_size and (from <= start or start == end)
}

spec fn Page.fits(self, search: Search) -> Bool {
  every range in @ranges {
    is_in_bounds(range.left.start, range.left.end, search.from, search.left_size)
      and is_in_bounds(range.right.start, range.right.end, search.from, search.right_size)
  }
}

// These files have the sizes that were given, and each read so far gave what they have there.
pub spec fn Search.is_of(self, files: WholeFiles) -> Bool {
  files.left.size == @left_size
    and files.right.size == @right_size
    and every read_span(side, span, _) returned bytes {
      file = if side is :left { files.left } else { files.right }
      if 0 <= span.start <= span.end <= file.size { bytes == file[span.start..span.end] }
    }
}

// Each difference from `from` up to `end` is in a range, or else is left for the next page.
spec fn Page.misses_nothing(self, files: WholeFiles, from: Int, end: Int) -> Bool {
  every at in from..(@next else end) {
    if files.differ_at(at) {
      any range in @ranges {
        (range.left.start <= at < range.left.end or at >= files.left_end())
          and (range.right.start <= at < range.right.end or at >= files.right_end())
      }
    }
  }
}

// Each range begins and ends with a difference, and the next page begins with one.
spec fn Page.is_tight(self, files: WholeFiles) -> Bool {
  if @next is some(next) and not files.differ_at(next) { return false }
  every range in @ranges {
    files.differ_at(max(range.left.start, range.right.start))
      and files.differ_at(max(range.left.end, range.right.end) - 1)
  }
}

pub spec fn Page.describes(self, files: WholeFiles, from: Int, end: Int) -> Bool {
  @misses_nothing(files, from, end) and @is_tight(files)
}

// There's a next page only if this one is full, and it begins further on.
spec fn Page.makes_progress(self, search: Search) -> Bool {
  if @next is some(next) {
    next > search.from and @ranges.size == search.limit
  } else {
    @ranges.size <= search.limit
  }
}

// Every read goes through here, so that claims can name what it returned.
fn read_span<E>(side: Side, span: Span, read: fn(Side, Span) -> List<u8> fails E) -> List<u8> {
  read(side, span)
}

pub fn find<E>(search: Search, read: fn(Side, Span) -> List<u8> fails E) -> Page {
  claim if succeeds { result.fits(search) and result.makes_progress(search) }
  claim every files: WholeFiles {
    if succeeds and search.is_of(files) {
      result.describes(files, search.from, max(search.left_size, search.right_size))
    }
  }

  ending = if search.left_size == search.right_size { 0 } else { shared_ending(search, read) }
  (left_end, right_end) = (search.left_size - ending, search.right_size - ending)
  paired_end = min(left_end, right_end)

  var page = Page {}
  for start in search.from..paired_end by search.block_size {
    invariant page.lies_between(search.from, start)
    invariant page.next is none and page.makes_progress(search)
    invariant every files: WholeFiles {
      if search.is_of(files) {
        ending == files.ending() and page.describes(files, search.from, start)
      }
    }

    block = Span { start, end: min(start + search.block_size, paired_end) }
    page.compare(start, read_span(:left, block, read), read_span(:right, block, read), search)
    prove every files: WholeFiles {
      if search.is_of(files) { page.describes(files, search.from, block.end) }
    }

    if page.next is not none { return page }
  }

  prove page.lies_between(search.from, paired_end)
  prove every files: WholeFiles {
    if search.is_of(files) {
      ending == files.ending() and page.describes(files, search.from, paired_end)
    }
  }

  // Only the longer file has these bytes. The other's side marks where they would go.
  extra = Span { start: max(paired_end, search.from), end: max(left_end, right_end) }
  if extra.start < extra.end {
    empty = Span { start: paired_end, end: paired_end }
    (left, right) = if left_end > right_end { (extra, empty) } else { (empty, extra) }
    page.add(Range { left, right, differing_bytes: extra.end - extra.start }, search.limit)
  }

  page
}

// Every range so far is at the same offsets in both files, between `start` and `end`.
spec fn Page.lies_between(self, start: Int, end: Int) -> Bool {
  every range in @ranges {
    range.left == range.right and start <= range.left.start < range.left.end <= end
  }
}

// Two blocks differ just where the files do, from this offset on.
spec fn are_blocks_of(files: WholeFiles, offset: Int, left: [u8], right: [u8]) -> Bool {
  every at in offset..offset + left.size {
    files.differ_at(at) == (left.get(at - offset) != right.get(at - offset))
  }
}

fn Page.compare(edit self, offset: Int, left: [u8], right: [u8], search: Search) {
  require left.size == right.size
  proved require @next is none and @makes_progress(search)
  proved require search.from <= offset and @lies_between(search.from, offset)
  claim @lies_between(search.from, offset + left.size) and @makes_progress(search)
  claim every files: WholeFiles {
    if are_blocks_of(files, offset, left, right)
        and (old self).describes(files, search.from, offset) {
      @describes(files, search.from, offset + left.size)
    }
  }

  var at = 0
  while @next is none {
    invariant @lies_between(search.from, offset + at)
    invariant every files: WholeFiles {
      if are_blocks_of(files, offset, left, right)
          and (old self).describes(files, search.from, offset) {
        @describes(files, search.from, offset + at)
      }
    }

    at += left[at..].common_prefix(right[at..]).size
    if at == left.size { return }

    start = offset + at
    while at < left.size and left[at] != right[at] { at += 1 }
    span = Span { start, end: offset + at }
    @add(Range { left: span, right: span, differing_bytes: span.end - start }, search.limit)
  }
}

fn Page.add(edit self, range: Range, limit: Int) {
  if @ranges.last() is some(last) and range.left.start - last.left.end < min_gap {
    @ranges[@ranges.size - 1] = Range {
      left: Span { start: last.left.start, end: range.left.end },
      right: Span { start: last.right.start, end: range.right.end },
      differing_bytes: last.differing_bytes + range.differing_bytes,
    }
  } else if @ranges.size < limit {
    @ranges.push(range)
  } else {
    @next = range.left.start
  }
}

// Returns how many bytes the two files have in common at their ends.
fn shared_ending<E>(search: Search, read: fn(Side, Span) -> List<u8> fails E) -> Int {
  proved require search.left_size != search.right_size
  claim if succeeds { 0 <= result <= min(search.left_size, search.right_size) }
  claim every files: WholeFiles {
    if succeeds and search.is_of(files) { result == files.ending() }
  }

  Search { left_size, right_size, block_size, .. } = search
  shorter = min(left_size, right_size)
  for done in 0..shorter by block_size {
    invariant every files: WholeFiles {
      if search.is_of(files) {
        every back in 0..done { files.match_from_end(back) }
      }
    }

    size = min(block_size, shorter - done)
    left = read_span(:left, Span { start: left_size - done - size, end: left_size - done }, read)
    right =
      read_span(:right, Span { start: right_size - done - size, end: right_size - done }, read)
    if left == right { continue }
    for at in reverse 0..size {
      invariant every later in at..size { left.get(later) == right.get(later) }

      if left[at] != right[at] {
        prove every files: WholeFiles {
          if search.is_of(files) { files.ending() == done + size - 1 - at }
        } by {
          whole_files.ending_stops_at_mismatch(files, done + size - 1 - at)
        }

        return done + size - 1 - at
      }
    }
  }

  shorter
}

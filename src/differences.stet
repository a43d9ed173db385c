// Describes where two files, or two entries' contents, differ, and what each has there.
import codec
import ./byte_ranges { is_in_bounds, Search, Span }
import ./paging { PageSize }
import ./readable { Snippet }
import ./stored_files { block_size }
import ./unpacking { Content }
import ./whole_files { WholeFiles }

// A range may be most of the file, so only its start is shown.
const shown_bytes = 64

// How far to look for text on either side of what's shown.
const context_bytes = 64

// One file's side of a range.
pub data Excerpt { start: Int, end: Int, hex: Text, nearby_text: List<Snippet> }

pub data Difference { differing_bytes: Int, left: Excerpt, right: Excerpt }

// The hex is that of this side's first 64 bytes.
spec fn Excerpt.is_from(self, bytes: [u8]) -> Bool {
  0 <= @start <= @end <= bytes.size and @hex == codec.hex(bytes[@start..min(@end, @start + 64)])
}

// Returns the differences from the offset `from` on, and where the next begins if there are more.
pub fn between(
  left: Content,
  right: Content,
  from: Size,
  limit: PageSize,
) -> (List<Difference>, Int?) {
  claim if succeeds {
    every range in result.0 {
      is_in_bounds(range.left.start, range.left.end, from, left.size)
        and is_in_bounds(range.right.start, range.right.end, from, right.size)
    }
  }

  // Each difference before the next page is in a range, on the side of each file that has that
  // byte.
  claim every files: WholeFiles {
    if succeeds and left.holds(files.left) and right.holds(files.right) {
      every at in from..(result.1 else max(left.size, right.size)) {
        if files.differ_at(at) {
          any range in result.0 {
            (range.left.start <= at < range.left.end or at >= files.left_end())
              and (range.right.start <= at < range.right.end or at >= files.right_end())
          }
        }
      }
    }
  }

  claim every files: WholeFiles {
    if succeeds and left.holds(files.left) and right.holds(files.right) {
      every range in result.0 {
        range.left.is_from(files.left) and range.right.is_from(files.right)
      }
    }
  }

  // Two different files are never reported to have no ranges.
  claim every files: WholeFiles {
    if succeeds
        and left.holds(files.left)
        and right.holds(files.right)
        and files.left != files.right {
      from > 0 or result.0.size > 0
    }
  } by {
    whole_files.different_files_differ_somewhere(files)
  }

  claim if succeeds and result.1 is some(next) { next > from and result.0.size == limit }

  search = Search { left_size: left.size, right_size: right.size, from, limit, block_size }

  page = byte_ranges.find(search, (side, span) => {
    unpacking.read(if side is :left { left } else { right }, span.start, span.end)
  })

  prove every files: WholeFiles {
    if left.holds(files.left) and right.holds(files.right) { search.is_of(files) }
  }

  found = page.ranges.map(range => Difference {
    differing_bytes: range.differing_bytes,
    left: excerpt(left, range.left),
    right: excerpt(right, range.right),
  })

  prove found.size == page.ranges.size and every at, range in page.ranges {
    found[at].left.start == range.left.start
      and found[at].left.end == range.left.end
      and found[at].right.start == range.right.start
      and found[at].right.end == range.right.end
  }

  prove every files: WholeFiles {
    if left.holds(files.left) and right.holds(files.right) {
      page.describes(files, from, max(left.size, right.size))
    }
  }

  (found, page.next)
}

fn excerpt(file: Content, span: Span) -> Excerpt {
  claim if succeeds { result.start == span.start and result.end == span.end }
  claim every bytes: List<u8> {
    if succeeds and file.holds(bytes) and 0 <= span.start <= span.end <= file.size {
      result.is_from(bytes)
    }
  }

  Span { start, end } = span
  shown_end = min(end, start + shown_bytes)
  offset = max(start - context_bytes, 0)
  nearby = unpacking.read(file, offset, shown_end + context_bytes)
  hex = codec.hex(nearby[start - offset..shown_end - offset])
  Excerpt { start, end, hex, nearby_text: readable.snippets(nearby, offset) }
}

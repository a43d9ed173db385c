// Describes where two stored files differ, and what each has there.
import codec
import ./byte_ranges { is_in_bounds, Search, Span }
import ./paging { PageSize }
import ./readable { Snippet }
import ./stored_files { block_size, File }

// A range may be most of the file, so only its start is shown.
const shown_bytes = 64

// How far to look for text on either side of what's shown.
const context_bytes = 64

// One file's side of a range.
pub data Excerpt { start: Int, end: Int, hex: Text, nearby_text: List<Snippet> }

pub data Difference { differing_bytes: Int, left: Excerpt, right: Excerpt }

// Returns the differences from the offset `from` on, and where the next begins if there are more.
pub fn between(left: File, right: File, from: Size, limit: PageSize) -> (List<Difference>, Int?) {
  claim if succeeds {
    every range in result.0 {
      is_in_bounds(range.left.start, range.left.end, from, left.size)
        and is_in_bounds(range.right.start, range.right.end, from, right.size)
    }
  }

  search = Search { left_size: left.size, right_size: right.size, from, limit, block_size }

  page = byte_ranges.find(search, (side, span) => {
    stored_files.read(if side is :left { left } else { right }, span.start, span.end)
  })

  found = page.ranges.map(range => Difference {
    differing_bytes: range.differing_bytes,
    left: excerpt(left, range.left),
    right: excerpt(right, range.right),
  })

  (found, page.next)
}

fn excerpt(file: File, span: Span) -> Excerpt {
  Span { start, end } = span
  shown_end = min(end, start + shown_bytes)
  offset = max(start - context_bytes, 0)
  nearby = stored_files.read(file, offset, shown_end + context_bytes)
  hex = codec.hex(nearby[start - offset..shown_end - offset])
  Excerpt { start, end, hex, nearby_text: readable.snippets(nearby, offset) }
}

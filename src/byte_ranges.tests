fn Span.bytes_in(self, file: [u8]) -> List<u8> { copy file[@start..@end] }

fn page_of(left: [u8], right: [u8], from: Size = 0, limit: Int = 100, block_size: Int = 4) -> Page {
  search = Search { left_size: left.size, right_size: right.size, from, limit, block_size }
  find(search, (side, span) => span.bytes_in(if side is :left { left } else { right }))
}

// Shows each range as its text in the left file and in the right.
fn changes(left: Str, right: Str) -> Text {
  ranges = page_of(left, right).ranges
  ranges
    .map(it => "{left[it.left.start..it.left.end]}>{right[it.right.start..it.right.end]}")
    .join(", ")
}

expect changes("same", "same") == ""
expect changes("built at 12:03:45 UTC", "built at 14:07:11 UTC") == "2:03:45>4:07:11"
expect page_of("12:03:45", "14:07:11").ranges[0].differing_bytes == 4

test "eight equal bytes end a range" {
  expect changes("a.......b", "x.......y") == "a.......b>x.......y"
  expect changes("a........b", "x........y") == "a>x, b>y"
}

test "an insertion is shown without what follows it" {
  expect changes("/home/ann/src/tool.c", "/home/robert/src/tool.c") == "ann>robert"
  expect changes("tool", "tool.sig") == ">.sig"
  expect changes("#!tool", "tool") == "#!>"
  expect changes("aaaa", "aaaaaa") == ">aa"
}

test "a page says where the next begins, unless it's the last" {
  (left, right) = ("a........b........", "x........y........")
  expect page_of(left, right, limit: 1).next == 9
  expect page_of(left, right, limit: 2).next is none
  expect page_of(left, "x", from: 1 << 56) == Page {}
}

// Edits a copy, since two random files would differ everywhere.
fn edited(original: [u8], flips: [u8], cut_at: u8, inserted: [u8]) -> List<u8> {
  var edited = copy original
  for at in flips { edited[at] ^= 1 }
  concat([edited[..cut_at], inserted, edited[cut_at..]])
}

type Small = Int where 1 <= it <= 9

test "the ranges are just what turns one file into the other, however they're paged" (
  flips: List<u8>,
  cut_at: u8,
  inserted: List<u8>,
  limit: Small,
  block_size: Small,
) {
  original = List.filled_by(256, at => u8(at % 3))
  other = edited(original, flips, cut_at, inserted)
  (left, right) = if each(true, false) { (original, other) } else { (other, original) }

  var ranges = List<Range>(), from: Int? = 0
  while from is some(start) {
    page = page_of(left, right, start, limit, block_size)
    expect page.ranges.size == limit or (page.next is none and page.ranges.size < limit)
    ranges.extend(page.ranges)
    from = page.next
  }

  expect ranges == page_of(left, right, limit: 1_000, block_size: 1_000).ranges

  var patched = List<u8>(), done = 0
  for range in ranges {
    expect range.left.start == range.right.start
    (was, now) = (range.left.bytes_in(left), range.right.bytes_in(right))
    differs = List.filled_by(max(was.size, now.size), at => was.get(at) != now.get(at))
    expect differs.first() == true and differs.last() == true
    expect differs.count(it => it) == range.differing_bytes
    patched.extend(left[done..range.left.start])
    patched.extend(now)
    done = range.left.end
  }

  expect concat([patched, left[done..]]) == right
}

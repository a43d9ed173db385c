// Works out which bytes of a file a Range header asks for. The library's `check_preconditions`
// won't do, since it also acts on If-Match and If-None-Match, which a download ignores.
must only panic explicitly

import ./byte_ranges { Span }

// These are `bytes=A-`, `bytes=A-B` and `bytes=-N`.
pub type RequestedRange = from(Size) | through(Size, Size) | last(Size)

// Returns none for a header that's to be ignored. A number that's too large for a Size is read as
// the largest one, which is past the end of any file too.
pub fn parse(header: [u8]) -> RequestedRange? {
  (unit, some(range)) = header.cut('=') else return none
  (first, some(last)) = range.cut('-') else return none
  if not unit.equals_no_case_ascii("bytes") { return none }
  if first.is_empty() { return :last(try last.parse_size_clamped()) }
  if last.is_empty() { return :from(try first.parse_size_clamped()) }
  if is_below(last, first) { return none }
  :through(try first.parse_size_clamped(), try last.parse_size_clamped())
}

// Compares two numbers by their digits, so that they may have any length.
fn is_below(a: [u8], b: [u8]) -> Bool {
  (a_digits, b_digits) = (a.trim_start_chars("0"), b.trim_start_chars("0"))
  (a_digits.size, a_digits) < (b_digits.size, b_digits)
}

// A file of this size has a byte at this offset, and it's among those that were asked for.
pub spec fn RequestedRange.includes(self, at: Int, size: Int) -> Bool {
  0 <= at < size and match self {
    :from(first) => first <= at
    :through(first, last) => first <= at <= last
    :last(count) => size - at <= count
  }
}

// Returns none if the file has none of the bytes.
pub fn RequestedRange.span_in(self, size: Size) -> Span? {
  claim if result is some(span) { 0 <= span.start < span.end <= size }
  claim every at: Int {
    @includes(at, size) == (result is some(span) and span.start <= at < span.end)
  }

  span = match self {
    :from(first) => Span { start: first, end: size }
    :through(first, last) => Span { start: first, end: min(last + 1, size) }
    :last(count) => Span { start: max(size - count, 0), end: size }
  }

  if span.start < span.end { span } else { none }
}

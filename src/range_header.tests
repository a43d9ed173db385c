// What a header gets of a file of ten bytes.
fn of_ten(header: Str) -> Text {
  wanted = parse(header) else return "ignored"
  span = wanted.span_in(10) else return "unsatisfiable"
  "0123456789"[span.start..span.end]
}

test of_ten {
  "bytes=4-"      => "456789"
  "bytes=2-4"     => "234"
  "bytes=0-0"     => "0"
  "bytes=-3"      => "789"
  "bytes=9-10"    => "9"
  "bytes=-11"     => "0123456789"
  "Bytes=002-4"   => "234"
  "bytes=10-"     => "unsatisfiable"
  "bytes=10-12"   => "unsatisfiable"
  "bytes=-0"      => "unsatisfiable"
  "bytes=5-2"     => "ignored"
  "bytes=5-004"   => "ignored"
  "bytes=12-11"   => "ignored"
  "bytes=0-1,4-5" => "ignored"
  "bytes=4-,-2"   => "ignored"
  "bytes=x-"      => "ignored"
  "bytes=+4-"     => "ignored"
  "bytes=--4"     => "ignored"
  "bytes=2 - 4"   => "ignored"
  "bytes=4"       => "ignored"
  "bytes=-"       => "ignored"
  "lines=1-2"     => "ignored"
  ""              => "ignored"
}

test "a number may have any length" {
  huge = "9".repeat(30)
  expect of_ten("bytes=8-{huge}") == "89" and of_ten("bytes=-{huge}") == "0123456789"
  expect of_ten("bytes={huge}-") == "unsatisfiable"
  expect of_ten("bytes={huge}1-{huge}2") == "unsatisfiable"
  expect of_ten("bytes={huge}2-{huge}1") == "ignored"
}

test "a header is read as it was written" (a: Size, b: Size) {
  expect parse("bytes={a}-") == :from(a) and parse("bytes=-{b}") == :last(b)
  expect parse("bytes={a}-{b}") == if a <= b { some(RequestedRange.through(a, b)) } else { none }
}

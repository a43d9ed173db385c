test "text is found with its offset in the file, and short runs are left out" {
  contents = concat([[0, 0xff], "/home/josé", [0], "abc", [0x1b], "[31m"])
  expect snippets(contents, 100)
    == [Snippet { offset: 102, text: "/home/josé" }, Snippet { offset: 118, text: "[31m" }]
}

test "a character that's cut in two is left out" {
  expect snippets("étude é".bytes[1..8], 0) == [Snippet { offset: 1, text: "tude " }]
}

test "a snippet is really in the file, and is safe to print" (before: List<u8>, after: List<u8>) {
  contents = concat([before, "GCC 13.2", after])
  found = snippets(contents, 0)
  expect found.any(snippet => snippet.text.contains("GCC 13.2"))
  for snippet in found {
    expect contents[snippet.offset..].starts_with(snippet.text)
    expect not snippet.text.char_list().any(char => char.is_unsafe_to_print())
  }
}

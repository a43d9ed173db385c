// Picks the readable text out of a binary file, as the `strings` command does.

pub data Snippet { offset: Int, text: Text }

// Shorter runs turn up by chance in machine code.
const min_chars = 4

// Returns each run of printable UTF-8 in `contents`, which begins at `offset` in its file.
pub fn snippets(contents: [u8], offset: Int) -> List<Snippet> {
  var found = List<Snippet>(), at = 0
  while at < contents.size {
    text = printable_prefix(contents[at..])
    if text.char_count() >= min_chars { found.push(Snippet { offset: offset + at, text }) }
    at += text.size + 1
  }

  found
}

fn printable_prefix(contents: [u8]) -> Text {
  var text = ""
  while contents.decode_char(text.size) is some((char, _)) and not char.is_unsafe_to_print() {
    text.push_char(char)
  }

  text
}

// The names that appear in paths. Each has one spelling, so that "Acme" and "acme " can't be
// counted as two organizations.

// A builder, an organization or a platform.
pub type Name = Text
  where is_name(it),
    "must be 1 to 100 lower-case letters, digits or . _ + -, and begin with a letter or a digit"

pub type Version = Text
  where is_word(it),
    "must be 1 to 100 letters, digits or . _ + -, and begin with a letter or a digit"

fn is_name(text: Str) -> Bool { is_word(text) and text == text.lower_ascii() }

fn is_word(text: Str) -> Bool {
  1 <= text.size <= 100
    and is_alphanumeric(text[0])
    and text.bytes.all(byte => is_alphanumeric(byte) or byte is '.' | '_' | '+' | '-')
}

fn is_alphanumeric(byte: u8) -> Bool { byte.is_letter() or byte.is_digit() }

expect is_name(each("acme", "linux-x86_64", "debian.org", "9"))
expect not is_name(each("", "Acme", "acme ", "..", "-a", "a/b", "a:b", "acmé"))
expect is_name("a".repeat(100)) and not is_name("a".repeat(101))

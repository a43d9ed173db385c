fn owned_by(user: Str) -> Entry {
  details = Details {
    kind: :file,
    content: Digest { size: 0, sha256: sha256.sha256("") },
    mode: none,
    owner: Owner { uid: 0, gid: 0, user: user.bytes, group: [] },
    modified: "",
  }

  Entry { details, packed: Packed { start: 0, end: 0 }, offset: 0 }
}

test "names are kept exactly, and in order, but not twice or if they aren't UTF-8" {
  var found = Collector()
  names: List<Text> = ["b", "./b", "B", "b/", "../é"]
  for name in names { found.add(name, owned_by("root")) }
  expect found.add("b", owned_by("root")) fails Refusal.unreadable(_)
  expect found.add([0xe9], owned_by("root")) fails Refusal.unreadable(_)
  expect found.finish().keys() == names
}

test "there may be exactly 100,000 entries" {
  var found = Collector()
  entry = owned_by("root")
  for number in 0..100_000 { found.add("{number}", entry) }
  expect found.add("more", entry) fails Refusal.too_large(_)
}

test "the contents, with links' targets, may come to exactly 1 GiB" {
  var found = Collector()
  found.count_content((1 << 30) - 3)
  expect found.link_content("lib").size == 3
  expect found.link_content("x") fails Refusal.too_large(_)
}

test "a name or an owner may have 8 KiB, and all of them 32 MiB" {
  var found = Collector()
  longest = "x".repeat(8_192)
  expect found.add("{longest}x", owned_by("")) fails Refusal.too_large(_)
  expect found.add("a", owned_by("{longest}x")) fails Refusal.too_large(_)
  for number in 0..2_048 {
    found.add("{number.zero_pad(4)}{longest[4..]}", owned_by(longest))
  }

  expect found.add("a", owned_by("")) fails Refusal.too_large(_)
}

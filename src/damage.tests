// Changes stored files behind the server's back, as a bad disk would, and then asks for them.
import server/scenarios { Reply, checkpoint }
import ./samples { app, patched, tar_gz_of, tar_of }
import ./scenes { hash_of, maintainer, refusal, stored_name, with_pair }

with scenarios

const comparisons = [
  "entries", "differences", "differences?entry=app/run", "differences?entry=nothing",
]

fn get(path: Str) -> Reply { maintainer().get("/releases/1.0/linux/{path}") }
fn group_file(uploaded: [u8]) -> Reply { get("groups/{hash_of(uploaded)}/file") }

fn store_as(uploaded: [u8], contents: [u8]) {
  scenarios.write_file("data/files/{stored_name(uploaded)}", contents)
}

fn flipped(bytes: [u8], at: Int) -> List<u8> { patched(bytes, at, [bytes[at] ^ 1]) }

// Expects the request to get 500, and the log to say which files to replace.
fn expect_noticed(damaged: [List<u8>], ask: fn() -> Reply) {
  since = checkpoint()
  expect refusal(ask()) == "500 internal"
  for uploaded in damaged {
    expect since.was_logged(stored_name(uploaded)) and since.was_logged(hash_of(uploaded))
  }
}

test "damage doesn't pass for a builder's work" {
  (plain, gzipped) = (tar_of(app()), tar_gz_of(app()))
  later = app("built at 13:00")
  (anns, bos, damaged) = each(
    (copy plain, tar_of(later), plain.replace("hello", "jello")),
    (copy plain, tar_of(later), plain.replace("12:00", "13:00")),
    (copy gzipped, tar_gz_of(later), flipped(gzipped, gzipped.size - 8)),  // in its CRC
  )

  with_pair(anns, bos, _ => {
    store_as(anns, damaged)
    for path in comparisons { expect_noticed([anns], () => get(path)) }
    expect_noticed([anns], () => group_file(anns))
    expect group_file(bos).bytes() == bos

    store_as(anns, anns)
    listing = get("entries")
    expect listing.int_at("entries.size") == 1 and listing.text_at("entries.0.name") == "app/run"
  })
}

// What an archive holds, whatever its format, and the limits on that.
must only panic explicitly

import sha256 { Sha256 }
import ./unpacking { Packed, Reader, Refusal }

pub type Kind = file | directory | symlink | hardlink | other

// The names needn't be UTF-8, and two different ones mustn't come to look the same.
pub data Owner { uid: Int, gid: Int, user: List<u8>, group: List<u8> }

// Stands for an entry's unpacked content, or a link's target.
pub data Digest { size: Size, sha256: [u8; 32] }

pub data Details { kind: Kind, content: Digest, mode: Int?, owner: Owner?, modified: Text }

// Its content begins `offset` bytes into what `packed` unpacks to.
pub data Entry { details: Details, packed: Packed, offset: Int }

// By name, in the archive's order.
pub type Entries = Map<Text, Entry>

// README.md gives these. The last two bound the memory that entries take, and a page's size.
const max_entries = 100_000
const max_content_bytes = 1 << 30
const max_name_bytes = 8 << 10
const max_total_name_bytes = 32 << 20

// Gathers an archive's entries as they're read, and refuses it as soon as it passes a limit.
pub type Collector { entries: Entries, pub readonly content_bytes: Size, name_bytes: Size }

pub fn Collector.new() -> Collector {
  Collector { entries: Map(), content_bytes: 0, name_bytes: 0 }
}

pub fn Collector.finish(take self) -> Entries { take @entries }

// Reads an entry's content, which is the reader's next `size` bytes, and shows it to `observe`.
pub fn Collector.read_content(
  edit self,
  edit reader: Reader,
  size: Size,
  observe: fn([u8]),
) -> Digest {
  @count_content(size)
  var hash = Sha256()
  reader.pass(size, piece => {
    hash.add(piece)
    observe(piece)
  })

  Digest { size, sha256: hash.digest() }
}

pub fn Collector.link_content(edit self, target: [u8]) -> Digest {
  @count_content(target.size)
  Digest { size: target.size, sha256: sha256.sha256(target) }
}

fn Collector.count_content(edit self, size: Size) {
  if size > max_content_bytes - @content_bytes { fail Refusal.too_large("unpacks to over 1 GiB") }
  @content_bytes += size
}

pub fn Collector.add(edit self, stored_name: [u8], take entry: Entry) {
  name = stored_name.utf8() else fail Refusal.unreadable("has a name that isn't UTF-8")
  if @entries.has(name) { fail Refusal.unreadable("has a name twice") }
  if @entries.size == max_entries { fail Refusal.too_large("has over 100,000 entries") }

  owner_bytes = entry.details.owner.map(owner => owner.user.size + owner.group.size) else 0
  if max(name.size, owner_bytes) > max_name_bytes {
    fail Refusal.too_large("has a name or an owner of over 8 KiB")
  }

  name_bytes = @name_bytes + name.size + owner_bytes
  if name_bytes > max_total_name_bytes {
    fail Refusal.too_large("has over 32 MiB of names and owners")
  }

  @name_bytes = name_bytes
  @entries[name] = entry
}

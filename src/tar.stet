// Reads the entries of a tar, in the V7, ustar, GNU or pax format.
must only panic explicitly

import tasks
import time
import ./entries { Collector, Details, Entries, Entry, Kind, Owner }
import ./stored_files { File }
import ./unpacking { Packed, Reader, Refusal }

pub const block_size = 512

// Headers and padding have a limit of their own, so that they don't count against the contents'.
const max_overhead_bytes = 512 << 20

// A long name or a pax header is held in memory.
const max_extension_bytes = 1 << 20

// Where a header has each field. Those that a pax header can replace have its names for them.
table Field | start: Int | width: Int {
  path      | 0          | 100
  mode      | 100        | 8
  uid       | 108        | 8
  gid       | 116        | 8
  size      | 124        | 12
  mtime     | 136        | 12
  checksum  | 148        | 8
  typeflag  | 156        | 1
  linkpath  | 157        | 100
  magic     | 257        | 6
  uname     | 265        | 32
  gname     | 297        | 32
  prefix    | 345        | 155
}

// `offset` is where it is in the tar.
data Header { block: List<u8>, offset: Size } where block.size == block_size

// A field's value, and where that is in the tar.
data Value { bytes: List<u8>, offset: Int }

// The fields that a pax header replaces.
data Pax { values: Map<Field, Value>, has_only_comments: Bool }

// The headers that apply to just the next entry.
data EntryHeaders { pax: Pax? = none, long_names: Map<Field, Value> = Map() }

fn EntryHeaders.is_empty(self) -> Bool { @pax is none and @long_names.is_empty() }

// What earlier headers give in place of an entry's fields. `global` lasts for the rest of the tar.
data Extensions { own: EntryHeaders = EntryHeaders {}, global: Pax? = none }

fn sparse() -> Refusal { :unreadable("has a sparse file") }
fn malformed() -> Refusal { :unreadable("has a malformed tar header") }

// How much a block looks like the start of a tar. One that's `possible` may begin a tar that's
// damaged, or that has nothing but the zeros that end it.
pub type Likeness = intact_header | possible | unlike

pub fn likeness(block: [u8]) -> Likeness {
  is_ustar = has_magic(block)
  is_octal = has_octal_fields(block)
  is_volume_label = block.get(Field.typeflag.start) == 'V'  // GNU gives this no magic.
  if (is_ustar or is_octal or is_volume_label)
      and block.size >= block_size
      and Header { block: block[..block_size], offset: 0 }.is_intact() {
    return :intact_header
  }

  // Text can have digits in the right places too, but not zeros in place of the magic.
  is_v7 = is_octal and Field.magic.bytes_in(block) is some(magic) and magic.all(it => it == 0)
  if is_ustar or is_v7 or is_zero_block(block) { :possible } else { :unlike }
}

// V7 has no magic, and a checksum alone could hold by chance, as where it's blank.
fn has_octal_fields(bytes: [u8]) -> Bool {
  [Field.mode, Field.checksum].all(field => {
    field.bytes_in(bytes) is some(digits) and digits.cut(0).0.trim().parse_digits(8) is not none
  })
}

fn Field.bytes_in(self, bytes: [u8]) -> [u8]? { bytes.slice(@start, @start + @width) }

fn has_magic(bytes: [u8]) -> Bool {
  bytes.slice(Field.magic.start, bytes.size) is some(rest) and rest.starts_with("ustar")
}

fn is_zero_block(bytes: [u8]) -> Bool { bytes == [u8(0); block_size] }

pub fn read(file: File, packed: Packed) -> Entries {
  var reader = Reader(file, packed), found = Collector(), extensions = Extensions {}
  while not is_zero_block(reader.peek(block_size)) {
    header = Header { offset: reader.position(), block: reader.bytes(block_size) }
    if not header.is_intact() { fail unpacking.bad_checksum() }
    if header.typeflag() is 'x' | 'g' | 'L' | 'K' {
      extensions.read(header, edit reader)
    } else {
      (name, entry) = read_entry(header, extensions, edit reader, edit found, packed)
      found.add(name, entry)
      extensions.own = EntryHeaders {}
      _ = tasks.yield_now()  // A global header can give each entry a long target to hash.
    }

    reader.skip(reader.position().round_up(block_size) - reader.position())
    check_overhead(reader, found)
  }

  if not extensions.own.is_empty() { fail malformed() }
  read_ending(edit reader, found)
  found.finish()
}

fn check_overhead(reader: Reader, found: Collector) {
  if reader.position() - found.content_bytes > max_overhead_bytes {
    fail Refusal.too_large("has over 512 MiB of headers and padding")
  }
}

fn read_entry(
  header: Header,
  extensions: Extensions,
  edit reader: Reader,
  edit found: Collector,
  packed: Packed,
) -> (List<u8>, Entry) {
  var offset: Int = reader.position()
  content = match header.typeflag() {
    'S' => fail sparse()
    '1' | '2' => {
      offset = extensions.get(:linkpath)?.offset else (header.offset + Field.linkpath.start)
      found.link_content(extensions.text(:linkpath, header))
    }
    // No data follows a device, a directory or a pipe, whatever size its header gives.
    '3'..='6' => found.read_content(edit reader, 0, _ => {})
    else => found.read_content(edit reader, size_from(extensions.number(:size, header)), _ => {})
  }

  name = if extensions.get(:path) is some(path) { copy path.bytes } else { header.name() }
  details = Details {
    kind: kind_of(header.typeflag(), name),
    content,
    mode: header.number(:mode) & 0o7777,
    owner: Owner {
      uid: extensions.number(:uid, header),
      gid: extensions.number(:gid, header),
      user: extensions.text(:uname, header),
      group: extensions.text(:gname, header),
    },
    modified: utc_text(extensions.number(:mtime, header)),
  }

  (name, Entry { details, packed, offset })
}

fn size_from(number: Int) -> Size { Size.of(number) else fail malformed() }

fn Extensions.read(edit self, header: Header, edit reader: Reader) {
  size = size_from(header.number(:size))
  if size > max_extension_bytes {
    fail Refusal.too_large("has a long name or a pax header of over 1 MiB")
  }

  offset = reader.position()
  bytes = reader.bytes(size)
  match header.typeflag() {
    // Given a second pax header of the same kind, some tools forget the first, and others merge the
    // two. So one is refused, unless both are global and hold just comments.
    'g' => {
      pax = parse_pax(bytes, offset)
      if @global is some(earlier) and not (earlier.has_only_comments and pax.has_only_comments) {
        fail Refusal.unreadable("has several global pax headers")
      }

      @global = pax
    }
    'x' => {
      if @own.pax is not none {
        fail Refusal.unreadable("has several pax headers for one entry")
      }

      @own.pax = parse_pax(bytes, offset)
    }
    else => {
      field: Field = if header.typeflag() == 'L' { :path } else { :linkpath }
      @own.long_names[field] = Value { bytes: bytes.cut(0).0, offset }
    }
  }
}

// Each record is like "12 path=app\n", and begins with its own size.
fn parse_pax(records: [u8], offset: Size) -> Pax {
  var at = 0, values = Map<Field, Value>(), has_only_comments = true
  while at < records.size {
    rest = records[at..]
    digits = rest.cut(' ').0
    size = digits.parse_digits(10) else fail malformed()
    record = rest.slice(digits.size + 1, size)?.strip_suffix("\n") else fail malformed()
    (keyword, some(bytes)) = record.cut('=') else fail malformed()
    if keyword.starts_with("GNU.sparse.") { fail sparse() }
    if keyword != "comment".bytes { has_only_comments = false }

    at += size
    if keyword.utf8() is some(name) and Field.from_name(name) is some(field) {
      values[field] = Value { bytes, offset: offset + at - 1 - bytes.size }
    }
  }

  Pax { values, has_only_comments }
}

// As in GNU tar, an entry's own pax header outranks a global one, which outranks a long name.
fn Extensions.get(self, field: Field) -> read Value? {
  @own.pax?.values.get(field) else @global?.values.get(field) else @own.long_names.get(field)
}

fn Extensions.text(self, field: Field, header: Header) -> [u8] {
  if @get(field) is some(value) { value.bytes } else { header.text(field) }
}

fn Extensions.number(self, field: Field, header: Header) -> Int {
  if @get(field) is some(value) and not value.bytes.is_empty() {
    number = if field is :mtime { whole_seconds(value.bytes) } else { value.bytes.parse_digits(10) }
    return number else fail malformed()
  }

  header.number(field)
}

// Rounds a time such as "-1.5" down.
fn whole_seconds(time_text: [u8]) -> Int? {
  (whole, after_point) = time_text.cut('.')
  fraction = after_point else []
  if not fraction.all(digit => digit.is_digit()) { return none }
  is_earlier = whole.starts_with("-") and fraction.any(digit => digit != '0')
  (try whole.to_int()).checked_sub(if is_earlier { 1 } else { 0 })
}

fn kind_of(typeflag: u8, name: [u8]) -> Kind {
  match typeflag {
    0 if name.ends_with("/") => :directory
    0 | '0' | '7' => :file
    '1' => :hardlink
    '2' => :symlink
    '5' | 'D' => :directory
    else => :other
  }
}

// A tar ends with two blocks of zeros. POSIX allows anything after those, but another header would
// be an entry that some tools unpack, and that we'd leave out.
fn read_ending(edit reader: Reader, found: Collector) {
  has_headers = reader.position() > 0
  reader.skip(block_size)
  if not is_zero_block(reader.peek(block_size)) {
    fail if has_headers { Refusal.unreadable("lacks a tar's ending") } else { :not_an_archive }
  }

  while not reader.is_at_end() {
    block = reader.peek(block_size)
    if not has_headers and not is_zero_block(block) { fail Refusal.not_an_archive }
    if likeness(block) is :intact_header { fail Refusal.unreadable("has entries after its ending") }
    reader.skip(block.size)
    check_overhead(reader, found)
  }
}

fn Header.bytes(self, field: Field) -> [u8] { @block[field.start..field.start + field.width] }
fn Header.typeflag(self) -> u8 { @block[Field.typeflag.start] }
fn Header.number(self, field: Field) -> Int { number_in(@bytes(field)) else fail malformed() }

fn Header.text(self, field: Field) -> [u8] {
  // A V7 header ends where the magic would be, and the rest of its block means nothing.
  if field.start >= Field.magic.start and not has_magic(@block) { return [] }
  @bytes(field).cut(0).0
}

fn Header.name(self) -> List<u8> {
  // GNU's magic ends with a space, and its headers keep other things where the prefix would be.
  if @text(:magic) != "ustar".bytes or @text(:prefix).is_empty() { return @text(:path) }
  concat([@text(:prefix), "/", @text(:path)])
}

// The checksum's own field counts as spaces. Some old programs add the bytes up as signed.
fn Header.is_intact(self) -> Bool {
  recorded = number_in(@bytes(:checksum)) else return false
  sum = @block.sum(byte => Int(byte)) + @bytes(:checksum).sum(byte => Int(' ') - Int(byte))
  recorded == sum or recorded == sum - 256 * @block.count(byte => byte >= 0x80)
}

// A number is in octal, or if its first bit is set, in two's complement.
fn number_in(field: [u8]) -> Int? {
  require field.size > 0

  if field[0] < 0x80 {
    digits = field.trim_start_chars(padding).cut(0).0.trim_end()
    return if digits.is_empty() { 0 } else { digits.parse_digits(8) }
  }

  var number = Int(field[0] & 0x3f) - Int(field[0] & 0x40)
  for byte in field[1..] { number = (try number.checked_mul(256)) + byte }
  number
}

const padding = ascii_set(" \0")

// A `time.Date` stops at the year 9999, but the calendar repeats every 400 years.
const seconds_in_400_years = 146_097 * 86_400

fn utc_text(seconds: Int) -> Text {
  moment = Moment.from_seconds(seconds.floor_mod(seconds_in_400_years))
  year = time.date(moment).year + 400 * seconds.floor_div(seconds_in_400_years)
  "{year.zero_pad(4)}{time.format_ms(moment)[4..19]}"
}

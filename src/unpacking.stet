// Reads the files in a zip archive, which may be compressed.
import crc
import cursor { Cursor }
import gzip
import ./damage { damage }

const file_mark = "PK\u{3}\u{4}"
const directory_mark = "PK\u{1}\u{2}"
const ending_mark = "PK\u{5}\u{6}"
const ending_size = 22

const stored = 0
const deflated = 8

// What the directory says about a file. The file's own header may leave out the checksum and sizes.
type Listing { name: Text, method: u16, checksum: u32, packed_size: u32, size: u32, offset: u32 }

// Returns each file by its name in lower case, since a workbook's links ignore case.
pub fn unpack(archive: [u8]) -> Map<Text, List<u8>> {
  read_files(archive) catch cursor.Error(_) { fail damage("its zip archive is cut short") }
}

fn read_files(archive: [u8]) -> Map<Text, List<u8>> {
  listings = read_directory(archive)

  // Files that shared their bytes could make a small archive unpack to any size.
  if listings.sum(listing => Int(listing.packed_size)) > archive.size {
    fail damage("its files don't fit in its zip archive")
  }

  var files = Map<Text, List<u8>>()
  for listing in listings {
    name = listing.name.lower_ascii()
    if files.has(name) { fail damage("it has {listing.name} twice") }
    files[name] = read_file(archive, listing) else fail damage("{listing.name} is damaged")
  }

  files
}

fn cursor_at(archive: [u8], offset: Int) -> Cursor {
  var input = cursor.new(archive)
  _ = input.bytes(offset)
  input
}

// A comment may follow the ending, so it has to be searched for.
fn find_ending(archive: [u8]) -> Int? {
  for at in reverse 0..archive.size - ending_size + 1 {
    if archive[at..].starts_with(ending_mark) { return at }
  }

  none
}

fn read_directory(archive: [u8]) -> List<Listing> {
  var ending = cursor_at(archive, find_ending(archive) else fail damage("it isn't a zip archive"))
  _ = ending.bytes(10)  // the mark, and what's on which disk
  (count, size, start) = (ending.le16(), ending.le32(), ending.le32())

  var input = cursor_at(archive, start), listings = List<Listing>()
  for _ in 0..count { listings.push(read_listing(edit input)) }
  if input.position() - start != size { fail damage("its zip directory is damaged") }
  listings
}

fn read_listing(edit input: Cursor) -> Listing {
  if input.bytes(4) != directory_mark.bytes { fail damage("its zip directory is damaged") }
  _ = input.bytes(6)  // versions and flags
  method = input.le16()
  _ = input.bytes(4)  // the time and date
  (checksum, packed_size, size) = (input.le32(), input.le32(), input.le32())
  (name_size, extra_size, comment_size) = (input.le16(), input.le16(), input.le16())
  _ = input.bytes(8)  // the disk number and attributes
  offset = input.le32()
  name = input.bytes(name_size).utf8_lossy()
  _ = input.bytes(Int(extra_size) + comment_size)
  Listing { name, method, checksum, packed_size, size, offset }
}

fn read_file(archive: [u8], listing: Listing) -> List<u8>? {
  var input = cursor_at(archive, listing.offset)
  if not input.bytes(26).starts_with(file_mark) { return none }
  (name_size, extra_size) = (input.le16(), input.le16())
  if input.bytes(name_size).utf8_lossy() != listing.name { return none }
  _ = input.bytes(extra_size)

  packed = input.bytes(listing.packed_size)
  if listing.method == deflated { return inflate(packed, listing) }
  if listing.method != stored or crc.crc32(0, packed) != listing.checksum { return none }
  copy packed
}

// A gzip file is the same stream between a header and the same checksum and size, which it checks.
fn inflate(packed: [u8], listing: Listing) -> List<u8>? {
  var wrapped: List<u8> = [0x1f, 0x8b, deflated, 0, 0, 0, 0, 0, 0, 0]
  wrapped.extend(packed)
  wrapped.put_le32(listing.checksum)
  wrapped.put_le32(listing.size)
  gzip.decompress(wrapped, max_output: listing.size) catch _ { return none }
}

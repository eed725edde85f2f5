// Writes a zip archive, without compression. The same files always give the same bytes.
import crc

// A zip archive's offsets have 32 bits.
pub type TooLarge {}

const version_needed = 20
const first_of_january_1980 = 0x21

pub type Archive { bytes: List<u8> = [], directory: List<u8> = [], file_count: u16 = 0 }

pub fn Archive.new() -> Archive { Archive {} }

pub fn Archive.add(edit self, name: Str, contents: [u8]) {
  description = describe(name, contents)

  @directory.put_le32(0x0201_4b50)
  @directory.put_le16(version_needed)  // the version that made it
  @directory.extend(description)
  @directory.grow_by(10, 0)  // no comment, disk number or attributes
  @directory.put_le32(narrow(@bytes.size))
  @directory.extend(name)

  @bytes.put_le32(0x0403_4b50)
  @bytes.extend(description)
  @bytes.extend(name)
  @bytes.extend(contents)
  @file_count += 1
}

// The fields that come both before a file and in the directory.
fn describe(name: Str, contents: [u8]) -> List<u8> {
  var fields = List<u8>()
  fields.put_le16(version_needed)
  fields.grow_by(6, 0)  // no flags, no compression, and midnight
  fields.put_le16(first_of_january_1980)
  fields.put_le32(crc.crc32(0, contents))
  fields.put_le32(narrow(contents.size))  // as stored
  fields.put_le32(narrow(contents.size))  // when unpacked
  fields.put_le16(u16(name.size))
  fields.put_le16(0)  // no extra fields
  fields
}

pub fn Archive.finish(take self) -> List<u8> {
  var bytes = take @bytes
  directory_start = narrow(bytes.size)
  bytes.extend(@directory)
  bytes.put_le32(0x0605_4b50)
  bytes.grow_by(4, 0)          // it's all on disk 0
  bytes.put_le16(@file_count)  // on this disk
  bytes.put_le16(@file_count)  // in all
  bytes.put_le32(narrow(@directory.size))
  bytes.put_le32(directory_start)
  bytes.put_le16(0)  // no comment
  bytes
}

fn narrow(size: Size) -> u32 { u32.of(size) else fail TooLarge {} }

test "a file, its directory entry and the ending are where the format puts them" {
  var archive = Archive.new()
  archive.add("a", "123456789")
  bytes = archive.finish()
  expect bytes.starts_with("PK\u{3}\u{4}") and bytes.le32(14) == 0xcbf4_3926
  expect bytes[30..40] == "a123456789".bytes
  expect bytes[40..].starts_with("PK\u{1}\u{2}") and bytes[40 + 46] == 'a'
  expect bytes.size == 87 + 22 and bytes.le32(87 + 12) == 47 and bytes.le32(87 + 16) == 40
}

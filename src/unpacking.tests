import codec
import ./archive { Archive }
import ./damage { Damage }

// Python wrote this to a pipe, so as with LibreOffice each file's sizes follow it. It has a
// comment.
const compressed_hex =
  "504b03041400080008000000210000000000000000000000000005000000412e786d6c4b4c4aa439"
    + "0400504b07082c2ff45d0700000064000000504b0304140008000800000021000000000000000000"
    + "0000000001000000650300504b0708000000000200000000000000504b0102140314000800080000"
    + "0021002c2ff45d0700000064000000050000000000000000000000800100000000412e786d6c504b"
    + "01021403140008000800000021000000000002000000000000000100000000000000000000008001"
    + "3a00000065504b05060000000002000200620000006b00000002006869"

fn compressed() -> List<u8> { codec.from_hex(compressed_hex) else panic("it's hex") }

fn contents() -> Map<Text, List<u8>> {
  Map.of_pairs([("a.xml", "ab".repeat(50).into_bytes()), ("e", List<u8>())])
}

test "compressed files are unpacked" { expect unpack(compressed()) == contents() }

test "what's been packed is unpacked" (first: List<u8>, second: List<u8>) {
  var archive = Archive.new()
  archive.add("a", first)
  archive.add("b/c", second)
  expect unpack(archive.finish()) == Map.of_pairs([("a", first), ("b/c", second)])
}

test "a changed byte is refused, or changes no file" {
  var archive = Archive.new()
  for name, bytes in contents() { archive.add(name, bytes) }
  whole = each(compressed(), archive.finish())
  for at in 0..whole.size {
    for bit in 0..8 {
      var bytes = copy whole
      bytes[at] ^= 1 << bit
      files = unpack(bytes) catch _ { continue }
      expect files == contents()
    }
  }
}

test "an archive that's cut short before its comment is refused" {
  for size in 0..compressed().size - 2 { expect unpack(compressed()[..size]) fails Damage { .. } }
}

test "two files can't have one name" {
  var archive = Archive.new()
  archive.add("a", "1")
  archive.add("A", "2")
  expect unpack(archive.finish()) fails Damage { message: "it has A twice" }
}

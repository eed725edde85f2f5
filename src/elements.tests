// Returns each child of the root as "name attribute text".
fn children(source: Str) -> List<Text> {
  var input = Elements.new(source), found = List<Text>()
  root = input.root()
  while input.next_in(root) is some(child) {
    found.push("{child.name} {child.attribute("k") else "-"} {input.text_in(child)}")
  }

  found
}

const sample = """
  \u{feff}<?xml version="1.0"?>
  <!-- <not> this --><x:r xmlns:x="u">
    <x:a j='"' x:k = "1>&amp;">caf&#233;<i>&#x3c;</i><![CDATA[&<]]></x:a >
    <b xmlns:k="u" /><c k='2'></c>
  </x:r>
  """

test "elements are read without their prefixes, comments and escapes" {
  expect children(sample) == ["a 1>& café<&<", "b - ", "c 2 "]
  expect children("<r/>").is_empty()
  expect children("<r><a>&lt;&gt;&quot;&apos;&amp;lt;</a></r>") == ["a - <>\"'&lt;"]
}

test "what's inside a child is skipped unless it's asked for" {
  var input = Elements.new("<r><a><b><b/></b></a><c/></r>")
  root = input.root()
  expect input.next_in(root)?.name == "a"
  expect input.next_in(root)?.name == "c"
  expect input.next_in(root) is none
}

// The missing cells of a sheet that was cut short would pass for emptied ones.
test "a file that's cut short is refused" {
  for size in 0..sample.size {
    expect children(sample.first_bytes(size)) fails Damage { .. }
  }
}

test "damaged tags and escapes are refused" {
  inside = each("<a></b>", "<a k=1/>", "<a k/>", "<>", "<a>&x;</a>", "<a>&#xd800;</a>", "<a>&</a>")
  expect children("<r>{inside}</r>") fails Damage { .. }
}

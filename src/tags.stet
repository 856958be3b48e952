// With this limit, a tag and its inline list take under a third of a page.
pub const max_tag_size = 1000

pub type Tag = Text where is_tag(it)

fn is_tag(text: Str) -> Bool {
  1 <= text.size <= max_tag_size and not text.chars.any(c => Int(c) is 0..=0x1f | 0x7f..=0x9f)
}

pub fn parse(bytes: [u8]) -> Tag? { Tag.of(copy try bytes.utf8()) }

pub fn in_order(wanted: [Tag]) -> List<Tag> {
  claim every tag: Tag { result.has(tag) == wanted.has(tag) }
  claim result.strictly_sorted((a, b) => a < b)

  Set.of(wanted).keys().sorted()
}

test "a tag is 1 to 1,000 bytes of UTF-8, with no control characters" {
  for good in ["a", "café au lait", "-", "x".repeat(1000)] { expect parse(good) == good }
  for bad in ["", "a\tb", "a\n", "\u{9b}", "x".repeat(1001)] { expect parse(bad) is none }
  expect parse([0xff]) is none
}

expect rows("cups\tfrozen again", 110) == ["cups frozen", "again"]
expect rows("a WWWWW", 30) == ["a", "WW", "WW", "W"]
expect rows("a\u{0}\r\u{202e}b", 100) == ["a\u{fffd}\u{fffd}\u{fffd}b"]

test "every row fits, and nothing that can be shown is lost" (words: Text, copies: u8) {
  text = words.repeat(Int(copies) % 20)
  found = rows(text, 100)
  expect found.all(row => row.char_list().sum(room_for) <= 100)
  expect visible(found.join("")) == visible(text)
}

fn visible(text: Str) -> List<Char> {
  text.char_list().filter(char => char is not ' ' | '\u{fffd}' and not char.is_unsafe_to_print())
}

test "a subject is the same however it was typed" {
  expect Subject(" Father’s \u{a0}SHOP\n").key() == Subject("father's shop").key()
  expect Subject("Toma\u{301}s").key() == Subject("TOMÁS").key()
  expect Subject("Anna").key() != Subject("Ann").key()
}

expect one_line("a\n b\x1b") == "a b\u{fffd}"
expect names([Subject("the war"), Subject("Josef")]) == "the war, Josef"

fn key_around(middle: Str) -> Text { Subject("Jo{middle}sef").key() }

// Returns the characters, out of all of Unicode, that `is_wrong` picks.
fn chars_where(is_wrong: fn(Char) -> Bool) -> List<Text> {
  var wrong = List<Text>()
  for code in 0..=0x10ffff {
    if Char.of(u32(code)) is some(c) and is_wrong(c) { wrong.push("U+{code.hex(4)}") }
  }

  wrong
}

test "no character that he can't see makes a different subject" {
  expect chars_where(
    c => (c.is_space() or c.is_unsafe_to_print() or unicode.is_default_ignorable(c))
      and key_around("{c}") != key_around("")
  ) == []
}

test "no capital makes a different subject" {
  expect chars_where(
    c => [unicode.upper_char(c), unicode.lower_char(c)].any(
      other => other != c and key_around("{other}") != key_around("{c}")
    )
  ) == []
}

test "no style of quotation mark or dash makes a different subject" {
  expect chars_where(
    c => unicode.category(c) is :initial_punctuation | :final_punctuation
      and key_around("{c}") != key_around("'")
  ) == []
  expect chars_where(
    c => unicode.category(c) is :dash_punctuation and key_around("{c}") != key_around("-")
  ) == []

  // Unicode has these in other categories.
  for c in "\"`´ʻʼ‚„′".chars { expect key_around("{c}") == key_around("'") }
}

test "every letter and digit that he can see counts" {
  expect chars_where(
    c => (unicode.is_letter(c) or unicode.is_digit(c))
      and not unicode.is_default_ignorable(c)
      and key_around("{c}") == key_around("")
  ) == []
  expect Subject("Tomás").key() != Subject("Tomas").key()
}

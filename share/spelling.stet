// Which ways of typing a client's name, or a model's number, count as the same.
import unicode

// Two names, or two numbers, match if they have the same key.
pub fn key(typed: Str) -> Text { unicode.name_key(plain(typed)) }

// The text with one space between its words, hyphens for its dashes, and no unseen breaks.
pub fn plain(typed: Str) -> Text {
  var seen = ""
  for char in typed.chars {
    if not is_unseen(char) {
      seen.push_char(if is_dash(char) { '-' } else { char })
    }
  }

  unicode.words(seen).join(" ")
}

// The soft hyphen, and the zero-width space with its two no-break forms.
fn is_unseen(char: Char) -> Bool { char is '\u{ad}' | '\u{200b}' | '\u{2060}' | '\u{feff}' }

// Unicode's category leaves out the swung dash and the minus signs.
fn is_dash(char: Char) -> Bool {
  unicode.category(char) is :dash_punctuation
    or char is '\u{2053}' | '\u{207b}' | '\u{208b}' | '\u{2212}'
}

test "capitals and the way that an accent was typed don't count, but the accent does" {
  expect key("HANSA  Ku\u{ad}\u{308}stenlinie") == key("Hansa Küstenlinie")
  expect key("Hansa Kustenlinie") != key("Hansa Küstenlinie")
}

test "the look-alikes that README.md lists still count as different" {
  (one, other) = each(
    ("M-10", "M-1O"),
    ("M-1", "\u{41c}-1"),
    ("M-1", "M-\u{ff11}"),
    ("M-1", "M-1\u{200e}"),
    ("M-1", "M\u{200d}-1"),
    ("M-1", "M_1"),
    ("IJssel", "\u{132}ssel"),
    ("d'Amico", "d’Amico"),
  )
  expect key(one) != key(other)
}

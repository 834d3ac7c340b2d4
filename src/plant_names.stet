// Decides which names are one plant, in the plants file and in the record.
import unicode

// Two names are one plant exactly when they have the same key. That's when they differ only in:
// - letter case;
// - width, where a half-width kana and its voicing mark are the voiced kana, so ﾍﾞ is ベ;
// - spellings that Unicode calls canonically equivalent, such as U+585A and U+FA10;
// - invisible characters, or the kind or number of spaces;
// - which control character they have, since the list's table prints one symbol for them all.
// Two plants that looked alike in the list would be read as one plant with the same cross twice.
pub fn plant_key(name: Str) -> Text {
  var visible = ""
  for c in unicode.format_table([[name]], []).chars {
    if not unicode.is_default_ignorable(c) { visible.add(in_usual_width(c)) }
  }

  // name_key sees to case and canonical equivalence, which joins a kana and its voicing mark.
  unicode.name_key(unicode.words(visible).join(" "))
}

// Returns the character that a visible c is the full-width or half-width form of, or else c. NFKC
// gives that for most of those forms, but takes the macron and the five runs of Hangul letters a
// step further. It would also change characters such as ² and ①, which have to stay as they are.
fn in_usual_width(c: Char) -> Text {
  match c {
    '\u{ffe3}' => "\u{af}"
    '\u{ffa1}'..='\u{ffbe}' => counterpart(c, '\u{ffa1}', '\u{3131}')
    '\u{ffc2}'..='\u{ffc7}' => counterpart(c, '\u{ffc2}', '\u{314f}')
    '\u{ffca}'..='\u{ffcf}' => counterpart(c, '\u{ffca}', '\u{3155}')
    '\u{ffd2}'..='\u{ffd7}' => counterpart(c, '\u{ffd2}', '\u{315b}')
    '\u{ffda}'..='\u{ffdc}' => counterpart(c, '\u{ffda}', '\u{3161}')
    '\u{3000}' | '\u{ff01}'..='\u{ffee}' => unicode.nfkc("{c}")
    else => "{c}"
  }
}

// Returns the character that's as far after `other_first` as c is after `first`.
fn counterpart(c: Char, first: Char, other_first: Char) -> Text {
  found = Char.of(u32(Int(other_first) + Int(c) - Int(first))) else panic("both runs are letters")
  "{found}"
}

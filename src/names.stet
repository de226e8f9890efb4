// Says when two spellings of a kind, a size or an interval's name are the same name.
import unicode

// Returns what a name is compared by. Names are typed once for each bag, so case and spacing don't
// count. Nor does what capitals change: the dot of a Turkish i, and the accents of Greek letters.
pub fn key(name: Str) -> Text {
  var visible = ""
  for character in name.chars {
    if not is_invisible(character) { visible.push_char(character) }
  }

  // NFD puts each accent after its letter, as a mark of its own.
  var plain = "", letter: Char = ' '
  for character in unicode.nfd(unicode.name_key(visible)).chars {
    if unicode.category(character) != :nonspacing_mark {
      letter = usual_form(character)
      plain.push_char(letter)
    } else if not is_ignored_on(letter, mark: character) {
      plain.push_char(character)
    }
  }

  unicode.words(plain).join(" ")
}

// The soft hyphen, the zero-width space, and its two no-break forms.
fn is_invisible(character: Char) -> Bool {
  character is '\u{ad}' | '\u{200b}' | '\u{2060}' | '\u{feff}'
}

table usual_form(character: Char) -> Char {
  'ı'  => 'i'
  '’'  => '\''
  else => character
}

const dot_above: Char = '\u{307}'

fn is_ignored_on(letter: Char, mark: Char) -> Bool {
  unicode.script(letter) == :greek or (letter == 'i' and mark == dot_above)
}

// When two names are the same. Text that's typed beside Arabic, or pasted from a document, often
// differs in ways that nobody can see, and those mustn't make another place, language or person.
import unicode
import ./truth { plainly_typed, spelling }

// This stretches an Arabic word, and isn't part of its spelling.
const tatweel = '\u{640}'

// The name with its characters in their ordinary forms, nothing invisible, and one space between
// words.
pub fn plain(name: Str) -> Text {
  claim result == plainly_typed(name)

  chars = unicode.nfkd(name).char_list()
  visible = chars.filter(char => not unicode.is_default_ignorable(char) and char != tatweel)
  unicode.words(unicode.nfc(Text.from_chars(visible.map(ordinary_form)))).join(" ")
}

// Unicode's normal forms leave these as they are. The last is the hyphen of typeset text.
table ordinary_form(char: Char) -> Char {
  '’' or '\u{2bc}' => '\''
  '\u{2010}'       => '-'
  else             => char
}

// Places and languages ignore case too.
pub fn key(name: Str) -> Text {
  claim result == spelling(name)

  unicode.name_key(plain(name))
}

// The text as it was written, but for the marks that set its direction.
pub fn without_direction_marks(text: Str) -> Text {
  Text.from_chars(text.char_list().filter(char => not is_direction_mark(char)))
}

fn is_direction_mark(char: Char) -> Bool {
  char is '\u{200e}' | '\u{200f}' | '\u{61c}' | '\u{202a}'..='\u{202e}' | '\u{2066}'..='\u{2069}'
}

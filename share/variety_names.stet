// Which names are one variety. Every verdict depends on this, and README.md gives the rule.
import unicode

pub type VarietyName = Text
  where not it.is_blank() and it.char_count() <= 40, "Enter a variety of up to 40 characters."

// Names that read the same are one variety. Text that's pasted often has spaces and marks that
// nobody can see, and a plot that one of those set apart would be missing from its variety's
// verdicts.
pub fn variety_key(name: Str) -> Text {
  var visible = ""
  for char in name.chars {
    if not unicode.is_default_ignorable(char) { visible.push_char(char) }
  }

  with_plain_characters(unicode.name_key(unicode.words(visible).join(" ")))
}

const dot_above = '\u{307}'

// Which i, apostrophe or dash a name has depends on the keyboard. In lower case, İ is an i with a
// dot after it, so this takes the accents apart, and puts them back without that dot.
fn with_plain_characters(lower_case: Str) -> Text {
  var plain = "", is_on_i = false
  for char in unicode.nfd(lower_case).chars {
    if is_on_i and char == dot_above { continue }
    plain.push_char(plain_character(char))
    is_on_i = plain_character(char) == 'i' or (is_on_i and goes_before_dot(char))
  }

  unicode.nfc(plain)
}

table plain_character(char: Char) -> Char {
  'ı'                                   => 'i'
  '’' or '‘' or 'ʼ'                     => '\''
  '\u{2010}'..='\u{2015}' or '\u{2212}' => '-'
  else                                  => char
}

// Unicode puts an accent that's below a letter before any that's above it.
fn goes_before_dot(char: Char) -> Bool { unicode.nfd("{dot_above}{char}").starts_with("{char}") }

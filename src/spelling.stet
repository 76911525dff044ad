// The rules for what people type: the names of materials, and the reasons for setting rows aside.
import unicode

const placeholders: List<Text> = [
  "yes", "no", "true", "false", "y", "n", "na", "nan", "none", "null",
]

// Invisible characters, such as zero-width spaces, come along with pasted text.
pub fn looks_blank(text: Str) -> Bool {
  text.chars.all(char => char.is_space() or unicode.is_default_ignorable(char))
}

// Names with the same key are one material, as "Pool A" and "pool  a " are. "PoolA" is another.
pub fn key_of(name: Str) -> Text {
  var visible = ""
  for char in name.chars {
    if not unicode.is_default_ignorable(char) { visible.push_char(char) }
  }

  unicode.name_key(unicode.words(visible).join(" "))
}

// A name needs a letter or a digit, since ditto marks would gather the repeats of different
// materials into a new one.
pub fn can_be_name(text: Str) -> Bool { text.chars.any(char => is_letter_or_digit(char)) }

spec fn spells_placeholder(spelled: Str) -> Bool {
  not has_letter(spelled)
    or spelled == "yes"
    or spelled == "no"
    or spelled == "true"
    or spelled == "false"
    or spelled == "y"
    or spelled == "n"
    or spelled == "na"
    or spelled == "nan"
    or spelled == "none"
    or spelled == "null"
}

// Whoever gives "no", "#N/A" or "-" as a reason means to keep the row, and "yes" doesn't say why.
pub fn is_placeholder(reason: Str) -> Bool {
  claim result == spells_placeholder(letters_and_digits(reason))

  spelled = letters_and_digits(reason)
  not has_letter(spelled) or placeholders.has(spelled)
}

// Some scripts' digits aren't decimal, so every numeral counts. The Hangul fillers don't, since
// they're letters that can't be seen.
fn is_letter_or_digit(char: Char) -> Bool {
  if unicode.is_default_ignorable(char) { return false }
  unicode.is_letter(char)
    or unicode.category(char) is :decimal_number | :letter_number | :other_number
}

fn has_letter(text: Str) -> Bool { text.chars.any(char => unicode.is_letter(char)) }

// Returns them in lower case, so "#N/A" and "n.a." both give "na".
fn letters_and_digits(text: Str) -> Text {
  var kept = ""
  for char in key_of(text).chars {
    if is_letter_or_digit(char) { kept.push_char(char) }
  }

  kept
}

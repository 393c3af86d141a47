// Comparing people's names. share/names.stet compares organizations'.
import unicode

// Two names count as the same if they have one key. It leaves out case, spacing and what can't be
// seen.
pub fn name_key(name: Str) -> Text {
  var visible = ""
  for character in name.chars {
    if not (character.is_space() or unicode.is_default_ignorable(character)) {
      visible.push_char(character)
    }
  }

  unicode.name_key(visible)
}

expect name_key(" ZOË\u{a0} li\u{200b}") == name_key("Zoe\u{308}Li")
expect name_key("Zoë") != name_key("Zoe")

// Comparing organizations' names. If one organization were listed twice, a tie to one entry would
// miss an application from the other, so these look past the ways in which people spell a name.
import text_search
import unicode

const filler_words: List<Text> = ["the", "and", "of", "inc", "incorporated", "llc", "ltd"]

// Returns the words that tell a name from others, without case, accents or punctuation.
fn words_of(name: Str) -> List<Text> {
  var plain = ""
  for character in text_search.fold(name).chars {
    if character is '\'' | '’' | '.' { continue }
    is_kept = unicode.is_word_char(character)
    plain.push_char(if is_kept { character } else { ' ' })
  }

  var words = List<Text>()
  for word in plain.split(' ') {
    if not word.is_empty() and not filler_words.has(word) { words.push(word) }
  }

  words
}

pub fn are_same(first: Str, second: Str) -> Bool {
  words_of(first).join("") == words_of(second).join("")
}

expect are_same("The Boys & Girls Club, Inc.", "boys and girls club")
expect are_same("St. Mary’s Café", "st marys cafe")
expect are_same("Foodbank", "Food Bank")
expect are_same("TheArc", "The Arc")
expect are_same("Arts Co.Inc.", "Arts Co., Inc.")
expect not are_same("AND", "🎭")
expect not are_same("Eastside Clinic", "Westside Clinic")

// Counts the typed words that are in a name. A search offers every name that has any of them, so
// that someone who types "Riverside Food Pantry" is still shown "Riverside Food Bank".
pub fn shared_words(name: Str, typed: Str) -> Int {
  whole = words_of(name).join("")
  words_of(typed).count(word => whole.contains(word))
}

expect shared_words("Riverside Food Bank", "the riverside food pantry") == 2
expect shared_words("The Arts Council", "the library") == 0

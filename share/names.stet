// Comparing organizations' names. If one organization were listed twice, a tie to one entry would
// miss an application from the other, so these look past the ways in which people spell a name.
import text_search
import unicode

const filler_words: List<Text> = ["the", "and", "of", "inc", "incorporated", "llc", "ltd"]

// Returns a name's words, without case, accents or punctuation.
fn words_of(name: Str) -> List<Text> {
  var plain = ""
  for character in text_search.fold(name).chars {
    if character is '\'' | '’' | '.' { continue }
    is_kept = unicode.is_word_char(character)
    plain.push_char(if is_kept { character } else { ' ' })
  }

  var words = List<Text>()
  for word in plain.split(' ') {
    if not word.is_empty() { words.push(word) }
  }

  words
}

fn without_filler(words: [Text]) -> List<Text> { words.filter(word => not filler_words.has(word)) }

// A filler word can't be told once it's run into its neighbor, so the whole names are compared too.
pub fn are_same(first: Str, second: Str) -> Bool {
  (first_words, second_words) = (words_of(first), words_of(second))
  gist = without_filler(first_words).join("")
  first_words.join("") == second_words.join("")
    or (not gist.is_empty() and gist == without_filler(second_words).join(""))
}

expect are_same("The Boys & Girls Club, Inc.", "boys and girls club")
expect are_same("St. Mary’s Café", "st marys cafe")
expect are_same("Foodbank", "Food Bank")
expect are_same("TheArc", "The Arc")
expect are_same("Arts Co.Inc.", "Arts Co., Inc.")
expect not are_same("AND", "🎭")
expect not are_same("Eastside Clinic", "Westside Clinic")

// Returns the place of the listed name that someone has typed. If their text fits several, it only
// means one that's spelled just like it.
pub fn find_meant(listed: [Text], typed: Str) -> Size? {
  // It's never a name that the text doesn't fit, or a guess between two that it does.
  claim if result is some(at) { at < listed.size and are_same(listed[at], typed) }
  claim every other in 0..listed.size {
    if result is some(at) and other != at and are_same(listed[other], typed) {
      listed[at].trim() == typed.trim()
    }
  }

  // It's always found if there's nothing to mistake it for.
  claim every at in 0..listed.size {
    if not typed.is_blank()
        and every other in 0..listed.size { are_same(listed[other], typed) == (other == at) } {
      result == at
    }
  }

  if typed.is_blank() { return none }
  first = try listed.find_where(name => are_same(name, typed))
  if not listed[first + 1..].any(name => are_same(name, typed)) { return first }
  listed.find_where(name => name.trim() == typed.trim() and are_same(name, typed))
}

expect find_meant(["Eastside Food Bank", "Food Bank"], "the food-bank, inc.") == 1
expect find_meant(["Food Bank"], "Food") is none
expect find_meant(["🎭"], " ") is none
expect find_meant(["Arc", "TheArc"], "The Arc") is none

// The first release let in some spellings that now count as one.
expect find_meant(["TheArc", "The Arc"], "The Arc") == 1
expect find_meant(["TheArc", "The Arc"], "the arc") is none

// Counts the typed words that are in a name. A search offers every name that has any of them, so
// that someone who types "Riverside Food Pantry" is still shown "Riverside Food Bank".
pub fn shared_words(name: Str, typed: Str) -> Int {
  if are_same(name, typed) { return max(1, words_of(typed).size) }
  gist = without_filler(words_of(name)).join("")
  without_filler(words_of(typed)).count(word => gist.contains(word))
}

expect shared_words("Riverside Food Bank", "the riverside food pantry") == 2
expect shared_words("The Arts Council", "the library") == 0

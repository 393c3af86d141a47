type Word = the | of | inc | arc | park
type Gap = nothing | space | dot | comma | dash

// Each word, with what follows it in two spellings. A name can't be blank.
type Parts = List<(Word, Gap, Gap)> where it.size >= 1

table text_of(gap: Gap) -> Str {
  :nothing => ""
  :space   => " "
  :dot     => "."
  :comma   => ", "
  :dash    => "-"
}

// If a search didn't offer it, there would be no way to choose it, since it can't be added either.
test "however a name is spaced, it's the same name, and a search offers it" (parts: Parts) {
  listed = parts.map(((word, gap, _)) => "{word.name}{text_of(gap)}").join("")
  typed = parts.map(((word, _, gap)) => "{word.name.upper_ascii()}{text_of(gap)}").join("")
  expect are_same(listed, typed) and shared_words(listed, typed) > 0
  expect not are_same(listed, "{typed} zoo")
}

// Showing what people have typed. Enough accents on one letter can reach across the page, so each
// name, title or note goes in a <bdi>, which style.css keeps to its own space.
import locale

// Joins names as a sentence would, as in "Ann, Bo, and Cy".
pub view NameList(names: [Text]) {
  // These are the words that go before each name.
  live joints = locale.list(names.map(_ => "*")).split('*').list().map(it => Text(it))

  if names.is_empty() { "Nobody" }
  for i, name in names key i { {@joints[i]}<bdi>{name}</bdi> }
}

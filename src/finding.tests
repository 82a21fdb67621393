import ./standard
import ./tracing { DrawnPhrase, Ending, list_with_apostrophes }

const surroundings = [("", ""), ("“", ".”"), ("'", "'"), (" ", " \n"), ("‘", "\u{200b}’")]

// With letters cut off, the form has only near misses.
test "a search with an ending shows all that the form alone does" (
  phrase: DrawnPhrase,
  is_cut_short: Bool,
  ending: Ending,
  around: u8,
) {
  (list, rulebook) = (list_with_apostrophes(), standard.rulebook())
  form = phrase.text().first_chars(phrase.text().char_count() - if is_cut_short { 1 } else { 0 })
  (opening, closing) = surroundings[Int(around) % surroundings.size]
  alone = search(opening + form + closing, list, rulebook)
  joined = search(opening + form + ending.text() + closing, list, rulebook)

  expect is_cut_short or not (alone.sources.is_empty() and alone.near_misses.is_empty())
  for source in alone.sources { expect joined.sources.has(source) }
  for miss in alone.near_misses {
    expect joined.near_misses.has(miss) or joined.sources.any(it => it.listed == miss.listed)
  }
}

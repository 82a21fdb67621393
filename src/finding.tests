import ./standard
import ./tracing { DrawnPhrase, Ending, list_of, list_with_apostrophes }

// The names that match, and then the near misses.
fn shown(typed: Str, names: List<Text>) -> Text {
  found = search(typed, list_of(names), standard.rulebook())
  sources = found.sources.map(it => it.listed.id).join(", ")
  "{sources} | {found.near_misses.map(it => it.listed.id).join(", ")}"
}

test "a search shows every name that fits, with its ending or without" {
  expect shown("i Gae'r", ["Cae", "Caer", "Caergybi"]) == "Cae, Caer | "
  expect shown("Bentre'r Felin", ["Pentre", "Pentre'r Felin"]) == "Pentre'r Felin | "
}

test "an ending loses no near miss, of the form alone or of the whole text" {
  expect shown("Tre'r", ["Tre'r-ddôl"]) == " | Tre'r-ddôl"
  expect shown("Bala'n", ["Balan", "Bala Uchaf"]) == "Balan | Bala Uchaf"

  // These all sort first, and are one slip from Morfa'n but two from Morfa.
  crowd = List.filled_by(max_near_misses, n => "Mor{n}an")
  expect shown("Morfa'n", crowd + ["Morfa Nefyn"]).starts_with(" | Morfa Nefyn, Mor0an")
}

const surroundings = [("", ""), ("“", ".”"), ("'", "'"), (" ", " \n"), ("‘", "\u{200b}’")]

// With letters cut off, the form has only near misses.
test "a search with an ending shows all that the form alone does" (
  phrase: DrawnPhrase,
  is_cut_short: Bool,
  ending: Ending,
  around: u8,
) {
  (list, rulebook) = (list_with_apostrophes(), standard.rulebook())
  form = phrase.text().first_chars(phrase.text().char_count() - if is_cut_short { 1 } else { 0 })
  (opening, closing) = surroundings[Int(around) % surroundings.size]
  alone = search(opening + form + closing, list, rulebook)
  joined = search(opening + form + ending.text() + closing, list, rulebook)

  expect is_cut_short or not (alone.sources.is_empty() and alone.near_misses.is_empty())
  for source in alone.sources { expect joined.sources.has(source) }
  for miss in alone.near_misses {
    expect joined.near_misses.has(miss) or joined.sources.any(it => it.listed == miss.listed)
  }
}

import unicode
import ../share/entries { Spelling }
import ../share/forms { regular_form }
import ../share/letters { Change, LetterTable }
import ../share/triggers { Trigger }
import ./helpers/drawn_endings { DrawnPhrase, Ending, list_with_apostrophes }
import ./helpers/drawn_paper { agreed_forms, DrawnName, DrawnPaper, DrawnUse }
import ./helpers/samples { as_list, list_of, other_named_places }
import ./standard

// The names that match, and then the near misses.
fn shown(typed: Str, names: List<Text>) -> Text {
  found = search(typed, list_of(names), standard.rulebook())
  sources = found.sources.map(it => it.listed.id).join(", ")
  "{sources} | {found.near_misses.map(it => it.listed.id).join(", ")}"
}

// The checker's tests use these two. They're here since `search` is private to this module.

// The places for which Find calls the phrase right.
pub fn right_for(typed: Str, paper: DrawnPaper) -> List<Text> {
  sources = search(typed, paper.list(), paper.rulebook()).sources
  sources.filter(it => it.verdict is :right(_)).map(it => it.listed.id)
}

// The places for which Find says that the paper writes something else.
pub fn wrong_for(typed: Str, paper: DrawnPaper) -> List<Listed> {
  sources = search(typed, paper.list(), paper.rulebook()).sources
  sources.filter(it => it.verdict is :wrong(_)).map(it => it.listed)
}

test "a search shows every name that fits, with its ending or without" {
  expect shown("i Gae'r", ["Cae", "Caer", "Caergybi"]) == "Cae, Caer | "
  expect shown("Bentre'r Felin", ["Pentre", "Pentre'r Felin"]) == "Pentre'r Felin | "
}

test "an ending loses no near miss, of the form alone or of the whole text" {
  expect shown("Tre'r", ["Tre'r-ddôl"]) == " | Tre'r-ddôl"
  expect shown("Bala'n", ["Balan", "Bala Uchaf"]) == "Balan | Bala Uchaf"

  // These all sort first, and are one slip from Morfa'n but two from Morfa.
  crowd = List.filled_by(max_near_misses, n => "Mor{n}an")
  expect shown("Morfa'n", crowd + ["Morfa Nefyn"]).starts_with(" | Morfa Nefyn, Mor0an")
}

test "a phrase is right even if its word begins with an apostrophe, or it spells the name whole" {
  dropping = LetterTable { id: "t", name: "T", changes: [Change { from: "a", to: "" }] }
  words = ["a", "'da"].map(word => Trigger { word, table_id: "t" })
  rulebook = Rulebook { tables: [dropping], triggers: words }
  sources = search(each("a Berth", "“'da Berth”"), list_of(["Aberth"]), rulebook).sources
  expect sources.size == 1 and sources[0].verdict is :right(_)
}

const surroundings = [("", ""), ("“", ".”"), ("'", "'"), (" ", " \n"), ("‘", "\u{200b}’")]

// With letters cut off, the form has only near misses.
test "a search with an ending shows all that the form alone does" (
  phrase: DrawnPhrase,
  is_cut_short: Bool,
  ending: Ending,
  around: u8,
) {
  (list, rulebook) = (list_with_apostrophes(), standard.rulebook())
  form = phrase.text().first_chars(phrase.text().char_count() - if is_cut_short { 1 } else { 0 })
  (opening, closing) = surroundings[Int(around) % surroundings.size]
  alone = search(opening + form + closing, list, rulebook)
  joined = search(opening + form + ending.text() + closing, list, rulebook)

  expect is_cut_short or not (alone.sources.is_empty() and alone.near_misses.is_empty())
  for source in alone.sources { expect joined.sources.has(source) }
  for miss in alone.near_misses {
    expect joined.near_misses.has(miss) or joined.sources.any(it => it.listed == miss.listed)
  }
}

test "each phrase that the Write screen gives finds its name, and is said to be right" (
  paper: DrawnPaper,
  around: u8,
) {
  (list, rulebook) = (paper.list(), paper.rulebook())
  (opening, closing) = surroundings[Int(around) % surroundings.size]
  for listed in list {
    for word in rulebook.words_for(listed.entry) {
      phrase = advise(listed.entry, rulebook, word).phrase.text()
      for typed in [copy phrase, unicode.upper(phrase), phrase.replace(" ", "\u{a0} ")] {
        sources = search(opening + typed + closing, list, rulebook).sources
        expect sources.any(it => it.listed == listed and it.verdict is :right(_))
      }
    }
  }
}

// The model's own way to ignore capitals, accents and punctuation, for the letters that are drawn.
fn letters_of(text: Str) -> List<u8> {
  plain = unicode.lower(text).replace("ŵ", "w").replace("ŷ", "y").replace("â", "a")
  plain.bytes.filter(c => c is 'a'..='z' | '0'..='9')
}

fn is_one_of(forms: [Text], text: Str) -> Bool {
  forms.any(form => {
    bare = form.strip_prefix("Y ") else form.strip_prefix("Yr ") else form
    letters_of(text) == letters_of(form) or letters_of(text) == letters_of(bare)
  })
}

fn is_known_before(entry: Entry, rulebook: Rulebook, front: Str) -> Bool {
  word = front.strip_suffix(" y") else front.strip_suffix(" yr") else front
  entry.word_exceptions.any(it => it.word == word or it.lead == word)
    or rulebook.triggers.any(it => {
      it.word == word
        or it.with_article == word
        or it.variants.any(variant => variant.written == word)
    })
}

// The text is one of these forms, by itself or after a word that's known for the place.
fn is_typed(forms: [Text], entry: Entry, rulebook: Rulebook, typed: Str) -> Bool {
  words = unicode.lower(typed).words().list()
  any cut in 0..words.size {
    is_one_of(forms, words[cut..].join(" "))
      and (cut == 0 or is_known_before(entry, rulebook, words[..cut].join(" ")))
  }
}

test "a search shows just the names that a plain model does" (paper: DrawnPaper, use: DrawnUse) {
  (list, rulebook, typed) = (paper.list(), paper.rulebook(), use.text(paper))
  expected =
    list.filter(it => is_typed(agreed_forms(it.entry, rulebook), it.entry, rulebook, typed))
  expect search(typed, list, rulebook).sources.map(it => it.listed).sorted_by(it => it.id)
    == expected
}

// The model's own way to tell whether two names are the same.
fn are_same(one: Str, other: Str) -> Bool {
  is_one_of([one], other) or is_one_of([one], other.trim_prefix("Y ").trim_prefix("Yr "))
}

// Each place is given the next one's name in English or to avoid, and one more to avoid.
test "other names add just the places that a plain model does, and none twice" (
  paper: DrawnPaper,
  use: DrawnUse,
  extra: DrawnName,
  is_english: Bool,
) {
  (plain, rulebook, typed) = (paper.list(), paper.rulebook(), use.text(paper))
  var list = copy plain, expected = List<Text>()
  for i in 0..list.size {
    edit entry = list[i].entry
    next = plain[(i + 1) % plain.size].entry.spelling
    entry.avoided = [Spelling(extra.text())]
    if is_english { entry.english = next } else { entry.avoided.push(next) }
    var forms = entry.avoided.flat_map(name => {
      [Text(name)] + rulebook.tables.map(letters => regular_form(name, letters).text)
    })

    if not are_same(next, entry.spelling) and not are_same(next, extra.text()) { forms.push(next) }
    if is_typed(forms, entry, rulebook, typed)
        and not is_typed(agreed_forms(entry, rulebook), entry, rulebook, typed) {
      expected.push(plain[i].id)
    }
  }

  (found, before) = (search(typed, list, rulebook), search(typed, plain, rulebook))
  expect found.renamed.map(it => it.listed.id).sorted() == expected
  expect found.sources.map(it => (it.listed.id, it.verdict))
    == before.sources.map(it => (it.listed.id, it.verdict))
  expect found.near_misses.map(it => it.listed.id)
    == before.near_misses.map(it => it.listed.id).filter(id => not expected.has(id))
}

fn by_other_name(typed: Str, more: List<Entry> = []) -> List<Text> {
  search(typed, as_list(other_named_places + more), standard.rulebook()).renamed.map(it => {
    "{it.listed.entry.spelling}: {it.other_name.text}, {it.phrase?.text() else "-"}"
  })
}

test "an other name is found with an ending or a word, but an English name only as entered" {
  expect by_other_name("“I GARNARVON’R”") == ["Caernarfon: Carnarvon, i Gaernarfon"]
  expect by_other_name("trwy Fethesta") == ["Bethesda: Bethesta, trwy Besda"]
  expect by_other_name("newport") == ["Casnewydd: Newport, -", "Trefdraeth: Newport, -"]
  expect by_other_name(each("", "i Fold", "Bala", "Clwb Holyhead")).is_empty()
}

test "every place that has the other name is shown, however many there are" {
  more = List.filled_by(30, i => Entry { spelling: "Tref {i}", english: "Newtown" })
  expect by_other_name("Newtown", more).size == 30
}

fn verdicts(typed: Str) -> List<Text> {
  list = as_list(other_named_places + [Entry { spelling: "'Rallt" }])
  search(typed, list, standard.rulebook()).sources.map(it => match it.verdict {
    :no_word => "{it.listed.entry.spelling}"
    :right(phrase) => "{phrase.text()} ✓"
    :wrong(phrase) => "→ {phrase.text()}"
  })
}

test "a word is read past opening marks, as it is in an article" {
  expect verdicts(each("i “Gaernarfon”", "i(Gaernarfon)", "“I [‘Gaernarfon’r"))
    == ["i Gaernarfon ✓"]
  expect verdicts(each(`yn "y Bala"`, "yn y (Bala)", "yn (y “Bala”)")) == ["yn y Bala ✓"]
  expect verdicts("yn “'Rallt”") == ["yn 'Rallt ✓"]
  expect verdicts(each("i “Caernarfon”", "i (y Gaernarfon)")) == ["→ i Gaernarfon"]
  expect by_other_name("yn “y Mold”") == ["Yr Wyddgrug: Mold, yn yr Wyddgrug"]
}

test "no other punctuation is read past, and nor is an apostrophe inside a word" {
  gap = each(" «", " ( ", " “…", ", (", " “\u{200b} ")
  expect not verdicts("i{gap}Gaernarfon").has("i Gaernarfon ✓")
  expect verdicts(each("i'r Allt", "i’Gaernarfon")).is_empty()
}

test "a name's own apostrophe isn't read past, where an exception drops it" {
  var list = list_of(["'Rallt"])
  list[0].entry.word_exceptions.push(entries.WordException { word: "i", lead: "i", form: "Rallt" })
  (typed, is_right) = each(("i 'Rallt", false), ("i ('Rallt)", false), ("i (Rallt)", true))
  expect (search(typed, list, standard.rulebook()).sources[0].verdict is :right(_)) == is_right
}

// Reads the word in front of a name, for Find and for the checker. A lead is that word as a text
// has it, with any Y or Yr after it, in the form that words are compared in: "ym", or "yn y".
import unicode
import ../share/entries { Entry }
import ../share/forms { advise, forms_of, is_form_of, Rulebook }
import ../share/spelling {
  leading_punctuation, search_key, search_texts, split_y_or_yr, tidy, trailing_punctuation,
}
import ../share/triggers { Phrase, word_key }
import ./keys { is_plain_key_of, plain_keys }
import ./opening_marks { without_opening_marks }
import ./other_names { OtherForm }

// One way to read the phrase in `text`: as a form with this key, after `lead`, which is "" for no
// word. If the lead was read past opening marks, `text` is without them, and `left_out` has any
// punctuation that stood directly before the form's first letter.
pub data Reading { text: Text, lead: Text, key: Text, left_out: Text? = none }

pub fn Reading.is_quoted(self) -> Bool { @left_out is not none }

// A lead has to be one of the paper's words, or Blaenau Ffestiniog would be read as Ffestiniog.
pub fn Reading.fits(self, form_keys: [Text], entry: Entry, rulebook: Rulebook) -> Bool {
  form_keys.has(@key) and (@lead.is_empty() or not words_behind(@lead, entry, rulebook).is_empty())
}

// The reading is one of the name's forms, by itself or after a word that's known for it.
pub spec fn Reading.is_of(self, entry: Entry, rulebook: Rulebook) -> Bool {
  (any form: Text {
    is_form_of(entry, rulebook, form) and is_plain_key_of(form, @key)
  }) and (@lead.is_empty() or is_known_lead(@lead, entry, rulebook))
}

// ## Which words are known

// It's a spelling of one of the paper's words, or it's in one of this name's exceptions.
pub spec fn is_known_lead(lead: Str, entry: Entry, rulebook: Rulebook) -> Bool {
  rulebook.triggers.any(it => it.is_written(lead))
    or entry.word_exceptions.any(it => it.is_written(lead))
}

// The words that `lead` may be a spelling of, in front of this name.
pub fn words_behind(lead: Str, entry: Entry, rulebook: Rulebook) -> List<Text> {
  claim result.is_empty() == not is_known_lead(lead, entry, rulebook)

  own = entry.word_exceptions.filter(it => it.leads().has(lead))
  usual = rulebook.triggers.filter(it => it.leads().has(lead))
  own.map(it => Text(it.word)) + usual.map(it => Text(it.word))
}

// What the paper writes for this name where a text has `lead` in front of it.
pub fn phrases_after(lead: Str, entry: Entry, rulebook: Rulebook) -> List<Phrase> {
  if lead.is_empty() { return [] }
  words_behind(lead, entry, rulebook).map(word => advise(entry, rulebook, word).phrase)
}

// ## Reading a search
// The name may begin anywhere in the text, so each cut is tried.

// What was typed may begin with the word before the name, and may have an ending.
pub fn readings_of_search(typed: Str) -> List<Reading> {
  search_texts(typed).flat_map(text => readings_of(text))
}

// The first reading has no lead. The next cut the text at each space in turn, and the last leave
// out opening marks.
pub fn readings_of(typed: Str) -> List<Reading> {
  claim result.has(Reading { text: typed, lead: "", key: search_key(typed) })
  claim every at in 1..typed.size {
    every reading in cut_at(typed, at) { result.has(reading) }
  }

  claim every reading in result {
    reading == Reading { text: typed, lead: "", key: search_key(typed) }
      or any at in 1..typed.size {
        cut_at(typed, at).has(reading) or cut_past_marks(typed, at).has(reading)
      }
  }

  [Reading { text: typed, lead: "", key: search_key(typed) }]
    + readings_at_spaces(typed)
    + readings_past_marks(typed)
}

fn readings_at_spaces(typed: Str) -> List<Reading> {
  claim every at in 1..typed.size {
    every reading in cut_at(typed, at) { result.has(reading) }
  }

  claim every reading in result {
    any at in 1..typed.size { cut_at(typed, at).has(reading) }
  }

  var readings = List<Reading>()
  for at in 1..typed.size {
    for reading in cut_at(typed, at) {
      if not readings.has(reading) { readings.push(reading) }
    }
  }

  readings
}

fn readings_past_marks(typed: Str) -> List<Reading> {
  claim every reading in result {
    any at in 1..typed.size { cut_past_marks(typed, at).has(reading) }
  }

  var readings = List<Reading>()
  for at in 1..typed.size { readings.append(cut_past_marks(typed, at)) }
  readings
}

// There are none unless a space begins at this byte.
pub fn cut_at(typed: Str, at: Int) -> List<Reading> {
  claim every reading in result {
    typed.slice(0, at) is some(front)
      and leads_in(front).has(reading.lead)
      and typed.slice(at, typed.size) is some(rest)
      and after_space(rest) is some(form)
      and reading.key == search_key(form)
  }

  (some(front), some(rest)) = (typed.slice(0, at), typed.slice(at, typed.size)) else return []
  key = search_key(after_space(rest) else return [])
  leads_in(front).map(lead => Reading { text: typed, lead, key })
}

pub fn after_space(text: Str) -> Str? {
  var rest = text
  if (try rest.next_char()).is_space() { rest } else { none }
}

// There are none unless a name could begin at this byte, with opening marks before it or its Y.
fn cut_past_marks(typed: Str, at: Int) -> List<Reading> {
  claim every reading in result {
    typed.slice(0, at) is some(front)
      and without_opening_marks(front) is some(bare)
      and leads_in(bare).has(reading.lead)
      and typed.slice(at, typed.size) is some(rest)
      and reading.key == search_key(rest)
  }

  (some(front), some(rest)) = (typed.slice(0, at), typed.slice(at, typed.size)) else return []
  if not could_begin_name(front, rest) { return [] }
  marks = if leading_punctuation(rest).is_empty() { trailing_punctuation(front) } else { "" }
  read_past_marks(front, rest, search_key(rest), left_out: tidy(marks))
}

// An apostrophe between letters is part of a word, so i'r Allt is never i 'Rallt.
fn could_begin_name(front: Str, rest: Str) -> Bool {
  first = rest.first_chars(1).chars
  (words, gap) = unicode.split_suffix_where(front, c => not unicode.is_word_char(c))
  cuts_a_word = gap.is_empty() or (gap is "'" | "’" and first.all(unicode.is_word_char))
  is_blank = first.all(c => c.is_space() or unicode.is_default_ignorable(c))
  not (words.is_empty() or cuts_a_word or is_blank)
}

// A search is cut before the place is known, so a cut may have taken the apostrophe of 'Rallt for a
// quotation mark.
pub fn Reading.drops_own_punctuation(self, forms: [Text]) -> Bool {
  @left_out is some(marks) and not own_punctuation(marks, @key, forms).is_empty()
}

// ## Reading an article
// The name has been found already, and so has its place.

// The ways to read the article from `start` as a word in front of the name, with the best last.
// `alone` is the name as it's read with no word, and `other` the other name that it is, if any.
pub fn readings_in_article(
  article: Str,
  start: Int,
  name_start: Int,
  alone: Reading,
  entry: Entry,
  other: OtherForm?,
  rulebook: Rulebook,
) -> List<Reading> {
  (some(before), some(front)) =
    (article.slice(0, start), article.slice(start, name_start)) else return []
  marks = trailing_punctuation(front)
  (left_out, own) = split_own_punctuation(marks, alone.key, entry, other, rulebook)
  words = "{front.trim_suffix(marks)}{left_out}"
  as_written = leads_after(before, words)
    .map(lead => Reading { text: "{front}{alone.text}", lead, key: alone.key })
  read_past_marks(words, "{own}{alone.text}", alone.key, left_out, before: before) + as_written
}

// Tidies the marks in front of a name, and cuts off those that belong to the form with this key.
fn split_own_punctuation(
  marks: Str,
  key: Str,
  entry: Entry,
  other: OtherForm?,
  rulebook: Rulebook,
) -> (Text, Text) {
  if marks.is_empty() { return ("", "") }
  forms: List<Text> = match other {
    some(form) => [form.text]
    none => forms_of(entry, rulebook).map(form => form.text)
  }

  tidied = tidy(marks)
  own = own_punctuation(tidied, key, forms)
  (tidied.trim_suffix(own), own)
}

// ## What both share

// The readings of a front and a name with the opening marks between them left out. There are none
// if it has no such marks. `before` is any text that comes before the front.
fn read_past_marks(
  front: Str,
  name: Str,
  key: Str,
  left_out: Str,
  before: Str = "",
) -> List<Reading> {
  bare = without_opening_marks(front) else return []
  leads_in(bare, before: before)
    .map(lead => Reading { text: "{bare} {name}", lead, key, left_out: Text(left_out) })
}

// The ways to read the text in front of a name as a word, shortest first.
fn leads_in(front: Str, before: Str = "") -> List<Text> {
  claim if front.first_chars(1).chars.all(unicode.is_word_char) { result.has(word_key(front)) }

  (outside, words) = unicode.split_prefix_where(front, c => not unicode.is_word_char(c))
  leads_after(if outside.is_empty() { before } else { outside }, words)
}

// A mark just before the words may be a quotation mark, or the word's own, as in 'da.
fn leads_after(before: Str, words: Str) -> List<Text> {
  claim result.has(word_key(words))

  var leads: List<Text> = [word_key(words)], marks = before
  if marks.next_back() is some(mark) and not mark.is_space() {
    leads.push(word_key("{mark}{words}"))
  }

  leads
}

// The end of this tidied punctuation that belongs to the form with this key, as in 'Rallt.
fn own_punctuation(marks: Str, key: Str, forms: [Text]) -> Text {
  forms
      .filter(form => plain_keys(form).has(key))
      .map(form => Text(leading_punctuation(split_y_or_yr(form)?.1 else form)))
      .filter(it => marks.ends_with(it))
      .max_by(it => it.size)
    else ""
}

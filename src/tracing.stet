// Goes from a form back to the names that could have produced it. Nothing here undoes a change.
// Each name's forms are worked out forwards and compared, so the two directions can't disagree.
import unicode
import ../share/entries { Entry }
import ../share/forms { advise, form_under, Rulebook }
import ../share/letters { capitalized }
import ../share/spelling { form_alone_is_searched, search_key, search_texts, split_article, tidy }
import ../share/triggers { Phrase, word_key }
import ./places { Listed }

pub type Origin = as_listed | under_table(Text) | after_word(Text)
pub data Produced { text: Text, origin: Origin }

// Every form that a name can take.
pub fn forms_of(entry: Entry, rulebook: Rulebook) -> List<Produced> {
  claim result.any(it => it.text == entry.spelling)
  claim every letters in rulebook.tables {
    result.any(it => it.text == form_under(entry, letters).text)
  }

  claim every exception in entry.word_exceptions { result.any(it => it.text == exception.form) }

  by_table = rulebook.tables.map(letters => {
    Produced { text: form_under(entry, letters).text, origin: :under_table(letters.id) }
  })

  by_word =
    entry.word_exceptions.map(it => Produced { text: it.form, origin: :after_word(it.word) })
  [Produced { text: entry.spelling, origin: :as_listed }] + by_table + by_word
}

// The search keys that a form is found by. Y Bala is also found without its article.
pub fn keys_of(form: Str) -> List<Text> {
  claim result.has(search_key(form))

  var keys: List<Text> = [search_key(form)]
  if split_article(form) is some((_, rest)) { keys.push(search_key(rest)) }
  keys
}

// One way to read `text`: as a form with this search key, after the words in `lead`.
pub data Reading { text: Text, lead: Text, key: Text }

// The first reading has no lead, and the others cut the text at each space in turn.
pub fn readings_of(typed: Str) -> List<Reading> {
  claim result.has(Reading { text: typed, lead: "", key: search_key(typed) })

  var readings: List<Reading> = [Reading { text: typed, lead: "", key: search_key(typed) }]
  for at in 1..typed.size {
    (some(front), some(form)) = (typed.slice(0, at), typed.slice(at, typed.size)) else continue
    if not starts_with_space(form) { continue }
    for lead in leads_in(front) {
      reading = Reading { text: typed, lead, key: search_key(form) }
      if not readings.has(reading) { readings.push(reading) }
    }
  }

  readings
}

fn starts_with_space(text: Str) -> Bool { text.first_chars(1).chars.any(c => c.is_space()) }

pub fn without_punctuation_around(text: Str) -> Text {
  unicode.trim_where(text, c => not unicode.is_word_char(c))
}

// The ways to read the text in front of a name as a word, shortest first. Punctuation before it may
// be a quotation mark, or the word's own, as in 'da.
pub fn leads_in(front: Str) -> List<Text> {
  (outside, words) = unicode.split_prefix_where(front, c => not unicode.is_word_char(c))
  var leads: List<Text> = [word_key(words)], marks = outside
  if marks.next_back() is some(mark) and not mark.is_space() {
    leads.push(word_key("{mark}{words}"))
  }

  leads
}

// The words that `lead` may be a spelling of, in front of this name.
pub fn words_behind(lead: Str, entry: Entry, rulebook: Rulebook) -> List<Text> {
  own = entry.word_exceptions.filter(it => it.lead == lead or it.word == lead)
  usual = rulebook.triggers.filter(it => it.leads().has(lead))
  own.map(it => Text(it.word)) + usual.map(it => Text(it.word))
}

// A lead has to be one of the paper's words, or Blaenau Ffestiniog would be read as Ffestiniog.
pub fn Reading.fits(self, form_keys: [Text], entry: Entry, rulebook: Rulebook) -> Bool {
  form_keys.has(@key) and (@lead.is_empty() or not words_behind(@lead, entry, rulebook).is_empty())
}

pub fn forms_matching(entry: Entry, rulebook: Rulebook, readings: [Reading]) -> List<Produced> {
  forms_of(entry, rulebook).filter(form => {
    keys = keys_of(form.text)
    readings.any(reading => reading.fits(keys, entry, rulebook))
  })
}

// The names that could have produced what was typed, which may begin with the word before it, and
// may have an ending.
pub fn sources(list: [Listed], rulebook: Rulebook, typed: Str) -> List<Listed> {
  readings = search_texts(typed).flat_map(text => readings_of(text))
  list.filter(listed => not forms_matching(listed.entry, rulebook, readings).is_empty())
}

// Whatever form a writer is told to use, after any word at all, typing it finds the name again.
pub proof fn every_form_is_traced(
  list: [Listed],
  rulebook: Rulebook,
  listed: Listed,
  word: Str,
  typed: Str,
) {
  require list.has(listed)
  require search_key(typed) == search_key(advise(listed.entry, rulebook, word).form.text)
  claim sources(list, rulebook, typed).has(listed)

  searched_form_is_traced(list, rulebook, listed, word, typed, typed)
}

// Joining an ending to that form doesn't hide the name.
pub proof fn no_ending_hides_a_name(
  list: [Listed],
  rulebook: Rulebook,
  listed: Listed,
  word: Str,
  form: Str,
  apostrophe: Str,
  letters: Str,
  typed: Str,
) {
  require list.has(listed)
  require search_key(form) == search_key(advise(listed.entry, rulebook, word).form.text)
  require apostrophe is "'" | "’"
  require letters.lower_ascii() is "r" | "n" | "i" | "u" | "m" | "w" | "ch" | "th"
  require typed == "{form}{apostrophe}{letters}"
  claim sources(list, rulebook, typed).has(listed)

  form_alone_is_searched(form, apostrophe, letters, typed)
  searched_form_is_traced(list, rulebook, listed, word, form, typed)
}

proof fn searched_form_is_traced(
  list: [Listed],
  rulebook: Rulebook,
  listed: Listed,
  word: Str,
  form: Str,
  typed: Str,
) {
  require list.has(listed) and search_texts(typed).has(form)
  require search_key(form) == search_key(advise(listed.entry, rulebook, word).form.text)
  claim sources(list, rulebook, typed).has(listed)

  reading = Reading { text: form, lead: "", key: search_key(form) }
  readings = search_texts(typed).flat_map(text => readings_of(text))
  advised = advise(listed.entry, rulebook, word).form.text
  prove readings.has(reading)
  prove forms_of(listed.entry, rulebook).any(it => it.text == advised)
}

// What the paper writes for this name where a text has `lead` in front of it.
pub fn phrases_after(lead: Str, entry: Entry, rulebook: Rulebook) -> List<Phrase> {
  words_behind(lead, entry, rulebook).map(word => advise(entry, rulebook, word).phrase)
}

// Allows for a sentence's first capital, and for text that's all in one case, such as a headline.
pub fn is_written_as(written: Str, agreed: Str) -> Bool {
  (text, wanted) = (tidy(without_punctuation_around(written)), without_punctuation_around(agreed))
  [copy wanted, capitalized(wanted), unicode.lower(wanted), unicode.upper(wanted)].has(text)
}

// Works out the form of a name, and why it takes that form. The page and the server both use this.
import ./entries { Entry }
import ./letters { Change, LetterTable, matching_change }
import ./spelling { digraphs, split_y_or_yr }
import ./triggers { Phrase, Trigger }

// All of the editor's tables and words.
pub data Rulebook { tables: List<LetterTable> = [], triggers: List<Trigger> = [] }

pub fn Rulebook.trigger(self, word: Str) -> Trigger? {
  claim (result is none) == @triggers.all(it => it.word != word)
  claim if result is some(trigger) { @triggers.has(trigger) and trigger.word == word }

  @triggers.first_where(it => it.word == word)
}

pub fn Rulebook.table_with(self, id: Str) -> LetterTable? { @tables.first_where(it => it.id == id) }

pub fn Rulebook.table_after(self, word: Str) -> LetterTable? {
  // `advise` and its claims both call this, so only these would notice a mistake in it.
  claim if result is some(letters) {
    @tables.has(letters) and @triggers.any(it => it.word == word and it.table_id == letters.id)
  }

  claim if result is none and @triggers.any(it => it.word == word) {
    @triggers.any(it => it.word == word and @tables.all(letters => it.table_id != letters.id))
  }

  @table_with(try @trigger(word)?.table_id)
}

// The word that this is a spelling of, in the tables or in one of the name's exceptions, so "yn"
// for "ym". Any other word is given back, and so is one that the name has an exception for.
pub fn Rulebook.base_word(self, written: Str, entry: Entry?) -> Text {
  spec exceptions = if entry is some(named) { named.word_exceptions[..] } else { [] }

  // What a writer types is never swapped for a word that would miss the name's exception.
  claim if exceptions.any(it => it.word == written) { result == written }
  claim if @triggers.any(it => it.word == written) { result == written }

  // Any spelling that Find and the checker know for this name leads to a word that it belongs to.
  claim if @triggers.any(it => it.is_written(written))
      or exceptions.any(it => it.is_written(written)) {
    @triggers.any(it => it.word == result and it.is_written(written))
      or exceptions.any(it => it.word == result and it.is_written(written))
  } else {
    result == written
  }

  if @trigger(written) is not none { return written }
  if entry is some(named) and named.word_exceptions.any(it => it.word == written) { return written }
  if @triggers.first_where(it => it.leads().has(written)) is some(trigger) { return trigger.word }
  named = entry else return written
  named.word_exceptions.first_where(it => it.leads().has(written))?.word else written
}

// The tables' words, and any others that this name has an exception for.
pub fn Rulebook.words_for(self, entry: Entry) -> List<Text> {
  own = entry.word_exceptions.map(it => Text(it.word)).filter(word => @trigger(word) is none)
  @triggers.map(it => Text(it.word)) + own
}

pub type Reason =
  | word_exception
  | table_exception
  | never_changes
  | row(Change)
  | no_row
  | word_changes_nothing
  | unknown_word

pub fn Reason.is_exception(self) -> Bool {
  self is :word_exception | :table_exception | :never_changes
}

pub data Form { text: Text, reason: Reason }

// What the table makes of a spelling, before any exception is looked at.
pub fn regular_form(name: Str, letters: LetterTable) -> Form {
  spec two = name.first_chars(2).lower_ascii()
  spec rows = letters.changes.filter(row => row.from.lower_ascii() == two)

  // Chwilog never becomes Ghwilog, whether the table says that ch stays or says nothing of it.
  claim if rows.all(row => row.to.lower_ascii() == two)
      and (digraphs.has(two) or not rows.is_empty()) {
    result.text == name
  }

  // A row for y is for Ynys Môn, and not for the article of Y Bala.
  claim if split_y_or_yr(name) is not none { result == Form { text: name, reason: :no_row } }

  // A name is only ever changed by a row for its own beginning.
  claim result.text == name or letters.changes.any(row => {
    row.from.lower_ascii() == two or row.from.lower_ascii() == name.first_chars(1).lower_ascii()
  })

  if split_y_or_yr(name) is not none { return Form { text: name, reason: :no_row } }
  match matching_change(letters.changes, name) {
    some(change) => Form { text: change.apply(name), reason: :row(change) }
    none => Form { text: name, reason: :no_row }
  }
}

// A row that fits does change the name, unless a two-letter beginning comes before it.
pub proof fn a_row_changes_a_name(name: Str, letters: LetterTable, row: Change) {
  require letters.changes.has(row) and row.fits(name) and not row.stays()
  require letters.changes.all(it => it == row or it.from.lower_ascii() != row.from.lower_ascii())
  require split_y_or_yr(name) is none
  require row.from.size == 2
    or not (digraphs.has(name.first_chars(2).lower_ascii())
      or letters.changes.any(it => it.from.lower_ascii() == name.first_chars(2).lower_ascii()))
  claim row.turns(name, regular_form(name, letters).text)

  prove every i in 0..row.from.size { name[i] is 'a'..='z' | 'A'..='Z' }
  prove name.first_chars(row.from.size).size == row.from.size
  prove name.first_chars(row.from.size).lower_ascii() == row.from.lower_ascii()
  prove matching_change(letters.changes, name) == row
}

pub fn form_under(entry: Entry, letters: LetterTable) -> Form {
  spec has_exception = entry.table_exceptions.any(it => it.table_id == letters.id)

  // A name's own exception beats the table, whatever rows that has.
  claim if has_exception {
    entry.table_exceptions.any(it => it.table_id == letters.id and it.form == result.text)
  }

  claim if entry.never_changes and not has_exception { result.text == entry.spelling }
  claim if not entry.never_changes and not has_exception {
    result == regular_form(entry.spelling, letters)
  }

  if entry.table_exceptions.first_where(it => it.table_id == letters.id) is some(exception) {
    return Form { text: exception.form, reason: :table_exception }
  }

  if entry.never_changes { return Form { text: entry.spelling, reason: :never_changes } }
  regular_form(entry.spelling, letters)
}

// `form` is the name by itself, and `phrase` is what to write.
pub data Advice { form: Form, phrase: Phrase }

// What to write for a name after a word, which is given as its `word_key`.
pub fn advise(entry: Entry, rulebook: Rulebook, word: Str) -> Advice {
  spec has_exception = entry.word_exceptions.any(it => it.word == word)

  // An exception for this very word is written just as it was agreed.
  claim if has_exception {
    entry.word_exceptions.any(it => {
      it.word == word and result.phrase == Phrase { lead: it.lead, name: it.form }
    })
  }

  claim if not has_exception {
    match rulebook.table_after(word) {
      some(letters) => result.form == form_under(entry, letters)
      none => result.form.text == entry.spelling
    }
  }

  // The phrase has that form, less any article, which goes with the word.
  claim result.phrase.name == result.form.text
    or result.phrase.name == split_y_or_yr(result.form.text)?.1

  // The word is spelled to suit the form, and not the name as it's listed.
  claim if not has_exception {
    match rulebook.trigger(word) {
      some(trigger) => if result.form.reason is :row(_) {
        result.phrase.name == result.form.text
          and trigger.is_spelled_for(result.form.text, result.phrase.lead)
      } else {
        result.phrase == trigger.before(result.form.text)
      }
      none => result.phrase == Phrase { lead: word, name: entry.spelling }
    }
  }

  if entry.word_exceptions.first_where(it => it.word == word) is some(exception) {
    return Advice {
      form: Form { text: exception.form, reason: :word_exception },
      phrase: Phrase { lead: exception.lead, name: exception.form },
    }
  }

  trigger = rulebook.trigger(word) else return Advice {
    form: Form { text: entry.spelling, reason: :unknown_word },
    phrase: Phrase { lead: word, name: entry.spelling },
  }

  form = match rulebook.table_after(word) {
    some(letters) => form_under(entry, letters)
    none => Form { text: entry.spelling, reason: :word_changes_nothing }
  }

  // What a row has made is never an article, though Gyr Ddu becomes Yr Ddu.
  if form.reason is :row(_) {
    return Advice {
      phrase: Phrase { lead: trigger.written_before(form.text), name: form.text },
      form,
    }
  }

  Advice { phrase: trigger.before(form.text), form }
}

// No edit to a table's rows can alter a form that the name has an exception for.
pub proof fn rows_never_beat_an_exception(entry: Entry, letters: LetterTable, edited: LetterTable) {
  require edited.id == letters.id
  require entry.never_changes or entry.table_exceptions.any(it => it.table_id == letters.id)
  claim form_under(entry, edited) == form_under(entry, letters)
}

pub type Origin = as_listed | under_table(Text) | after_word(Text)
pub data Produced { text: Text, origin: Origin }

pub spec fn is_form_of(entry: Entry, rulebook: Rulebook, form: Str) -> Bool {
  form == entry.spelling
    or rulebook.tables.any(letters => form_under(entry, letters).text == form)
    or entry.word_exceptions.any(it => it.form == form)
}

// Every form that a name can take.
pub fn forms_of(entry: Entry, rulebook: Rulebook) -> List<Produced> {
  claim result.any(it => it.text == entry.spelling)
  claim every letters in rulebook.tables {
    result.any(it => it.text == form_under(entry, letters).text)
  }

  claim every exception in entry.word_exceptions { result.any(it => it.text == exception.form) }

  claim every produced in result { is_form_of(entry, rulebook, produced.text) }

  by_table = rulebook.tables.map(letters => {
    Produced { text: form_under(entry, letters).text, origin: :under_table(letters.id) }
  })

  by_word =
    entry.word_exceptions.map(it => Produced { text: it.form, origin: :after_word(it.word) })
  [Produced { text: entry.spelling, origin: :as_listed }] + by_table + by_word
}

// The forms that the tables would give a name, if it had no exceptions to them.
pub fn overruled_forms(entry: Entry, rulebook: Rulebook) -> List<Text> {
  var forms = List<Text>()
  for letters in rulebook.tables {
    regular = regular_form(entry.spelling, letters).text
    if regular != form_under(entry, letters).text { forms.push(regular) }
  }

  forms
}

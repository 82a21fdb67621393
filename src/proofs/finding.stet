// What the query `find` shows, for any saved names and tables.
part of finding

import unicode
import ../../share/forms { is_form_of }
import ../../share/spelling { form_alone_is_searched, search_key }
import ../../share/triggers { word_key }

spec fn Found.shows(self, listed: Listed) -> Bool { @sources.any(it => it.listed == listed) }

spec fn is_saved(db: State, listed: Listed) -> Bool {
  db.places.row(listed.id)?.entry == listed.entry
}

// Whatever form a writer is told to use, after any word at all, typing it finds the name again.
pub proof fn every_form_is_traced(user: User, db: State, listed: Listed, word: Str, typed: Typed) {
  require is_saved(db, listed)
  require search_key(typed)
    == search_key(advise(listed.entry, access.rulebook(db, user), word).form.text)
  claim find(user, db, typed).shows(listed)

  form_is_traced(places.everything(db, user), access.rulebook(db, user), listed, word, typed, typed)
  source_is_shown(user, db, typed, listed)
}

// Joining an ending to that form doesn't hide the name.
pub proof fn no_ending_hides_a_name(
  user: User,
  db: State,
  listed: Listed,
  word: Str,
  form: Str,
  apostrophe: Str,
  letters: Str,
  typed: Typed,
) {
  require is_saved(db, listed)
  require search_key(form)
    == search_key(advise(listed.entry, access.rulebook(db, user), word).form.text)
  require apostrophe is "'" | "’"
  require letters.lower_ascii() is "r" | "n" | "i" | "u" | "m" | "w" | "ch" | "th"
  require typed == "{form}{apostrophe}{letters}"
  claim find(user, db, typed).shows(listed)

  form_alone_is_searched(form, apostrophe, letters, typed)
  form_is_traced(places.everything(db, user), access.rulebook(db, user), listed, word, form, typed)
  source_is_shown(user, db, typed, listed)
}

proof fn source_is_shown(user: User, db: State, typed: Typed, listed: Listed) {
  claim find(user, db, typed).shows(listed)
    == tracing.sources(
      places.everything(db, user),
      access.rulebook(db, user),
      readings_of_search(typed),
    ).has(listed)
}

proof fn form_is_traced(
  list: [Listed],
  rulebook: Rulebook,
  listed: Listed,
  word: Str,
  form: Str,
  typed: Str,
) {
  require list.has(listed) and search_texts(typed).has(form)
  require search_key(form) == search_key(advise(listed.entry, rulebook, word).form.text)
  claim tracing.sources(list, rulebook, readings_of_search(typed)).has(listed)

  reading = Reading { text: form, lead: "", key: search_key(form) }
  readings = readings_of_search(typed)
  advised = advise(listed.entry, rulebook, word).form.text
  prove readings.has(reading)
  prove forms_of(listed.entry, rulebook).any(it => it.text == advised)
}

// Typing the whole phrase finds the name too, if the word is a known one that begins with a letter.
pub proof fn every_phrase_is_traced(
  user: User,
  db: State,
  listed: Listed,
  word: Str,
  front: Str,
  name: Str,
  typed: Typed,
) {
  require is_saved(db, listed) and is_known_word(word, listed.entry, access.rulebook(db, user))
  require not front.is_empty() and front.first_chars(1).chars.all(unicode.is_word_char)
  require word_key(front) == advise(listed.entry, access.rulebook(db, user), word).phrase.lead
  require search_key(name)
    == search_key(advise(listed.entry, access.rulebook(db, user), word).phrase.name)
  require typed == "{front} {name}"
  claim find(user, db, typed).shows(listed)

  phrase_is_traced(
    places.everything(db, user),
    access.rulebook(db, user),
    listed,
    word,
    front,
    name,
    typed,
  )
  source_is_shown(user, db, typed, listed)
}

spec fn is_known_word(word: Str, entry: Entry, rulebook: Rulebook) -> Bool {
  rulebook.triggers.any(it => it.word == word) or entry.word_exceptions.any(it => it.word == word)
}

proof fn phrase_is_read(front: Str, name: Str, typed: Str) {
  require not front.is_empty() and front.first_chars(1).chars.all(unicode.is_word_char)
  require typed == "{front} {name}"
  claim leads.readings_of(typed)
    .has(Reading { text: typed, lead: word_key(front), key: search_key(name) })

  prove typed.slice(0, front.size) == front
  prove typed.slice(front.size, typed.size) is some(rest) and leads.after_space(rest) == name
  prove leads.cut_at(typed, front.size)
    .has(Reading { text: typed, lead: word_key(front), key: search_key(name) })
}

proof fn phrase_fits(entry: Entry, rulebook: Rulebook, word: Str, reading: Reading) {
  require is_known_word(word, entry, rulebook)
  require reading.lead == advise(entry, rulebook, word).phrase.lead
  require reading.key == search_key(advise(entry, rulebook, word).phrase.name)
  claim reading.is_of(entry, rulebook)

  advised = advise(entry, rulebook, word).form.text
  prove is_form_of(entry, rulebook, advised)
  prove is_plain_key_of(advised, reading.key)
  prove leads.is_known_lead(reading.lead, entry, rulebook)
}

proof fn phrase_is_traced(
  list: [Listed],
  rulebook: Rulebook,
  listed: Listed,
  word: Str,
  front: Str,
  name: Str,
  typed: Str,
) {
  require list.has(listed) and is_known_word(word, listed.entry, rulebook)
  require not front.is_empty() and front.first_chars(1).chars.all(unicode.is_word_char)
  require word_key(front) == advise(listed.entry, rulebook, word).phrase.lead
  require search_key(name) == search_key(advise(listed.entry, rulebook, word).phrase.name)
  require typed == "{front} {name}"
  claim tracing.sources(list, rulebook, readings_of_search(typed)).has(listed)

  reading = Reading { text: typed, lead: word_key(front), key: search_key(name) }
  phrase_is_read(front, name, typed)
  phrase_fits(listed.entry, rulebook, word, reading)
  prove readings_of_search(typed).has(reading)
}

// No other name is said to have the form. Each that's shown is saved, and has a form that's the
// whole text, or what follows one of the paper's words in it, with or without its ending.
pub proof fn no_other_name_is_shown(user: User, db: State, listed: Listed, typed: Typed) {
  require find(user, db, typed).shows(listed)
  claim is_saved(db, listed)
  claim search_texts(typed).any(text => {
    leads.readings_of(text).any(it => it.is_of(listed.entry, access.rulebook(db, user)))
  })

  source_is_shown(user, db, typed, listed)
  source_is_read(places.everything(db, user), access.rulebook(db, user), listed, typed)
}

proof fn source_is_read(list: [Listed], rulebook: Rulebook, listed: Listed, typed: Str) {
  require tracing.sources(list, rulebook, readings_of_search(typed)).has(listed)
  claim list.has(listed)
  claim search_texts(typed).any(text => {
    leads.readings_of(text).any(it => it.is_of(listed.entry, rulebook))
  })

  readings = readings_of_search(typed)
  prove readings.any(it => it.is_of(listed.entry, rulebook))
}

spec fn Found.shows_by_other_name(self, listed: Listed) -> Bool {
  @renamed.any(it => it.listed == listed)
}

// Typing any text that an other name is looked for as shows its place, in just one of the groups.
pub proof fn every_other_name_is_traced(
  user: User,
  db: State,
  listed: Listed,
  form: other_names.OtherForm,
  typed: Typed,
) {
  require is_saved(db, listed)
  require other_forms(listed.entry, access.rulebook(db, user)).has(form)
  require search_key(typed) == search_key(form.text)
  claim find(user, db, typed).shows(listed) != find(user, db, typed).shows_by_other_name(listed)

  other_name_is_read(places.everything(db, user), access.rulebook(db, user), listed, form, typed)
  source_is_shown(user, db, typed, listed)
}

proof fn other_name_is_read(
  list: [Listed],
  rulebook: Rulebook,
  listed: Listed,
  form: other_names.OtherForm,
  typed: Str,
) {
  require list.has(listed) and other_forms(listed.entry, rulebook).has(form)
  require search_key(typed) == search_key(form.text)
  claim search(typed, list, rulebook).shows_by_other_name(listed)
    != tracing.sources(list, rulebook, readings_of_search(typed)).has(listed)

  reading = Reading { text: typed, lead: "", key: search_key(typed) }
  readings = readings_of_search(typed)
  prove readings.has(reading)
  prove is_other_name_of(reading, listed.entry, rulebook)
  prove (as_other_name(listed, rulebook, readings) is not none)
    == tracing.forms_matching(listed.entry, rulebook, readings).is_empty()
  prove tracing.sources(list, rulebook, readings_of_search(typed)).has(listed)
    != tracing.forms_matching(listed.entry, rulebook, readings).is_empty()
}

// Whatever is typed, a place that has the form isn't in the later group too.
pub proof fn no_place_is_in_both_groups(user: User, db: State, listed: Listed, typed: Typed) {
  claim not (find(user, db, typed).shows(listed)
    and find(user, db, typed).shows_by_other_name(listed))

  source_is_shown(user, db, typed, listed)
}

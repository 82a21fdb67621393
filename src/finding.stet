// Finds the names behind a form that a writer has met in an article.
part proofs/finding

import server/backend { User }
import ../share/entries { Entry, OtherName }
import ../share/forms { advise, forms_of, Produced, Rulebook }
import ../share/spelling { is_written_as, search_texts, sort_key }
import ../share/triggers { Phrase }
import ./access
import ./keys { is_plain_key_of, plain_keys }
import ./leads { Reading, readings_of_search }
import ./near_misses { nearness }
import ./other_names { other_forms, phrase_instead }
import ./places { Listed }
import ./state { State }
import ./tracing

pub type Typed = Text where it.char_count() <= 200, "That's too long to be one name."

// One way that a name comes to have the form. `words` are those that it has this form after.
pub data Route { form: Text, label: Text, words: List<Text> }

// If a word was typed in front of the form, this is whether the paper writes the name so after it.
pub type Verdict = no_word | right(Phrase) | wrong(Phrase)

pub data Source { listed: Listed, routes: List<Route>, verdict: Verdict }

// A place that the text is an other name of. It has no verdict, since that's never right. `phrase`
// is what the paper writes, if a known word was typed.
pub data OtherNameMatch { listed: Listed, other_name: OtherName, phrase: Phrase? }

pub data NearMiss { listed: Listed, is_overruled: Bool }

// `renamed` has the matches for other names. It keeps that name since it's in the reply, and a page
// that's already open is refused if a reply's fields change.
pub data Found { sources: List<Source>, renamed: List<OtherNameMatch>, near_misses: List<NearMiss> }

const max_near_misses = 8

export query find(user: User, db: State, typed: Typed) -> Found {
  search(typed, places.everything(db, user), access.rulebook(db, user))
}

fn search(typed: Str, list: [Listed], rulebook: Rulebook) -> Found {
  spec all_readings = search_texts(typed).flat_map(text => leads.readings_of(text))

  // Sorting loses none of the names, and only the near misses are trimmed.
  claim is_permutation(
    result.sources.map(it => it.listed),
    tracing.sources(list, rulebook, all_readings),
  )

  // The later group has just the places that the text is only an other name of.
  claim every listed: Listed {
    result.renamed.any(it => it.listed == listed)
      == (list.has(listed) and as_other_name(listed, rulebook, all_readings) is not none)
  }

  readings = readings_of_search(typed)
  found = tracing.sources(list, rulebook, readings)

  var sources = found.map(listed => Source {
    listed,
    routes: tracing.forms_matching(listed.entry, rulebook, readings)
      .filter_map(form => route(form, listed.entry, rulebook)),
    verdict: verdict(readings, listed.entry, rulebook),
  })

  sources.sort_by(it => (it.verdict is :wrong(_), sort_key(it.listed.entry.spelling)))

  by_other_name = list
    .filter_map(listed => as_other_name(listed, rulebook, readings))
    .sorted_by(it => sort_key(it.listed.entry.spelling))

  near_misses = near_misses_of(typed, list, found, by_other_name, rulebook)
  Found { sources, renamed: by_other_name, near_misses }
}

// The reading is one of the place's other names, by itself or after a word that's known for it.
spec fn is_other_name_of(reading: Reading, entry: Entry, rulebook: Rulebook) -> Bool {
  other_forms(entry, rulebook).any(form => is_plain_key_of(form.text, reading.key))
    and (reading.lead.is_empty() or leads.is_known_lead(reading.lead, entry, rulebook))
}

// It's none for a place that has the form too, so that no place is shown twice.
fn as_other_name(listed: Listed, rulebook: Rulebook, readings: [Reading]) -> OtherNameMatch? {
  claim if result is some(found) { found.listed == listed }
  claim (result is not none)
    == (readings.all(it => not it.is_of(listed.entry, rulebook))
      and readings.any(it => is_other_name_of(it, listed.entry, rulebook)))

  entry = listed.entry
  for form in other_forms(entry, rulebook) {
    keys = plain_keys(form.text)
    reading = readings.first_where(it => it.fits(keys, entry, rulebook)) else continue
    if not tracing.forms_matching(entry, rulebook, readings).is_empty() { return none }
    phrase = phrase_instead(reading.lead, entry, rulebook)
    return OtherNameMatch { listed, other_name: form.name, phrase }
  }

  none
}

// The form alone has its turn first, so that an ending crowds out none of its near misses.
fn near_misses_of(
  typed: Str,
  list: [Listed],
  found: [Listed],
  by_other_name: [OtherNameMatch],
  rulebook: Rulebook,
) -> List<NearMiss> {
  var near_misses = List<NearMiss>(), shown_ids = Set.of(found.map(it => it.id)), has_match = false
  for it in by_other_name { shown_ids.add(it.listed.id) }
  for text in search_texts(typed) {
    readings = leads.readings_of(text)
    keys = Set.of(readings.map(reading => reading.key))
    var misses = list.filter(listed => not shown_ids.has(listed.id)).filter_map(listed => {
      NearMiss { listed, is_overruled: (try nearness(listed.entry, rulebook, keys)) is :overruled }
    })

    // Similar names are only a help when no name has the form.
    has_match = has_match
      or found.any(it => not tracing.forms_matching(it.entry, rulebook, readings).is_empty())
    misses.retain(it => it.is_overruled or not has_match)
    misses.sort_by(it => (not it.is_overruled, sort_key(it.listed.entry.spelling)))
    for miss in misses { shown_ids.add(miss.listed.id) }
    near_misses.append(misses)
  }

  near_misses.truncate(max_near_misses)
  near_misses
}

// A table that leaves the name as it's listed isn't worth a line of its own.
fn route(form: Produced, entry: Entry, rulebook: Rulebook) -> Route? {
  match form.origin {
    :as_listed => Route { form: form.text, label: "As listed", words: [] }
    :after_word(word) => Route { form: form.text, label: "Its own exception", words: [copy word] }
    :under_table(id) => {
      if form.text == entry.spelling { return none }
      triggers = rulebook.triggers.filter(it => {
        it.table_id == id and advise(entry, rulebook, it.word).form.text == form.text
      })

      label = "{(try rulebook.table_with(id)).name} form"
      Route { form: form.text, label, words: triggers.map(it => Text(it.word)) }
    }
  }
}

// The text is right if it is by any reading. Otherwise the one with the shortest lead decides.
fn verdict(readings: [Reading], entry: Entry, rulebook: Rulebook) -> Verdict {
  forms = forms_of(entry, rulebook).map(form => form.text)
  keys = forms.flat_map(form => plain_keys(form))
  fitting = readings.filter(it => it.fits(keys, entry, rulebook))
  for reading in fitting {
    if reading.drops_own_punctuation(forms) { continue }
    for phrase in leads.phrases_after(reading.lead, entry, rulebook) {
      if is_written_as(reading.text, phrase.text()) { return :right(phrase) }
    }
  }

  lead = fitting.first()?.lead else return :no_word
  if leads.phrases_after(lead, entry, rulebook).first() is some(it) { :wrong(it) } else { :no_word }
}

// Checks each listed name in an article against the word in front of it, and points out the places'
// other names. Nothing is saved.
import unicode
import server/backend { User }
import ../share/entries { Entry }
import ../share/forms { forms_of, Rulebook }
import ../share/letters { capitalized, starts_with_capital }
import ../share/reports { Mark, Meaning, Mention, Report, text_of }
import ../share/spelling {
  is_written_as, leading_punctuation, search_key, split_y_or_yr, tidy, trailing_punctuation,
}
import ../share/triggers { Phrase }
import ./access
import ./keys { keys_of_every_form, plain_keys }
import ./leads { phrases_after }
import ./opening_marks { ends_with_y_or_yr }
import ./other_names { OtherForm, phrase_instead }
import ./places { Listed }
import ./scanning { sightings_in }
import ./sightings { Candidate, Sighting }
import ./state { State }

pub type Article = Text where it.size <= 50_000, "That's too long. Check it a part at a time."

export query report(user: User, db: State, article: Article) -> Report {
  proofread(article, places.everything(db, user), access.rulebook(db, user))
}

fn proofread(article: Str, list: [Listed], rulebook: Rulebook) -> Report {
  spec found = sightings_in(article, list, rulebook)

  // The report has all of the article, and its mentions are the sightings.
  claim text_of(result.mentions) + result.rest.bytes == article
  claim result.mentions.size == found.size
  claim every i, sighting in found {
    text_of(result.mentions[..i]).size + result.mentions[i].before.size == sighting.start
      and article.slice(sighting.start, sighting.end) == result.mentions[i].text
  }

  // Nothing is called right unless it's a form of a listed name, whatever other names there are.
  claim every i, sighting in found {
    passes_only_forms(result.mentions[i], sighting.key, list, rulebook)
  }

  var mentions = List<Mention>(), done = 0
  for at, sighting in sightings_in(article, list, rulebook) {
    invariant mentions.size == at
      and 0 <= done <= article.size
      and text_of(mentions) == article.bytes[..done]
    invariant every i in 0..at {
      text_of(mentions[..i]).size + mentions[i].before.size == found[i].start
        and article.slice(found[i].start, found[i].end) == mentions[i].text
    }

    invariant every i in 0..at { passes_only_forms(mentions[i], found[i].key, list, rulebook) }

    text = article[sighting.start..sighting.end]
    meanings = meanings_of(article, sighting, rulebook)
    before = article[done..sighting.start]
    mention = Mention { before, text, mark: overall(meanings), meanings }
    prove passes_only_forms(mention, sighting.key, list, rulebook)
    mentions.push(mention)
    done = sighting.end
  }

  Report { mentions, rest: article[done..] }
}

// If it's right, it's right for some place. Any such place is listed, and has a form with this key.
spec fn passes_only_forms(mention: Mention, key: Str, list: [Listed], rulebook: Rulebook) -> Bool {
  (mention.mark is not :right or mention.meanings.any(it => it.mark is :right))
    and mention.meanings.all(it => {
      it.mark is not :right
        or list.any(
          listed => listed.id == it.place_id and keys_of_every_form(listed.entry, rulebook).has(key)
        )
    })
}

// Taking a correction puts it in the place of one sighting, which is a listed name and the word
// before it, and leaves every other byte of the article as it was.
pub proof fn a_correction_changes_nothing_else(
  article: Str,
  list: [Listed],
  rulebook: Rulebook,
  position: Int,
  sighting: Sighting,
  wanted: Str,
) {
  require sightings_in(article, list, rulebook).get(position) == sighting
  claim if proofread(article, list, rulebook) returns report {
    report.corrected(position, wanted)
      == article.bytes[..sighting.start] + wanted.bytes + article.bytes[sighting.end..]
  }

  if proofread(article, list, rulebook) returns report {
    prove report.mentions
      == report.mentions[..position] + [report.mentions[position]] + report.mentions[position + 1..]
    prove article
      == report.text_before(position)
        + report.mentions[position].text.bytes
        + report.text_after(position)
  }
}

fn meanings_of(article: Str, sighting: Sighting, rulebook: Rulebook) -> List<Meaning> {
  claim result.is_empty() == sighting.candidates.is_empty()
  claim every shown in result {
    shown.mark is not :right
      or sighting.candidates.any(it => it.place.listed.id == shown.place_id and it.other is none)
  }

  var meanings = sighting.candidates.map(it => meaning(article, sighting, it, rulebook))

  // With no word to change it, Borth is Borth, and there's no cause to ask if it's Porth.
  if sighting.start == sighting.name_start and meanings.any(it => it.mark is :right) {
    meanings.retain(it => it.mark is :right)
  }

  meanings.sort_by(it => Int(it.mark))
  meanings
}

fn overall(meanings: [Meaning]) -> Mark {
  if meanings.all(it => it.mark is :right) { return :right }
  if meanings.all(it => it.mark is :wrong) { :wrong } else { :doubtful }
}

fn meaning(article: Str, sighting: Sighting, candidate: Candidate, rulebook: Rulebook) -> Meaning {
  claim result.place_id == candidate.place.listed.id
  claim if candidate.other is some(form) {
    result.mark is not :right and result.other_name == form.name
  }

  (entry, from) = (candidate.place.listed.entry, candidate.start)
  phrases = phrases_after(candidate.reading.lead, entry, rulebook)
  text = candidate.reading.text
  is_quoted = candidate.reading.is_quoted()
  (mark, agreed) = match phrases.first() {
    _ if candidate.other is some(form) => judge_other(form, article, sighting, candidate, rulebook)
    none => judge_alone(text, sighting.key, entry, rulebook)
    some(_) if phrases.any(it => is_written_as(text, it.text())) => (Mark.right, copy text)
    some(phrase) if is_quoted => (Mark.doubtful, phrase.text())
    some(phrase) => (Mark.wrong, spaced_like(article[from..sighting.name_start], phrase))
  }

  wanted = if is_quoted {
    in_case_of(text, agreed)
  } else {
    fitted = in_case_of(text, fitted_between(article[..from], agreed, article[sighting.end..]))
    article[sighting.start..from] + fitted  // Another place's longer lead stays.
  }

  Meaning {
    place_id: candidate.place.listed.id,
    spelling: entry.spelling,
    area: entry.area,
    mark,
    wanted,
    is_quoted,
    other_name: candidate.other?.name,
  }
}

// An English name is only doubtful, since it may belong to a club or a firm.
fn judge_other(
  form: OtherForm,
  article: Str,
  sighting: Sighting,
  candidate: Candidate,
  rulebook: Rulebook,
) -> (Mark, Text) {
  (entry, before) = (candidate.place.listed.entry, article[..sighting.name_start])
  mark = if form.name.kind is :avoided { Mark.wrong } else { Mark.doubtful }
  match phrase_instead(candidate.reading.lead, entry, rulebook) {
    none => (mark, form.name_instead(entry, rulebook, follows_y_or_yr: ends_with_y_or_yr(before)))
    some(phrase) if candidate.reading.is_quoted() => (Mark.doubtful, phrase.text())
    some(phrase) => (mark, spaced_like(before[candidate.start..], phrase))
  }
}

// For a name with none of the paper's words in front. Grammar can change a name there too, so a
// changed form is only doubtful.
fn judge_alone(text: Str, key: Str, entry: Entry, rulebook: Rulebook) -> (Mark, Text) {
  form = forms_of(entry, rulebook).first_where(it => plain_keys(it.text).has(key))
    else return (:wrong, entry.spelling)
  agreed = if search_key(form.text) == key {
    form.text
  } else {
    split_y_or_yr(form.text)?.1 else form.text
  }

  if not is_written_as(text, agreed) { return (:wrong, agreed) }
  if form.origin is :as_listed { (:right, text) } else { (:doubtful, entry.spelling) }
}

// A correction keeps a line break, a tab or any other odd space that's in front of the name.
fn spaced_like(front: Str, phrase: Phrase) -> Text {
  spaces = unicode.split_where(front, c => not c.is_space())
  phrase.lead + (spaces.last_where(it => it is not "" | " ") else " ") + phrase.name
}

// A correction keeps the capitals of a headline, or of the start of a sentence.
fn in_case_of(text: Str, wanted: Str) -> Text {
  if unicode.upper(text) == text { return unicode.upper(wanted) }
  if starts_with_capital(text) { capitalized(wanted) } else { wanted }
}

// A mention begins and ends with a letter, so the apostrophe of Pentre' may be beside it already.
fn fitted_between(before: Str, wanted: Str, after: Str) -> Text {
  var fitted = wanted
  if tidy(leading_punctuation(after)).starts_with(trailing_punctuation(wanted)) {
    fitted = fitted.trim_suffix(trailing_punctuation(wanted))
  }

  if tidy(trailing_punctuation(before)).ends_with(leading_punctuation(wanted)) {
    fitted = fitted.trim_prefix(leading_punctuation(wanted))
  }

  fitted
}

// Goes through an article from the left, and decides which name to take where several overlap. The
// numbered steps are those in NOTES.md.
import ../share/forms { forms_of, Rulebook }
import ../share/spelling { is_written_as, search_key }
import ./leads { phrases_after }
import ./name_index { index_of }
import ./places { Listed }
import ./sightings { Candidate, Scan, Sighting }
import ./tokens { TokenNumber, tokens_of }

// The listed names and the other names in the article, each with the word in front of it.
pub fn sightings_in(article: Str, list: [Listed], rulebook: Rulebook) -> List<Sighting> {
  claim result.all(it => it.is_name_and_word(article, list, rulebook))

  var scan = Scan { article, tokens: tokens_of(article), index: index_of(list, rulebook) }
  var found = List<Sighting>(), at = TokenNumber(0)
  while at < scan.past_last_token() {
    if name_to_take(scan, at) is some(sighting) {
      scan.first_unused = sighting.next_token
      found.push(sighting)
    }

    at = max(at + 1, scan.first_unused)
  }

  found
}

// ## Which name wins

// The first step that applies decides which name, if any, begins with this token.
fn best_name(scan: Scan, at: TokenNumber) -> Sighting? {
  claim if result is some(sighting) {
    sighting.is_name_and_word(scan.article, scan.index.list, scan.index.rulebook)
  }

  listed = scan.name_at(:listed, at)

  // 1. An other name wins if it's longer than any listed one, unless it gives way.
  if other_name_beyond(scan, at, listed?.end else 0) is some(other) { return other }

  // 2. A listed name loses if it's only a misspelling of a right phrase.
  name = try listed
  if is_right_phrase_misread(scan, name) { return none }

  // 3. It also loses to a longer other name after its Y or Yr, as to Bala Lake in "Y Bala Lake".
  begins_with_y = name.next_token > at + 1 and scan.word(at).lower_ascii() is "y" | "yr"
  if begins_with_y and other_name_beyond(scan, at + 1, name.end) is not none { return none }

  name
}

// 4. The winner is still no name if it's the word in front of the next one. This step is apart from
// the rest since it uses them to find that next name.
fn name_to_take(scan: Scan, at: TokenNumber) -> Sighting? {
  claim if result is some(sighting) {
    sighting.is_name_and_word(scan.article, scan.index.list, scan.index.rulebook)
  }

  name = try best_name(scan, at)
  if is_word_for_next_name(scan, name) { none } else { name }
}

// ## What each step asks

// The other name that begins with this token and ends after this byte, unless it gives way.
fn other_name_beyond(scan: Scan, at: TokenNumber, byte: Int) -> Sighting? {
  other = try scan.name_at(:other, at, beyond: byte)
  if gives_way(scan, other) { none } else { other }
}

// Whatever other names the list has, "Dros Fangor" is a word and a name.
fn gives_way(scan: Scan, other: Sighting) -> Bool {
  // This leaves out any closing bracket.
  end = min(other.end, scan.token(other.next_token - 1).end)
  for later in other.first_token + 1..past_reach(scan, other) {
    is_inside = later < other.next_token
    if scan.name_at(:listed, later) is some(listed) {
      is_longer = listed.end - listed.name_start > end - other.name_start
      if is_inside and is_longer { return true }
      if not is_inside and has_in_lead(listed, other) { return true }
      if breaks_right_phrase(scan, other.name_start, end, listed) { return true }
    }

    if not is_inside and scan.name_at(:other, later) is some(next) and has_in_lead(next, other) {
      return true
    }
  }

  false
}

fn has_in_lead(name: Sighting, earlier: Sighting) -> Bool { name.start <= earlier.name_start }

// Whether a name between these bytes would be taken out of a right phrase for `listed`. It isn't if
// it has all of that phrase's name and reaches beyond the phrase, on either side.
fn breaks_right_phrase(scan: Scan, start: Int, end: Int, listed: Sighting) -> Bool {
  listed.candidates.any(it => {
    is_broken = if listed.end == end { it.start <= start } else { it.start < end < listed.end }
    is_broken and is_right_phrase(scan, it)
  })
}

// Spaces are ignored, so "Ar Fôn" fits Arfon. But that's not how Arfon is spelled, and it's just
// what the paper writes for Môn after ar.
fn is_right_phrase_misread(scan: Scan, whole: Sighting) -> Bool {
  for later in whole.first_token + 1..whole.next_token {
    part = scan.name_at(:listed, later) else continue
    is_right = part.end >= whole.end
      and part.candidates.any(it => it.start <= whole.name_start and is_right_phrase(scan, it))

    if is_right {
      forms = whole.candidates.flat_map(it => forms_of(it.place.listed.entry, scan.index.rulebook))
      return not forms.any(it => is_written_as(scan.article[whole.name_start..whole.end], it.text))
    }
  }

  false
}

// "Am Fangor" is a word and a name, though Am is a form of Gam. With a word of its own in front, as
// in "i Am Fangor", it's a name, unless the two only make up a longer word in a right phrase.
fn is_word_for_next_name(scan: Scan, name: Sighting) -> Bool {
  if not scan.index.leads.tokens.has(search_key(scan.word(name.next_token - 1))) { return false }
  has_word = name.start < name.name_start
  for later in name.next_token..past_reach(scan, name) {
    next = best_name(scan, later) else continue
    is_in_its_lead = next.candidates.any(it => {
      it.start <= name.start and (not has_word or is_right_phrase(scan, it))
    })

    if is_in_its_lead { return true }
  }

  false
}

// A name that begins with this token or a later one is too far on to have this one in its lead.
fn past_reach(scan: Scan, name: Sighting) -> TokenNumber {
  min(name.next_token + TokenNumber(scan.index.leads.most_tokens), scan.past_last_token())
}

fn is_right_phrase(scan: Scan, candidate: Candidate) -> Bool {
  phrases_after(candidate.reading.lead, candidate.place.listed.entry, scan.index.rulebook)
    .any(phrase => is_written_as(candidate.reading.text, phrase.text()))
}

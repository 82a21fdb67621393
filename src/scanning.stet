// Picks out the listed names and the other names in an article, each with the word in front of it.
import ../share/forms { forms_of, Rulebook }
import ../share/letters { starts_with_capital }
import ../share/spelling { before_ending, is_written_as, search_key }
import ./keys { token_key }
import ./leads { is_known_lead, phrases_after, Reading, readings_in_article, words_behind }
import ./name_index { Index, index_of, is_key_for, Kind }
import ./other_names { OtherForm }
import ./places { Listed }
import ./tokens { Token, tokens_of }

// Positions count bytes, and leave out an ending, so a correction can't touch it. It starts where
// the longest of its candidates' leads does.
pub data Sighting { start: Int, name_start: Int, end: Int, key: Text, candidates: List<Candidate> }

// A place that the name may mean. Each has its own reading, since a word may be known only from one
// place's exception. With no such word the lead is "", and `start` is the name's. `other` is
// there if the text is one of the place's other names.
pub data Candidate { listed: Frozen<Listed>, other: OtherForm?, start: Int, reading: Reading }

// All that it has in front of the name is a word that's known for this place, or nothing.
spec fn Candidate.is_before(
  self,
  name_start: Int,
  alone: Reading,
  article: Str,
  rulebook: Rulebook,
) -> Bool {
  @start == name_start
    or (is_known_lead(@reading.lead, @listed.entry, rulebook)
      and readings_in_article(article, @start, name_start, alone, @listed.entry, @other, rulebook)
        .has(@reading))
}

// Its text is a form or an other name of each of its places, which are all listed, after the word
// of one of them.
pub spec fn Sighting.is_name_and_word(
  self,
  article: Str,
  list: [Listed],
  rulebook: Rulebook,
) -> Bool {
  article.slice(@name_start, @end) is some(name)
    and search_key(name) == @key
    and @candidates.any(it => it.start == @start)
    and @candidates.all(it => {
      list.has(it.listed.value)
        and is_key_for(@key, it.listed.entry, it.other, rulebook)
        and it.is_before(
          @name_start,
          Reading { text: name, lead: "", key: @key },
          article,
          rulebook,
        )
    })
}

// An article, and what to look for in it.
type Scan { article: Str, tokens: List<Token>, index: Index }

pub fn sightings(article: Str, list: [Listed], rulebook: Rulebook) -> List<Sighting> {
  claim result.all(it => it.is_name_and_word(article, list, rulebook))

  scan = Scan { article, tokens: tokens_of(article), index: index_of(list, rulebook) }
  var found = List<Sighting>(), at = 0, first_unused = 0
  while at < scan.tokens.size {
    if scan.sighting_at(first_unused, at) is some((sighting, next)) {
      found.push(sighting)
      first_unused = next
    }

    at = max(at + 1, first_unused)
  }

  found
}

// The name that begins with this token, and the position of the token after it.
fn Scan.sighting_at(self, first_unused: Int, at: Int) -> (Sighting, Int)? {
  claim if result is some((sighting, _)) { sighting.is_name_and_word(@article, @index.list, @index.rulebook) }

  (sighting, next) = try @either_name_at(first_unused, at)
  if @is_word_for_next_name(sighting, first_unused, next) { none } else { (sighting, next) }
}

// "Am Fangor" is a word and a name, though Am is a form of Gam. With a word of its own in front, as
// in "i Am Fangor", it's a name, unless the two only make up a longer word in a right phrase.
fn Scan.is_word_for_next_name(self, sighting: Sighting, first_unused: Int, next: Int) -> Bool {
  last = @tokens[next - 1]
  if not @index.leads.tokens.has(search_key(@article[last.start..last.end])) { return false }
  has_word = sighting.start < sighting.name_start
  for later in next..min(next + @index.leads.most_tokens, @tokens.size) {
    (following, _) = @either_name_at(first_unused, later) else continue
    is_in_its_lead = following.candidates.any(it => {
      it.start <= sighting.start and (not has_word or @is_right_phrase(it))
    })

    if is_in_its_lead { return true }
  }

  false
}

// An other name is only taken if it's longer than any listed one.
fn Scan.either_name_at(self, first_unused: Int, at: Int) -> (Sighting, Int)? {
  claim if result is some((sighting, _)) { sighting.is_name_and_word(@article, @index.list, @index.rulebook) }

  listed = @name_at(:listed, first_unused, at)
  if @name_at(:other, first_unused, at, longer_than: listed?.0.end else 0) is some((other, after))
      and not @gives_way(other, first_unused, at, after) {
    return (other, after)
  }

  (sighting, next) = try listed
  is_passed_over = @is_word_and_name(sighting, first_unused, at, next)
    or @is_cut_short(sighting, first_unused, at, next)
  if is_passed_over { none } else { (sighting, next) }
}

// A longer other name begins after its Y or Yr, as Bala Lake does in "Y Bala Lake".
fn Scan.is_cut_short(self, listed: Sighting, first_unused: Int, at: Int, next: Int) -> Bool {
  next > at + 1
    and @article[@tokens[at].start..@tokens[at].end].lower_ascii() is "y" | "yr"
    and @name_at(:other, first_unused, at + 1, longer_than: listed.end) is some((other, after))
    and not @gives_way(other, first_unused, at + 1, after)
}

fn Scan.name_at(self, kind: Kind, first_unused: Int, at: Int, longer_than: Int = 0) -> (Sighting, Int)? {
  claim if result is some((sighting, _)) { sighting.is_name_and_word(@article, @index.list, @index.rulebook) }

  (letters_end, next) = try @longest_name(kind, at)
  if letters_end <= longer_than { return none }
  name_start = @tokens[at].start
  end = if kind is :other { past_own_bracket(@article, name_start, letters_end) } else { letters_end }
  key = search_key(@article[name_start..end])
  alone = Reading { text: @article[name_start..end], lead: "", key }
  candidates = @index.places_with(kind, key)
    .map(((listed, other)) => @candidate(listed, other, alone, first_unused, at))
  start = try candidates.map(it => it.start).min()
  (Sighting { start, name_start, end, key, candidates }, next)
}

// Correcting Newport (Gwent) mustn't leave its closing bracket behind.
fn past_own_bracket(article: Str, start: Int, end: Int) -> Int {
  name = article[start..end]
  is_closed = [("(", ")"), ("[", "]")].any(((opening, closing)) => {
    article[end..].starts_with(closing) and name.count(opening) > name.count(closing)
  })

  if is_closed { end + 1 } else { end }
}

// Spaces are ignored, so "Ar Fôn" fits Arfon. But that's not how Arfon is spelled, and it's just
// what the paper writes for Môn after ar.
fn Scan.is_word_and_name(self, whole: Sighting, first_unused: Int, at: Int, next: Int) -> Bool {
  for later in at + 1..next {
    (part, _) = @name_at(:listed, first_unused, later) else continue
    is_right = part.end >= whole.end
      and part.candidates.any(it => { it.start <= whole.name_start and @is_right_phrase(it) })

    if is_right {
      forms = whole.candidates.flat_map(it => forms_of(it.listed.entry, @index.rulebook))
      return not forms.any(it => is_written_as(@article[whole.name_start..whole.end], it.text))
    }
  }

  false
}

fn Scan.is_right_phrase(self, candidate: Candidate) -> Bool {
  phrases_after(candidate.reading.lead, candidate.listed.entry, @index.rulebook)
    .any(phrase => is_written_as(candidate.reading.text, phrase.text()))
}

// Whatever other names the list has, "Dros Fangor" is a word and a name. So one isn't taken if it's
// only the word in front of a name, or if a longer listed name begins inside it. Nor is it taken
// out of a right phrase, unless it has all of that phrase's name and reaches beyond the phrase.
fn Scan.gives_way(self, other: Sighting, first_unused: Int, at: Int, next: Int) -> Bool {
  end = min(other.end, @tokens[next - 1].end)  // This leaves out any closing bracket.
  for later in at + 1..min(next + @index.leads.most_tokens, @tokens.size) {
    listed = @name_at(:listed, first_unused, later)
    if later >= next {
      if listed is some((part, _)) and part.start <= other.name_start { return true }
      following = @name_at(:other, first_unused, later)
      if following is some((part, _)) and part.start <= other.name_start { return true }
    }

    (part, _) = listed else continue
    if later < next and part.end - part.name_start > end - other.name_start { return true }
    breaks_a_phrase = part.candidates.any(it => {
      is_broken = if part.end == end {
        it.start <= other.name_start
      } else {
        it.start < end < part.end
      }

      is_broken and @is_right_phrase(it)
    })

    if breaks_a_phrase { return true }
  }

  false
}

// Where the longest name that begins with this token ends, and the position of the next token.
// Without a capital, porth is just a gate.
fn Scan.longest_name(self, kind: Kind, at: Int) -> (Int, Int)? {
  if not starts_with_capital(@article[@tokens[at].start..@tokens[at].end]) { return none }
  longest_key = @index.longest_key(kind)
  var key = "", longest: (Int, Int)? = none
  for i in at..@tokens.size {
    token = @tokens[i]
    if i > at {
      if token.starts_paragraph or key.size >= longest_key { break }
      key.add(token.punctuation)
    }

    word = @article[token.start..token.end]
    if before_ending(word) is some(stem) and @index.is_name(kind, key + token_key(stem), stem) {
      longest = (token.start + stem.size, i + 1)
    }

    key.add(token_key(word))
    if @index.is_name(kind, key, word) { longest = (token.end, i + 1) }
  }

  longest
}

// Finds the longest lead in front of the name that has this key, and begins with this token. A lead
// has any punctuation in it but opening marks, so it doesn't reach over a full stop.
fn Scan.candidate(
  self,
  listed: Frozen<Listed>,
  other: OtherForm?,
  alone: Reading,
  first_unused: Int,
  at: Int,
) -> Candidate {
  claim result.listed == listed and result.other == other
  claim result.is_before(@tokens[at].start, alone, @article, @index.rulebook)

  name_start = @tokens[at].start
  var start = name_start, longest = alone
  for i in reverse first_unused..at {
    invariant Candidate { listed, other, start, reading: longest }.is_before(
      name_start, alone, @article, @index.rulebook,
    )

    if @tokens[i + 1].starts_paragraph { break }
    from = @tokens[i].start
    readings =
      readings_in_article(@article, from, name_start, alone, listed.entry, other, @index.rulebook)
    if readings.all(it => it.lead.size > @index.leads.most_bytes) { break }
    for reading in readings {
      if words_behind(reading.lead, listed.entry, @index.rulebook).is_empty() { continue }
      start = from
      longest = reading
    }
  }

  Candidate { listed, other, start, reading: longest }
}

// Finds the name that begins at one token of an article, with the word in front of it. Where two
// such names overlap, scanning.stet decides between them.
import ../share/forms { Rulebook }
import ../share/letters { starts_with_capital }
import ../share/spelling { before_ending, search_key }
import ./keys { token_key }
import ./leads { is_known_lead, Reading, readings_in_article, words_behind }
import ./name_index { Index, is_key_for, Kind, Sought }
import ./other_names { OtherForm }
import ./places { Listed }
import ./tokens { Token, TokenNumber }

// A name in the article, and the places that it may mean. Positions count bytes, and leave out an
// ending, so a correction can't touch it. It starts where the longest of its candidates' leads
// does, but `first_token` is the name's own.
pub data Sighting {
  start: Int,
  name_start: Int,
  end: Int,
  first_token: TokenNumber,
  next_token: TokenNumber,
  key: Text,
  candidates: List<Candidate>,
}

// A place that the name may mean. Each has its own reading, since a word may be known only from one
// place's exception. With no such word the lead is "", and `start` is the name's. `other` is
// there if the text is one of the place's other names.
pub data Candidate { place: Frozen<Sought>, other: OtherForm?, start: Int, reading: Reading }

// Its text is a form or an other name of each of its places, which are all listed, after the word
// of one of them.
pub spec fn Sighting.is_name_and_word(
  self,
  article: Str,
  list: [Listed],
  rulebook: Rulebook,
) -> Bool {
  article.slice(@name_start, @end) is some(name)
    and search_key(name) == @key
    and @candidates.any(it => it.start == @start)
    and @candidates.all(it => {
      list.has(it.place.listed)
        and is_key_for(@key, it.place.listed.entry, it.other, rulebook)
        and it.is_before(
          @name_start,
          Reading { text: name, lead: "", key: @key },
          article,
          rulebook,
        )
    })
}

// All that it has in front of the name is a word that's known for this place, or nothing.
spec fn Candidate.is_before(
  self,
  name_start: Int,
  alone: Reading,
  article: Str,
  rulebook: Rulebook,
) -> Bool {
  @start == name_start
    or (is_known_lead(@reading.lead, @place.listed.entry, rulebook)
      and readings_in_article(
        article, @start, name_start, alone, @place.listed.entry, @other, rulebook,
      ).has(@reading))
}

// An article that's being read from the left. The tokens before `first_unused` belong to names that
// have been taken, or come before those, so no lead reaches back into them.
pub data Scan { article: Str, tokens: List<Token>, index: Index, first_unused: TokenNumber = 0 }

pub fn Scan.token(self, number: TokenNumber) -> read Token { @tokens[Int(number)] }

pub fn Scan.word(self, number: TokenNumber) -> Str {
  @article[@token(number).start..@token(number).end]
}

pub fn Scan.past_last_token(self) -> TokenNumber { TokenNumber(@tokens.size) }

// The longest name of this kind that begins with this token. It's none unless its letters end after
// the byte `beyond`.
pub fn Scan.name_at(self, kind: Kind, first_token: TokenNumber, beyond: Int = 0) -> Sighting? {
  claim if result is some(sighting) {
    sighting.is_name_and_word(@article, @index.list, @index.rulebook)
  }

  NameEnd { letters_end, next_token } = try @longest_name(kind, first_token)
  if letters_end <= beyond { return none }
  name_start = @token(first_token).start
  end = match kind {
    :listed => letters_end
    :other => past_own_bracket(@article, name_start, letters_end)
  }

  name = @article[name_start..end]
  alone = Reading { text: name, lead: "", key: search_key(name) }
  candidates = @index.places_with(kind, alone.key)
    .map(((place, other)) => @candidate(place, other, alone, first_token))
  start = try candidates.map(it => it.start).min()
  Sighting { start, name_start, end, first_token, next_token, key: alone.key, candidates }
}

data NameEnd { letters_end: Int, next_token: TokenNumber }

// Without a capital, porth is just a gate.
fn Scan.longest_name(self, kind: Kind, first_token: TokenNumber) -> NameEnd? {
  if not starts_with_capital(@word(first_token)) { return none }
  var key = "", longest: NameEnd? = none
  for number in first_token..@past_last_token() {
    token = @token(number)
    if number > first_token {
      if token.starts_paragraph or key.size >= @index.longest_key(kind) { break }
      key.add(token.punctuation)
    }

    word = @word(number)
    if before_ending(word) is some(stem) and @index.is_name(kind, key + token_key(stem), stem) {
      longest = NameEnd { letters_end: token.start + stem.size, next_token: number + 1 }
    }

    key.add(token_key(word))
    if @index.is_name(kind, key, word) {
      longest = NameEnd { letters_end: token.end, next_token: number + 1 }
    }
  }

  longest
}

// Correcting Newport (Gwent) mustn't leave its closing bracket behind.
fn past_own_bracket(article: Str, start: Int, end: Int) -> Int {
  name = article[start..end]
  is_closed = [("(", ")"), ("[", "]")].any(((opening, closing)) => {
    article[end..].starts_with(closing) and name.count(opening) > name.count(closing)
  })

  if is_closed { end + 1 } else { end }
}

// Finds the longest lead that's known for this place, in front of the name that begins with this
// token. A lead has any punctuation in it but opening marks, so it doesn't reach over a full stop.
fn Scan.candidate(
  self,
  place: Frozen<Sought>,
  other: OtherForm?,
  alone: Reading,
  first_token: TokenNumber,
) -> Candidate {
  claim result.place == place and result.other == other
  claim result.is_before(@token(first_token).start, alone, @article, @index.rulebook)

  (entry, rulebook, name_start) = (place.listed.entry, @index.rulebook, @token(first_token).start)
  var start = name_start, longest = alone
  for number in reverse @first_unused..first_token {
    invariant Candidate { place, other, start, reading: longest }.is_before(
      name_start, alone, @article, rulebook,
    )

    if @token(number + 1).starts_paragraph { break }
    from = @token(number).start
    readings = readings_in_article(@article, from, name_start, alone, entry, other, rulebook)
    if readings.all(it => it.lead.size > @index.leads.most_bytes) { break }
    for reading in readings {
      if not @index.leads.texts.has(reading.lead) { continue }  // This is the quicker test.
      if words_behind(reading.lead, entry, rulebook).is_empty() { continue }
      start = from
      longest = reading
    }
  }

  Candidate { place, other, start, reading: longest }
}

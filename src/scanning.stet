// Picks out the listed names and the other names in an article, each with the word in front of it.
import unicode
import ../share/entries { Entry }
import ../share/forms { forms_of, Rulebook }
import ../share/letters { starts_with_capital }
import ../share/spelling { before_ending, is_written_as, search_key, without_punctuation_around }
import ./keys { forms_sought, keys_of_every_form, plain_and_punctuated_keys, token_key }
import ./leads { is_known_lead, phrases_after, Reading, readings_in_article, words_behind }
import ./near_misses
import ./other_names { other_forms, OtherForm }
import ./places { Listed }
import ./tokens { Token, tokens_of }

// Positions count bytes, and leave out an ending, so a correction can't touch it. It starts where
// the longest of its candidates' leads does.
pub data Sighting { start: Int, name_start: Int, end: Int, key: Text, candidates: List<Candidate> }

// A place that the name may mean. Each has its own reading, since a word may be known only from one
// place's exception. With no such word the lead is "", and `start` is the name's. `other` is
// there if the text is one of the place's other names.
pub data Candidate { listed: Frozen<Listed>, other: OtherForm?, start: Int, reading: Reading }

// The key is one of the place's own forms, or of the other name that it's said to be.
spec fn is_key_for(key: Str, entry: Entry, other: OtherForm?, rulebook: Rulebook) -> Bool {
  match other {
    none => keys_of_every_form(entry, rulebook).has(key)
    some(form) =>
      other_forms(entry, rulebook).has(form) and plain_and_punctuated_keys(form.text).has(key)
  }
}

// All that it has in front of the name is a word that's known for this place, or nothing.
spec fn Candidate.is_before(
  self,
  name_start: Int,
  alone: Reading,
  article: Str,
  rulebook: Rulebook,
) -> Bool {
  @start == name_start
    or (is_known_lead(@reading.lead, @listed.entry, rulebook)
      and readings_in_article(article, @start, name_start, alone, @listed.entry, @other, rulebook)
        .has(@reading))
}

// Its text is a form or an other name of each of its places, which are all listed, after the word
// of one of them.
pub spec fn Sighting.is_name_and_word(
  self,
  article: Str,
  list: [Listed],
  rulebook: Rulebook,
) -> Bool {
  article.slice(@name_start, @end) is some(name)
    and search_key(name) == @key
    and @candidates.any(it => it.start == @start)
    and @candidates.all(it => {
      list.has(it.listed.value)
        and is_key_for(@key, it.listed.entry, it.other, rulebook)
        and it.is_before(
          @name_start,
          Reading { text: name, lead: "", key: @key },
          article,
          rulebook,
        )
    })
}

// The two kinds of name are looked for apart, so that other names can't alter how a listed one is
// read.
type Sought = listed | other

// `names` has the positions in the list of each key's names, and `others` has those of its other
// names, in order. `lead_starts` has the key of each lead's first word, and `lead_tokens` those of
// all its words. The sizes say when to stop looking.
data Index {
  names: Map<Text, List<Int>>,
  others: Map<Text, List<(Int, OtherForm)>>,
  lead_starts: Set<Text>,
  lead_tokens: Set<Text>,
  longest_key: Int,
  longest_other_key: Int,
  longest_lead: Int,
  most_lead_tokens: Int,
}

// An article, and what to look for in it. `shared` is the list again, so that a place isn't copied
// for each time that it's named.
type Scan {
  article: Str,
  tokens: List<Token>,
  list: [Listed],
  shared: List<Frozen<Listed>>,
  index: Index,
  rulebook: read Rulebook,
}
  claim @index.is_of(@list, @rulebook)
  claim @shared.size == @list.size and every i, listed in @list { @shared[i].value == listed }

spec fn Index.is_of(self, list: [Listed], rulebook: Rulebook) -> Bool {
  are_others_of(@others, list, rulebook) and every key, positions in @names {
    every i in positions {
      0 <= i < list.size and keys_of_every_form(list[i].entry, rulebook).has(key)
    }
  }
}

spec fn are_others_of(
  others: Map<Text, List<(Int, OtherForm)>>,
  list: [Listed],
  rulebook: Rulebook,
) -> Bool {
  every key, forms in others {
    forms.all(((i, form)) => 0 <= i < list.size and is_key_for(key, list[i].entry, form, rulebook))
  }
}

pub fn sightings(article: Str, list: [Listed], rulebook: Rulebook) -> List<Sighting> {
  claim result.all(it => it.is_name_and_word(article, list, rulebook))

  (tokens, index) = (tokens_of(article), index_of(list, rulebook))
  shared = list.map(listed => Frozen.of(listed))
  scan = Scan { article, tokens, list, shared, index, rulebook }
  var found = List<Sighting>(), at = 0, first_unused = 0
  while at < scan.tokens.size {
    if scan.sighting_at(first_unused, at) is some((sighting, next)) {
      found.push(sighting)
      first_unused = next
    }

    at = max(at + 1, first_unused)
  }

  found
}

// The name that begins with this token, and the position of the token after it.
fn Scan.sighting_at(self, first_unused: Int, at: Int) -> (Sighting, Int)? {
  claim if result is some((sighting, _)) { sighting.is_name_and_word(@article, @list, @rulebook) }

  (sighting, next) = try @either_name_at(first_unused, at)
  if @is_word_for_next_name(sighting, first_unused, next) { none } else { (sighting, next) }
}

// "Am Fangor" is a word and a name, though Am is a form of Gam. With a word of its own in front, as
// in "i Am Fangor", it's a name, unless the two only make up a longer word in a right phrase.
fn Scan.is_word_for_next_name(self, sighting: Sighting, first_unused: Int, next: Int) -> Bool {
  last = @tokens[next - 1]
  if not @index.lead_tokens.has(search_key(@article[last.start..last.end])) { return false }
  has_word = sighting.start < sighting.name_start
  for later in next..min(next + @index.most_lead_tokens, @tokens.size) {
    (following, _) = @either_name_at(first_unused, later) else continue
    is_in_its_lead = following.candidates.any(it => {
      it.start <= sighting.start and (not has_word or @is_right_phrase(it))
    })

    if is_in_its_lead { return true }
  }

  false
}

// An other name is only taken if it's longer than any listed one.
fn Scan.either_name_at(self, first_unused: Int, at: Int) -> (Sighting, Int)? {
  claim if result is some((sighting, _)) { sighting.is_name_and_word(@article, @list, @rulebook) }

  listed = @name_at(first_unused, at)
  if @other_name_at(first_unused, at, longer_than: listed?.0.end else 0) is some((other, after))
      and not @gives_way(other, first_unused, at, after) {
    return (other, after)
  }

  (sighting, next) = try listed
  is_passed_over = @is_word_and_name(sighting, first_unused, at, next)
    or @is_cut_short(sighting, first_unused, at, next)
  if is_passed_over { none } else { (sighting, next) }
}

// A longer other name begins after its Y or Yr, as Bala Lake does in "Y Bala Lake".
fn Scan.is_cut_short(self, listed: Sighting, first_unused: Int, at: Int, next: Int) -> Bool {
  next > at + 1
    and @article[@tokens[at].start..@tokens[at].end].lower_ascii() is "y" | "yr"
    and @other_name_at(first_unused, at + 1, longer_than: listed.end) is some((other, after))
    and not @gives_way(other, first_unused, at + 1, after)
}

fn Scan.name_at(self, first_unused: Int, at: Int) -> (Sighting, Int)? {
  claim if result is some((sighting, _)) { sighting.is_name_and_word(@article, @list, @rulebook) }

  (end, next) = try @longest_name(:listed, at)
  name_start = @tokens[at].start
  key = search_key(@article[name_start..end])
  alone = Reading { text: @article[name_start..end], lead: "", key }
  candidates =
    (try @index.names.get(key)).map(i => @candidate(@shared[i], none, alone, first_unused, at))
  start = try candidates.map(it => it.start).min()
  (Sighting { start, name_start, end, key, candidates }, next)
}

fn Scan.other_name_at(self, first_unused: Int, at: Int, longer_than: Int) -> (Sighting, Int)? {
  claim if result is some((sighting, _)) { sighting.is_name_and_word(@article, @list, @rulebook) }

  (letters_end, next) = try @longest_name(:other, at)
  if letters_end <= longer_than { return none }
  name_start = @tokens[at].start
  end = past_own_bracket(@article, name_start, letters_end)
  key = search_key(@article[name_start..end])
  alone = Reading { text: @article[name_start..end], lead: "", key }
  candidates = first_for_each_place(try @index.others.get(key))
    .map(((i, form)) => @candidate(@shared[i], form, alone, first_unused, at))
  start = try candidates.map(it => it.start).min()
  (Sighting { start, name_start, end, key, candidates }, next)
}

fn first_for_each_place(forms: [(Int, OtherForm)]) -> List<(Int, OtherForm)> {
  claim result.all(it => forms.has(it))

  var firsts = List<(Int, OtherForm)>()
  for it in forms {
    if firsts.last()?.0 != it.0 { firsts.push(it) }
  }

  firsts
}

// Correcting Newport (Gwent) mustn't leave its closing bracket behind.
fn past_own_bracket(article: Str, start: Int, end: Int) -> Int {
  name = article[start..end]
  is_closed = [("(", ")"), ("[", "]")].any(((opening, closing)) => {
    article[end..].starts_with(closing) and name.count(opening) > name.count(closing)
  })

  if is_closed { end + 1 } else { end }
}

// Spaces are ignored, so "Ar Fôn" fits Arfon. But that's not how Arfon is spelled, and it's just
// what the paper writes for Môn after ar.
fn Scan.is_word_and_name(self, whole: Sighting, first_unused: Int, at: Int, next: Int) -> Bool {
  for later in at + 1..next {
    (part, _) = @name_at(first_unused, later) else continue
    is_right = part.end >= whole.end
      and part.candidates.any(it => { it.start <= whole.name_start and @is_right_phrase(it) })

    if is_right {
      forms = whole.candidates.flat_map(it => forms_of(it.listed.entry, @rulebook))
      return not forms.any(it => is_written_as(@article[whole.name_start..whole.end], it.text))
    }
  }

  false
}

fn Scan.is_right_phrase(self, candidate: Candidate) -> Bool {
  phrases_after(candidate.reading.lead, candidate.listed.entry, @rulebook)
    .any(phrase => is_written_as(candidate.reading.text, phrase.text()))
}

// Whatever other names the list has, "Dros Fangor" is a word and a name. So one isn't taken if it's
// only the word in front of a name, or if a longer listed name begins inside it. Nor is it taken
// out of a right phrase, unless it has all of that phrase's name and reaches beyond the phrase.
fn Scan.gives_way(self, other: Sighting, first_unused: Int, at: Int, next: Int) -> Bool {
  end = min(other.end, @tokens[next - 1].end)  // This leaves out any closing bracket.
  for later in at + 1..min(next + @index.most_lead_tokens, @tokens.size) {
    listed = @name_at(first_unused, later)
    if later >= next {
      if listed is some((part, _)) and part.start <= other.name_start { return true }
      following = @other_name_at(first_unused, later, longer_than: 0)
      if following is some((part, _)) and part.start <= other.name_start { return true }
    }

    (part, _) = listed else continue
    if later < next and part.end - part.name_start > end - other.name_start { return true }
    breaks_a_phrase = part.candidates.any(it => {
      is_broken = if part.end == end {
        it.start <= other.name_start
      } else {
        it.start < end < part.end
      }

      is_broken and @is_right_phrase(it)
    })

    if breaks_a_phrase { return true }
  }

  false
}

fn index_of(list: [Listed], rulebook: Rulebook) -> Index {
  claim result.is_of(list, rulebook)

  var names = Map<Text, List<Int>>(), leads = rulebook.triggers.flat_map(it => it.leads())
  for i, listed in list {
    for key in Set.of(keys_of_every_form(listed.entry, rulebook)) {
      names.get_or_insert(key, []).push(i)
    }

    for it in listed.entry.word_exceptions { leads.append(it.leads()) }
  }

  others = others_by_key(list, rulebook)
  token_keys =
    Set.of(leads).keys().map(lead => tokens_of(lead).map(it => search_key(lead[it.start..it.end])))
  Index {
    lead_starts: Set.of(leads.map(lead => search_key(lead.cut(' ').0))),
    lead_tokens: Set.of(token_keys.flat_map(keys => keys)),
    longest_key: names.keys().map(key => key.size).max() else 0,
    longest_other_key: others.keys().map(key => key.size).max() else 0,
    longest_lead: leads.map(lead => lead.size).max() else 0,
    most_lead_tokens: token_keys.map(keys => keys.size).max() else 0,
    names,
    others,
  }
}

fn others_by_key(list: [Listed], rulebook: Rulebook) -> Map<Text, List<(Int, OtherForm)>> {
  claim are_others_of(result, list, rulebook)

  var others = Map<Text, List<(Int, OtherForm)>>()
  for i, listed in list {
    for form in other_forms(listed.entry, rulebook) {
      for key in plain_and_punctuated_keys(form.text) {
        others.get_or_insert(key, []).push((i, form))
      }
    }
  }

  others
}

// Where the longest name that begins with this token ends, and the position of the next token.
// Without a capital, porth is just a gate.
fn Scan.longest_name(self, sought: Sought, at: Int) -> (Int, Int)? {
  if not starts_with_capital(@article[@tokens[at].start..@tokens[at].end]) { return none }
  longest_key = if sought is :listed { @index.longest_key } else { @index.longest_other_key }
  var key = "", longest: (Int, Int)? = none
  for i in at..@tokens.size {
    token = @tokens[i]
    if i > at {
      if token.starts_paragraph or key.size >= longest_key { break }
      key.add(token.punctuation)
    }

    word = @article[token.start..token.end]
    if before_ending(word) is some(stem) and @ends_name(sought, key + token_key(stem), stem) {
      longest = (token.start + stem.size, i + 1)
    }

    key.add(token_key(word))
    if @ends_name(sought, key, word) { longest = (token.end, i + 1) }
  }

  longest
}

// Whether the text with this key and this last word is a name. Spaces and apostrophes are ignored,
// but "Môn a" isn't Mona, nor is "Cae'r" Caer: an ending or one of the paper's words is only part
// of a name that's listed with it apart.
fn Scan.ends_name(self, sought: Sought, key: Str, last_word: Str) -> Bool {
  is_known = if sought is :listed { @index.names.has(key) } else { @index.others.has(key) }
  if not is_known { return false }
  if before_ending(last_word) is none and not @index.lead_starts.has(search_key(last_word)) {
    return true
  }

  last = last_part(last_word)
  match sought {
    :listed => @index.names[key].any(i => {
      forms_sought(@list[i].entry, @rulebook).any(form => last_part(form) == last)
    })
    :other => @index.others[key].any(((_, form)) => last_part(form.text) == last)
  }
}

// The key of what follows the last space, hyphen or apostrophe that's inside the text.
fn last_part(text: Str) -> Text {
  search_key(unicode.split_suffix_where(without_punctuation_around(text), unicode.is_word_char).1)
}

// Finds the longest lead in front of the name that has this key, and begins with this token. A lead
// has any punctuation in it but opening marks, so it doesn't reach over a full stop.
fn Scan.candidate(
  self,
  listed: Frozen<Listed>,
  other: OtherForm?,
  alone: Reading,
  first_unused: Int,
  at: Int,
) -> Candidate {
  claim result.listed == listed and result.other == other
  claim result.is_before(@tokens[at].start, alone, @article, @rulebook)

  name_start = @tokens[at].start
  var start = name_start, longest = alone
  for i in reverse first_unused..at {
    invariant Candidate { listed, other, start, reading: longest }.is_before(
      name_start, alone, @article, @rulebook,
    )

    if @tokens[i + 1].starts_paragraph { break }
    from = @tokens[i].start
    readings =
      readings_in_article(@article, from, name_start, alone, listed.entry, other, @rulebook)
    if readings.all(it => it.lead.size > @index.longest_lead) { break }
    for reading in readings {
      if words_behind(reading.lead, listed.entry, @rulebook).is_empty() { continue }
      start = from
      longest = reading
    }
  }

  Candidate { listed, other, start, reading: longest }
}

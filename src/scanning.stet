// Picks out the listed names in an article, each with the word in front of it.
import unicode
import ../share/forms { Rulebook }
import ../share/letters { starts_with_capital }
import ../share/spelling { before_ending, search_key }
import ../share/triggers { word_key }
import ./near_misses { overruled_keys }
import ./places { Listed }
import ./tracing { forms_of, is_written_as, keys_of, phrases_after, words_behind }

// Positions count bytes, and leave out an ending, so a correction can't touch it. `lead` is "" if
// the word in front isn't one of the paper's.
pub data Sighting { start: Int, end: Int, lead: Text, key: Text, names: List<Listed> }

// `is_joined` says that only a space or a line break comes between it and the word before.
data Token { start: Int, end: Int, is_joined: Bool }

// A name that takes up `length` tokens, or all of them but an ending.
data Fit { length: Int, end: Int, key: Text }

// The longest name and the longest lead that are looked for, in words.
const max_name_words = 10
const max_lead_words = 4

// An article, and what to look for in it. `index` has the positions in `list` of each key's names.
data Scan {
  article: Str,
  tokens: List<Token>,
  list: [Listed],
  index: Map<Text, List<Int>>,
  rulebook: read Rulebook,
}

pub fn sightings(article: Str, list: [Listed], rulebook: Rulebook) -> List<Sighting> {
  (tokens, index) = (tokens_of(article), index_of(list, rulebook))
  scan = Scan { article, tokens, list, index, rulebook }
  var found = List<Sighting>(), at = 0, first_unused = 0
  while at < scan.tokens.size {
    if scan.name_at(first_unused, at) is some((sighting, next))
        and not scan.is_word_and_name(sighting, first_unused, at, next) {
      found.push(sighting)
      first_unused = next
    }

    at = max(at + 1, first_unused)
  }

  found
}

// The name that begins with this token, and the position of the token after it.
fn Scan.name_at(self, first_unused: Int, at: Int) -> (Sighting, Int)? {
  Fit { length, end, key } = try longest_name(@article, @tokens[at..], @index)
  names = @index[key].map(i => copy @list[i])
  (start, lead) = lead_before(@article, @tokens[first_unused..=at], names, @rulebook)
  (Sighting { start, end, lead, key, names }, at + length)
}

// Spaces are ignored, so "Ar Fôn" fits Arfon. But that's not how Arfon is spelled, and it's just
// what the paper writes for Môn after ar.
fn Scan.is_word_and_name(self, whole: Sighting, first_unused: Int, at: Int, next: Int) -> Bool {
  name_start = @tokens[at].start
  for later in at + 1..next {
    (part, _) = @name_at(first_unused, later) else continue
    if part.start > name_start or part.end < whole.end { continue }
    phrases = part.names.flat_map(it => phrases_after(part.lead, it.entry, @rulebook))
    if phrases.any(it => is_written_as(@article[part.start..part.end], it.text())) {
      forms = whole.names.flat_map(it => forms_of(it.entry, @rulebook))
      return not forms.any(it => is_written_as(@article[name_start..whole.end], it.text))
    }
  }

  false
}

// A form that an exception rules out is indexed too, since that's a mistake worth catching.
fn index_of(list: [Listed], rulebook: Rulebook) -> Map<Text, List<Int>> {
  var index = Map<Text, List<Int>>()
  for i, listed in list {
    keys = forms_of(listed.entry, rulebook).flat_map(form => keys_of(form.text))
    for key in Set.of(keys + overruled_keys(listed.entry, rulebook)) {
      index.get_or_insert(key, []).push(i)
    }
  }

  index
}

// The longest name that these words begin with. Without a capital, porth is just a gate.
fn longest_name(article: Str, tokens: [Token], index: Map<Text, List<Int>>) -> Fit? {
  if not starts_with_capital(article[tokens[0].start..tokens[0].end]) { return none }
  var key = "", longest: Fit? = none
  for i, token in tokens[..min(tokens.size, max_name_words)] {
    if i > 0 and not token.is_joined { break }
    word = article[token.start..token.end]
    if before_ending(word) is some(stem) {
      fit = Fit { length: i + 1, end: token.start + stem.size, key: key + search_key(stem) }
      if index.has(fit.key) { longest = fit }
    }

    key.add(search_key(word))
    if index.has(key) { longest = Fit { length: i + 1, end: token.end, key } }
  }

  longest
}

// The last token is the name's first word. This gives the longest lead, and where that starts.
fn lead_before(article: Str, tokens: [Token], names: [Listed], rulebook: Rulebook) -> (Int, Text) {
  name_start = tokens[tokens.size - 1].start
  var longest = (name_start, Text(""))
  for i in reverse max(0, tokens.size - 1 - max_lead_words)..tokens.size - 1 {
    if not tokens[i + 1].is_joined { break }
    lead = word_key(article[tokens[i].start..name_start])
    if names.any(it => not words_behind(lead, it.entry, rulebook).is_empty()) {
      longest = (tokens[i].start, lead)
    }
  }

  longest
}

// A hyphen or an apostrophe between letters is part of the word, as in Pen-y-groes and i'r.
fn tokens_of(article: Str) -> List<Token> {
  var tokens = List<Token>()
  for (at, c) in unicode.char_indices(article) {
    if not unicode.is_word_char(c) { continue }
    end = at + "{c}".size
    gap = article[tokens.last()?.end else 0..at]
    if not tokens.is_empty() and gap is "" | "-" | "‑" | "'" | "’" | "\u{ad}" {
      tokens[tokens.size - 1].end = end
    } else {
      is_joined = unicode.trim(gap).is_empty() and gap.count("\n") <= 1
      tokens.push(Token { start: at, end, is_joined })
    }
  }

  tokens
}

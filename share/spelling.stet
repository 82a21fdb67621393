// How Welsh text is tidied, compared and sorted.
import text_search
import unicode
import ./letters { capitalized }

// These pairs are single letters of the Welsh alphabet.
pub const digraphs: [Str] = ["ch", "dd", "ff", "ng", "ll", "ph", "rh", "th"]

// Pasted text brings curly apostrophes, odd hyphens and spaces, and accents that are separate
// characters. This gives each of them one form.
pub fn tidy(text: Str) -> Text {
  var visible = ""
  for c in text.chars {
    if unicode.is_default_ignorable(c) { continue }
    visible.push_char(if c is '\u{2010}' | '\u{2011}' { '-' } else { c })
  }

  unicode.nfc(unicode.words(visible).join(" ")).replace("’", "'")
}

// Two spellings have the same key if they differ only in capitals, accents, spaces or punctuation,
// as Pen-y-groes and PENYGROES do.
pub fn search_key(text: Str) -> Text {
  var key = ""
  for c in text_search.fold(text).chars {
    if is_letter_or_numeral(c) { key.push_char(c) }
  }

  key
}

// Unicode counts a numeral such as Ⅱ as neither a letter nor a digit.
pub fn is_letter_or_numeral(c: Char) -> Bool {
  unicode.is_letter(c) or unicode.is_digit(c) or unicode.category(c) is :letter_number
}

pub fn leading_punctuation(text: Str) -> Str {
  unicode.split_prefix_where(text, unicode.is_punctuation_or_symbol).0
}

pub fn trailing_punctuation(text: Str) -> Str {
  unicode.split_suffix_where(text, unicode.is_punctuation_or_symbol).1
}

pub fn without_punctuation_around(text: Str) -> Text {
  unicode.trim_where(text, c => not unicode.is_word_char(c))
}

// Allows for a sentence's first capital, and for text that's all in one case, such as a headline.
pub fn is_written_as(written: Str, agreed: Str) -> Bool {
  text = tidy(without_punctuation_around(written))
  wanted = tidy(without_punctuation_around(agreed))
  [copy wanted, capitalized(wanted), unicode.lower(wanted), unicode.upper(wanted)].has(text)
}

// The short words that Welsh joins to the end of another by an apostrophe, as in Caergybi'r.
const endings: [Str] = ["r", "n", "i", "u", "m", "w", "ch", "th"]

// What comes before the ending, or none if the text doesn't finish with one.
pub fn before_ending(text: Str) -> Str? {
  for apostrophe in ["'", "’"] {
    (stem, some(letters)) = text.cut_last_text(apostrophe) else continue
    if endings.has(letters.lower_ascii()) { return stem }
  }

  none
}

// What a search has to look for: the form alone if an ending was typed, and then the whole text,
// since the apostrophe may be the name's own.
pub fn search_texts(typed: Str) -> List<Text> {
  claim result.has(typed)

  (words, _) = unicode.split_suffix_where(typed, c => not unicode.is_word_char(c))
  if before_ending(words) is some(form) { [form, typed] } else { [typed] }
}

// Cuts "Y Bala" into its Y or Yr, in lower case, and the rest. Most names have none.
pub fn split_y_or_yr(name: Str) -> (Text, Text)? {
  (first, some(rest)) = name.cut(' ') else return none
  article = first.lower_ascii()
  if article == "y" or article == "yr" { (article, Text(rest)) } else { none }
}

// Two spellings are the same name if they share one of these keys. A Y or Yr is ignored however
// it's parted from the rest, so Y-Bala is both Bala and YBala.
pub fn name_keys(name: Str) -> List<Text> {
  claim result.has(search_key(name))

  parts = unicode.split_where(name, c => not unicode.is_word_char(c)).map(search_key)
  words = parts.filter(it => not it.is_empty())
  var keys: List<Text> = [search_key(name)]
  if words is ["y" | "yr", _, ..] { keys.push(words[1..].join("")) }
  keys
}

pub fn is_same_name(one: Str, other: Str) -> Bool {
  keys = name_keys(other)
  name_keys(one).any(key => keys.has(key))
}

// Sorts as a Welsh gazetteer does: Chwilog follows Cricieth, and Y Bala is under B.
pub fn sort_key(name: Str) -> Text {
  // Each word is taken by itself, since Pant Hir has no th.
  words = unicode.split_where(split_y_or_yr(name)?.1 else name, c => not unicode.is_word_char(c))
  words.map(word_sort_key).join("")
}

fn word_sort_key(word: Str) -> Text {
  var key = search_key(word)

  // Inside a name, ng is usually an n and a g, as in Bangor.
  for pair in digraphs {
    if pair != "ng" { key = key.replace(pair, "{pair.first_chars(1)}~") }
  }

  key
}

// Whatever the form is, a search for it with an ending also looks for it alone.
pub proof fn form_alone_is_searched(form: Str, apostrophe: Str, letters: Str, typed: Str) {
  require apostrophe is "'" | "’"
  require letters.lower_ascii() is "r" | "n" | "i" | "u" | "m" | "w" | "ch" | "th"
  require typed == "{form}{apostrophe}{letters}"
  claim search_texts(typed).has(form)

  prove appears_at(typed, apostrophe, form.size)
  prove before_ending(typed) == form
}

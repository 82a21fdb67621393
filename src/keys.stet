// The keys that Find and the checker look a form up by.
import unicode
import ../share/entries { Entry }
import ../share/forms { forms_of, overruled_forms, Rulebook }
import ../share/spelling { is_letter_or_numeral, search_key, split_y_or_yr, tidy }
import ./tokens { tokens_of }

pub spec fn is_plain_key_of(form: Str, key: Str) -> Bool {
  if form.size > Size.max_items() { return false }  // Only a proof's text can be that long.
  key == search_key(form) or (split_y_or_yr(form) is some((_, rest)) and key == search_key(rest))
}

// These ignore all punctuation, and are what Find goes by. Y Bala is also found without its Y.
pub fn plain_keys(form: Str) -> List<Text> {
  claim result.has(search_key(form))
  claim if split_y_or_yr(form) is some((_, rest)) { result.has(search_key(rest)) }
  claim every key in result { is_plain_key_of(form, key) }

  var keys: List<Text> = [search_key(form)]
  if split_y_or_yr(form) is some((_, rest)) { keys.push(search_key(rest)) }
  keys
}

// The checker goes by these, since punctuation in an article usually ends a name.
pub fn plain_and_punctuated_keys(form: Str) -> List<Text> {
  plain_keys(form) + punctuated_keys(form)
}

// A name reaches over punctuation only where that's its own, as in Capel St. Ioan. So such a name
// also has keys that keep it.
fn punctuated_keys(form: Str) -> List<Text> {
  if form.chars.all(c => c == ' ' or (is_letter_or_numeral(c) and not is_ignored_letter(c))) {
    return []
  }

  texts: List<Text> = if split_y_or_yr(form) is some((_, rest)) { [form, rest] } else { [form] }
  texts.map(text => {
    tokens_of(text).map(it => it.punctuation + token_key(text[it.start..it.end])).join("")
  })
}

// What a search key would lose around a word's letters counts as punctuation does. Otherwise a name
// would take in a loose accent or a ʼ beside it, and a correction would delete that.
pub fn token_key(word: Str) -> Text {
  key = search_key(word)
  if key.is_empty() { return tidy(word) }
  (front, _) = unicode.split_prefix_where(word, is_ignored_letter)
  (_, back) = unicode.split_suffix_where(word, is_ignored_letter)
  "{front}{key}{back}"
}

// These are letters to Unicode, but a search takes them for apostrophes and padding.
fn is_ignored_letter(c: Char) -> Bool { c is '\u{2bb}' | '\u{2bc}' | '\u{640}' }

// All that the checker knows a listed name by, apart from its other names.
pub fn keys_of_every_form(entry: Entry, rulebook: Rulebook) -> List<Text> {
  forms_sought(entry, rulebook).flat_map(form => plain_and_punctuated_keys(form))
}

// A form that an exception rules out is looked for too, since that's a mistake worth catching.
pub fn forms_sought(entry: Entry, rulebook: Rulebook) -> List<Text> {
  forms_of(entry, rulebook).map(form => form.text) + overruled_forms(entry, rulebook)
}

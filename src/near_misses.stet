// Names that couldn't have produced a form, but that its writer may have meant.
import ../share/entries { Entry }
import ../share/forms { forms_of, overruled_forms, Rulebook }
import ./keys { plain_keys }

// `overruled` is the form that a table would give, if the name had no exception to it.
pub type Nearness = overruled | similar

pub fn nearness(entry: Entry, rulebook: Rulebook, typed_keys: Set<Text>) -> Nearness? {
  overruled_keys = overruled_forms(entry, rulebook).flat_map(form => plain_keys(form))
  if overruled_keys.any(key => typed_keys.has(key)) { return :overruled }

  form_keys = forms_of(entry, rulebook).flat_map(form => plain_keys(form.text))
  if form_keys.any(key => typed_keys.any(typed => is_similar(typed, key))) {
    :similar
  } else {
    none
  }
}

// With fewer letters than this, most of the list would be similar.
const min_letters = 4

fn is_similar(typed: Str, key: Str) -> Bool {
  typed.size >= min_letters and (key.contains(typed) or is_one_slip_apart(typed, key))
}

// A slip is a letter that's added, missing or wrong, or two that are swapped.
fn is_one_slip_apart(a: Str, b: Str) -> Bool {
  start = a.common_prefix(b)
  (a_rest, b_rest) = (a.trim_prefix(start), b.trim_prefix(start))
  end = a_rest.common_suffix(b_rest)
  (a_part, b_part) = (a_rest.trim_suffix(end).char_list(), b_rest.trim_suffix(end).char_list())
  max(a_part.size, b_part.size) <= 1 or (a_part.size == 2 and a_part.reversed() == b_part)
}

expect is_one_slip_apart("caernarfon", each("caernarvon", "carnarfon", "caernarffon", "cearnarfon"))
expect not is_one_slip_apart("caernarfon", each("carnarvon", "caernarf", ""))

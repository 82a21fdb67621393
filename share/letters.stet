// A table of letter changes, and what it does to the beginning of a name.
import unicode
import ./spelling { digraphs }

pub type TableName = Text
  where not it.is_blank() and it.char_count() <= 30, "Enter a name of up to 30 characters."

pub type Beginning = Text
  where 1 <= it.size <= 2 and is_plain_letters(it), "Enter one or two letters, such as c or ll."

pub type Replacement = Text
  where it.size <= 4 and is_plain_letters(it), "Enter up to four letters, or none to drop it."

fn is_plain_letters(text: Str) -> Bool { text.bytes.all(c => c is 'a'..='z' | 'A'..='Z') }

// One row of a table. A beginning that stays has the same `to`, and one that's dropped has "".
pub data Change { from: Beginning, to: Replacement }

pub fn Change.stays(self) -> Bool { @from.lower_ascii() == @to.lower_ascii() }

pub data LetterTable { key id: Text, name: TableName, changes: List<Change> }

fn row_for(changes: [Change], letters: Str) -> Change? {
  spec lower = letters.lower_ascii()
  claim (result is none) == changes.all(row => row.from.lower_ascii() != lower)
  claim if result is some(row) { changes.has(row) and row.from.lower_ascii() == lower }

  changes.first_where(row => row.from.equals_no_case_ascii(letters))
}

// The row that decides how a name begins. With none, the name stays as it is.
pub fn matching_change(changes: [Change], name: Str) -> Change? {
  spec one = name.first_chars(1).lower_ascii()
  spec two = name.first_chars(2).lower_ascii()
  spec has_two_letter_row = changes.any(row => row.from.lower_ascii() == two)

  // Two letters are matched before one, wherever their row is and whatever it changes them to.
  claim if has_two_letter_row { result is some(row) and row.from.lower_ascii() == two }

  // A Welsh double letter is never cut in half, even if the editor has left it out of the table.
  claim if digraphs.has(two) and result is some(row) { row.from.lower_ascii() == two }

  // Otherwise the first letter's row is used, if it has one.
  claim if not has_two_letter_row and not digraphs.has(two) {
    match result {
      some(row) => row.from.lower_ascii() == one
      none => changes.all(row => row.from.lower_ascii() != one)
    }
  }

  claim if result is some(row) { changes.has(row) }

  pair = name.first_chars(2).lower_ascii()
  if row_for(changes, pair) is some(row) { return row }
  if digraphs.has(pair) { return none }
  row_for(changes, name.first_chars(1))
}

pub spec fn Change.fits(self, name: Str) -> Bool {
  name.size > @from.size and name.bytes[..@from.size].lower_ascii() == @from.lower_ascii()
}

// The row's letters take the place of the beginning, with a capital if that had one, and the rest
// of the name is untouched. If the beginning is dropped, its capital moves to the next letter.
pub spec fn Change.turns(self, name: Str, changed: Str) -> Bool {
  rest = name.bytes[@from.size..]
  to = @to.lower_ascii().bytes
  if name[0] is 'a'..='z' { return changed == to + rest }
  if to.is_empty() { return is_capitalized(rest, changed) }
  changed == [to[0] - 32] + to[1..] + rest
}

spec fn is_capitalized(text: [u8], changed: [u8]) -> Bool {
  utf8_chars(changed)
    == [Int(unicode.upper_char(Char(utf8_chars(text)[0])))] + utf8_chars(text)[1..]
}

// The name with its beginning replaced. The capital moves to whichever letter is now first, so
// Gŵyr becomes Ŵyr.
pub fn Change.apply(self, name: Str) -> Text {
  claim if @stays() { result == name }
  claim if not name.is_empty() { not result.is_empty() }
  claim if @fits(name) and not @stays() { @turns(name, result) }

  beginning = name.first_chars(@from.size)
  changed = @to.lower_ascii() + name.trim_prefix(beginning)
  prove if @fits(name) {
    every i in 0..@from.size { name[i] is 'a'..='z' | 'A'..='Z' }
  }

  prove if @fits(name) { beginning.size == @from.size }
  prove if @fits(name) {
    changed == @to.lower_ascii().bytes + name.bytes[@from.size..]
  }

  prove if not @to.is_empty() { changed[0] is 'a'..='z' }
  if @stays() or changed.is_empty() { return name }
  if starts_with_capital(name) { capitalized(changed) } else { changed }
}

pub fn starts_with_capital(text: Str) -> Bool {
  claim if not text.is_empty() and text[0] < 128 { result == (text[0] is 'A'..='Z') }

  text.first_chars(1).chars.any(unicode.is_upper)
}

pub fn capitalized(text: Str) -> Text {
  claim if not text.is_empty() { not result.is_empty() and is_capitalized(text, result) }
  claim if not text.is_empty() and text[0] is 'a'..='z' {
    result == [text[0] - 32] + text.bytes[1..]
  }

  var rest = text, upper = ""
  first = rest.next_char() else return ""
  upper.push_char(unicode.upper_char(first))
  upper + rest
}

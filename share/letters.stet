// A table of letter changes, and what it does to the beginning of a name.
import unicode
import ./spelling { digraphs }

pub type TableName = Text
  where not it.is_blank() and it.char_count() <= 30, "Enter a name of up to 30 characters."

pub type Beginning = Text
  where 1 <= it.size <= 2 and is_plain_letters(it), "Enter one or two letters, such as c or ll."

pub type Replacement = Text
  where it.size <= 4 and is_plain_letters(it), "Enter up to four letters, or none to drop it."

fn is_plain_letters(text: Str) -> Bool { text.bytes.all(c => c is 'a'..='z' | 'A'..='Z') }

// One row of a table. A beginning that stays has the same `to`, and one that's dropped has "".
pub data Change { from: Beginning, to: Replacement }

pub fn Change.stays(self) -> Bool { @from.lower_ascii() == @to.lower_ascii() }

pub data LetterTable { key id: Text, name: TableName, changes: List<Change> }

fn row_for(changes: [Change], letters: Str) -> Change? {
  claim (result is none) == changes.all(row => row.from.lower_ascii() != letters)
  claim if result is some(row) { changes.has(row) and row.from.lower_ascii() == letters }

  changes.first_where(row => row.from.lower_ascii() == letters)
}

// The row that decides how a name begins. With none, the name stays as it is.
pub fn matching_change(changes: [Change], name: Str) -> Change? {
  spec one = name.first_chars(1).lower_ascii()
  spec two = name.first_chars(2).lower_ascii()
  spec has_two_letter_row = changes.any(row => row.from.lower_ascii() == two)

  // Two letters are matched before one, wherever their row is and whatever it changes them to.
  claim if has_two_letter_row { result is some(row) and row.from.lower_ascii() == two }

  // A Welsh double letter is never cut in half, even if the editor has left it out of the table.
  claim if digraphs.has(two) and result is some(row) { row.from.lower_ascii() == two }

  // Otherwise the first letter's row is used, if it has one.
  claim if not has_two_letter_row and not digraphs.has(two) {
    match result {
      some(row) => row.from.lower_ascii() == one
      none => changes.all(row => row.from.lower_ascii() != one)
    }
  }

  claim if result is some(row) { changes.has(row) }

  pair = name.first_chars(2).lower_ascii()
  if row_for(changes, pair) is some(row) { return row }
  if digraphs.has(pair) { return none }
  row_for(changes, name.first_chars(1).lower_ascii())
}

// The name with its beginning replaced. The capital moves to whichever letter is now first, so
// Gŵyr becomes Ŵyr.
pub fn Change.apply(self, name: Str) -> Text {
  claim if @stays() { result == name }
  claim if not name.is_empty() { not result.is_empty() }

  changed = @to.lower_ascii() + name.trim_prefix(name.first_chars(@from.size))
  if @stays() or changed.is_empty() { return name }
  if starts_with_capital(name) { capitalized(changed) } else { changed }
}

pub fn starts_with_capital(text: Str) -> Bool { text.first_chars(1).chars.any(unicode.is_upper) }

pub fn capitalized(text: Str) -> Text {
  claim if not text.is_empty() { not result.is_empty() }

  var rest = text, upper = ""
  first = rest.next_char() else return ""
  upper.push_char(unicode.upper_char(first))
  upper + rest
}

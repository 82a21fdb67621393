// The quotation marks and brackets that the checker and Find read past, in front of a name.
import unicode
import ../share/spelling { tidy }

// Leaves out those that stand directly before the name or its Y. It's none if there aren't any.
pub fn without_opening_marks(front: Str) -> Text? {
  if not front.chars.any(is_opening_mark) { return none }
  var bare = tidy(before_opening_marks(front))
  (earlier, last) = unicode.split_suffix_where(bare, unicode.is_word_char)
  if last.lower_ascii() is "y" | "yr" and before_opening_marks(earlier) != earlier {
    bare = tidy("{before_opening_marks(earlier)} {last}")
  }

  if bare == tidy(front) { none } else { bare }
}

fn before_opening_marks(text: Str) -> Str {
  unicode.split_suffix_where(text, c => is_opening_mark(c) or unicode.is_default_ignorable(c)).0
}

// A curly apostrophe counts as a straight one here, as it does everywhere.
fn is_opening_mark(c: Char) -> Bool { c is '"' | '“' | '\'' | '‘' | '’' | '(' | '[' }

// Whether the last word is y, yr or 'r, with only spaces and opening marks after it.
pub fn ends_with_y_or_yr(text: Str) -> Bool {
  (words, gap) = unicode.split_suffix_where(text, c => {
    c.is_space() or is_opening_mark(c) or unicode.is_default_ignorable(c)
  })

  (_, last) = unicode.split_suffix_where(words, c => {
    unicode.is_word_char(c) or c is '\'' | '’' or unicode.is_default_ignorable(c)
  })

  word = tidy(last).lower_ascii()
  gap.count("\n") <= 1 and (word.trim_prefix("'") is "y" | "yr" or word.ends_with("'r"))
}

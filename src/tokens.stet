// Cuts a text into its words, and notes what parts each from the one before.
import unicode
import ../share/spelling { tidy }

// Which of a text's tokens is meant. It has a type of its own so that it can't be mixed up with a
// position in bytes, which is an Int.
pub type TokenNumber = distinct Int

// `punctuation` is what comes between it and the word before, apart from spaces.
pub data Token { start: Int, end: Int, punctuation: Text, starts_paragraph: Bool }

// A hyphen or an apostrophe between letters is part of the word, as in Pen-y-groes and i'r. What
// can't be seen is never a word, so each token makes a lead longer, and the search for one ends.
pub fn tokens_of(article: Str) -> List<Token> {
  var tokens = List<Token>()
  for (at, c) in unicode.char_indices(article) {
    if not unicode.is_word_char(c) or unicode.is_default_ignorable(c) { continue }
    end = at + c.utf8_size()
    gap = article[tokens.last()?.end else 0..at]
    if not tokens.is_empty() and joins_letters(gap) {
      tokens[tokens.size - 1].end = end
    } else {
      punctuation = if tokens.is_empty() or gap == " " { "" } else { tidy(gap) }
      tokens.push(Token { start: at, end, punctuation, starts_paragraph: gap.count("\n") > 1 })
    }
  }

  tokens
}

fn joins_letters(gap: Str) -> Bool {
  gap is "" | "'" | "’" or (not gap.chars.any(c => c.is_space()) and tidy(gap) is "" | "-")
}

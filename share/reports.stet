// What the article checker says of an article, and what taking one of its corrections does.

// `doubtful` is for a name that may be right, which the tables alone can't tell.
pub type Mark = right | doubtful | wrong

// What the paper would write there if the text means this place.
pub data Meaning { place_id: Text, spelling: Text, area: Text, mark: Mark, wanted: Text }

// `before` is the article's text since the last mention.
pub data Mention { before: Text, text: Text, mark: Mark, meanings: List<Meaning> }
pub data Report { mentions: List<Mention>, rest: Text }

// The article, with one mention replaced.
pub fn Report.corrected(self, position: Int, wanted: Str) -> Text {
  var article = ""
  for i, mention in @mentions {
    article.add(mention.before)
    article.add(if i == position { wanted } else { mention.text })
  }

  article + @rest
}

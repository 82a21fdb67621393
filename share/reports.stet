// What the article checker says of an article, and what taking one of its corrections does.
import ./entries { OtherName }

// `doubtful` is for a name that may be right, which the tables alone can't tell.
pub type Mark = right | doubtful | wrong

// What the paper would write there if the text means this place. `is_quoted` says that a quotation
// or a bracket opens between the word and the name. `other_name` is there if the text is one.
pub data Meaning {
  place_id: Text,
  spelling: Text,
  area: Text,
  mark: Mark,
  wanted: Text,
  is_quoted: Bool,
  other_name: OtherName?,
}

// A title may be left unchanged on purpose, so there `wanted` is only shown.
pub fn Meaning.has_correction(self) -> Bool { @mark is not :right and not @is_quoted }

// `before` is the article's text since the last mention.
pub data Mention { before: Text, text: Text, mark: Mark, meanings: List<Meaning> }
pub data Report { mentions: List<Mention>, rest: Text }

pub spec fn text_of(mentions: [Mention]) -> [u8] {
  mentions.flat_map(it => it.before.bytes + it.text.bytes)
}

// All of the article that's in front of a mention, and all that follows it.
pub spec fn Report.text_before(self, position: Int) -> [u8] {
  text_of(@mentions[..position]) + @mentions[position].before.bytes
}

pub spec fn Report.text_after(self, position: Int) -> [u8] {
  text_of(@mentions[position + 1..]) + @rest.bytes
}

// The article, with one mention replaced.
pub fn Report.corrected(self, position: Int, wanted: Str) -> Text {
  claim if 0 <= position < @mentions.size {
    result == @text_before(position) + wanted.bytes + @text_after(position)
  }

  var article = ""
  for i, mention in @mentions {
    invariant if 0 <= position < i {
      article == @text_before(position) + wanted.bytes + text_of(@mentions[position + 1..i])
    } else {
      article == text_of(@mentions[..i])
    }

    article.add(mention.before)
    article.add(if i == position { wanted } else { mention.text })
  }

  article + @rest
}

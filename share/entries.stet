// What the list says about one place. A form shows the message that follows each `where`.
import ./spelling { is_same_name, search_key, tidy }
import ./triggers { alone_and_with_y, is_lead_of, Word, word_key }

pub type Spelling = Text
  where it.char_count() <= 80 and not search_key(it).is_empty(),
    "Enter a name of up to 80 characters."

pub type Label = Text where it.char_count() <= 80, "Keep this to 80 characters."
pub type Note = Text where it.char_count() <= 1_000, "Keep this to 1,000 characters."

// The form that a name takes after any word that triggers this table.
pub data TableException { key table_id: Text, form: Spelling }

// The phrase for a name after one word. `lead` is how that word is written in it.
pub data WordException { key word: Word, lead: Word, form: Spelling }

pub spec fn WordException.is_written(self, lead: Str) -> Bool {
  is_lead_of(lead, @word) or is_lead_of(lead, @lead)
}

// Every way that its word is found in front of the name, rightly or not.
pub fn WordException.leads(self) -> List<Text> {
  claim every lead: Text { result.has(lead) == @is_written(lead) }

  alone_and_with_y(@word) + alone_and_with_y(@lead)
}

pub data Entry {
  spelling: Spelling,
  area: Label = "",  // Where the place is, which tells apart places that share a name.
  english: Label = "",
  note: Note = "",
  never_changes: Bool = false,
  table_exceptions: List<TableException> = [],
  word_exceptions: List<WordException> = [],
  avoided: List<Spelling> = [],  // Old or mistaken spellings, which the paper doesn't print.
}

const max_avoided = 20

// Why a name can't have these spellings to avoid, or none if it can.
pub fn objection_to(avoided: [Spelling], agreed: Str) -> Text? {
  claim (result is none)
    == (avoided.size <= 20 and every i in 0..avoided.size {
      not is_same_name(avoided[i], agreed)
        and avoided[..i].all(it => not is_same_name(avoided[i], it))
    })

  if avoided.size > max_avoided {
    return "A name can have up to {max_avoided} spellings to avoid."
  }

  for i, spelling in avoided {
    if is_same_name(spelling, agreed) {
      return "{spelling} can't be a spelling to avoid, since it counts as the agreed one, {agreed}."
    }

    if avoided[..i].first_where(it => is_same_name(spelling, it)) is some(earlier) {
      return "{spelling} counts as {earlier}, which is already a spelling to avoid."
    }
  }

  none
}

pub fn Entry.has_exceptions(self) -> Bool {
  @never_changes or not @table_exceptions.is_empty() or not @word_exceptions.is_empty()
}

pub fn Entry.exceptions(self) -> (Bool, List<TableException>, List<WordException>) {
  (@never_changes, @table_exceptions, @word_exceptions)
}

pub table OtherKind | phrase: Str {
  avoided           | "a spelling to avoid"
  english           | "the English name"
}

// Something that a place is called, but not by the paper.
pub data OtherName { text: Text, kind: OtherKind }

pub fn Entry.other_names(self) -> List<OtherName> {
  claim every name: OtherName {
    result.has(name) == match name.kind {
      :avoided => @avoided.any(it => it == name.text)
      :english => name.text == @english
        and not search_key(@english).is_empty()
        and not is_same_name(@english, @spelling)
        and @avoided.all(it => not is_same_name(@english, it))
    }
  }

  var names = @avoided.map(it => OtherName { text: it, kind: :avoided })
  is_another = not search_key(@english).is_empty()
    and not is_same_name(@english, @spelling)
    and not @avoided.any(it => is_same_name(@english, it))
  if is_another { names.push(OtherName { text: @english, kind: :english }) }
  names
}

// A spelling that has a comma is quoted, so that it isn't read as two.
pub fn Entry.avoided_text(self) -> Text {
  @avoided.map(it => if it.has(',') { "“{it}”" } else { Text(it) }).join(", ")
}

// Two entries are for the same place if they have the same key.
pub fn Entry.place_key(self) -> (Text, Text) { (search_key(@spelling), search_key(@area)) }

// How well the entry suits the search key of what's been typed. Lower is closer, and none is no
// match.
pub fn Entry.closeness(self, key: Str) -> Int? {
  welsh = search_key(@spelling)
  if welsh == key { return 0 }
  if welsh.starts_with(key) { return 1 }
  if welsh.contains(key) { return 2 }
  if search_key(@english).contains(key) or search_key(@area).contains(key) { return 3 }
  if @avoided.any(it => search_key(it).contains(key)) { 3 } else { none }
}

// The entry as it's saved. It's none in the rare case that tidying makes a part too long.
pub fn Entry.tidied(self) -> Entry? {
  var entry = Entry {
    ..self,
    spelling: try Spelling.of(tidy(@spelling)),
    area: try Label.of(tidy(@area)),
    english: try Label.of(tidy(@english)),
    note: try Note.of(@note.trim()),
  }

  for edit spelling in entry.avoided { spelling = try Spelling.of(tidy(spelling)) }

  for edit exception in entry.table_exceptions {
    exception.form = try Spelling.of(tidy(exception.form))
  }

  for edit exception in entry.word_exceptions {
    exception.word = try Word.of(word_key(exception.word))
    exception.lead = try Word.of(word_key(exception.lead))
    exception.form = try Spelling.of(tidy(exception.form))
  }

  entry
}

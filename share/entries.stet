// What the list says about one place. A form shows the message that follows each `where`.
import ./spelling { search_key, tidy }

pub type Spelling = Text
  where it.char_count() <= 80 and not search_key(it).is_empty(),
    "Enter a name of up to 80 characters."

pub type Label = Text where it.char_count() <= 80, "Keep this to 80 characters."
pub type Note = Text where it.char_count() <= 1_000, "Keep this to 1,000 characters."

// `area` says where the place is, which tells apart places that share a name.
pub data Entry { spelling: Spelling, area: Label = "", english: Label = "", note: Note = "" }

// Two entries are for the same place if they have the same key.
pub fn Entry.place_key(self) -> (Text, Text) { (search_key(@spelling), search_key(@area)) }

// The entry as it's saved. It's none in the rare case that tidying makes a part too long.
pub fn Entry.tidied(self) -> Entry? {
  Entry {
    spelling: try Spelling.of(tidy(@spelling)),
    area: try Label.of(tidy(@area)),
    english: try Label.of(tidy(@english)),
    note: try Note.of(@note.trim()),
  }
}

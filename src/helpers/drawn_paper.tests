// A paper whose tables, words and names are generated. Each part comes from a few choices, so that
// names often share a form, and words a spelling.
import unicode
import ../../share/entries { Entry, TableException, WordException }
import ../../share/forms { form_under, regular_form, Rulebook }
import ../../share/letters { capitalized, Change, LetterTable }
import ../../share/triggers { Trigger, Variant }
import ../places { Listed }

pub type Start = p | t | c | b | g | m | l | ll | ch | ng | tr | a | y

pub table Stem   | text: Str {
  short          | "orth"
  accented       | "ŵyr"
  hyphenated     | "en-y-groes"
  unhyphenated   | "enygroes"
  two_words      | "orth Isaf"
  with_ending    | "orth'r Felin"
  like_article   | "yr Ddu"
  numbered       | "orth 2"
  clipped        | "orth'"
  clipped_inside | "orth' Isaf"
  abbreviated    | "orth St. Ioan"
  bracketed      | "orth (Isaf)"
  long           | "orth y Cae a'r Tŷ ar Ben y Bryn Mawr Du"
}

pub type Opening = bare | y | yr | apostrophe

pub data DrawnName { opening: Opening, start: Start, stem: Stem }

pub fn DrawnName.text(self) -> Text {
  name = capitalized(@start.name + @stem.text)
  match @opening {
    :bare => name
    :y => "Y {name}"
    :yr => "Yr {name}"
    :apostrophe => "'{name}"
  }
}

pub table DrawnWord | text: Str {
  i                 | "i"
  yn                | "yn"
  ym                | "ym"
  a                 | "a"
  accented          | "â"
  merged            | "i'r"
  wrth              | "wrth"
  two_words         | "oddi wrth"
  five_words        | "ar y ffordd fawr i"
  no_start          | "'da"
  no_end            | "o'"
}

pub type TableId = first | second

// A row with no `to` drops its beginning, and one whose `to` is its `from` stays.
pub data DrawnRow { from: Start, to: Start? }

pub data DrawnTrigger {
  word: DrawnWord,
  table_id: TableId?,
  variants: List<(DrawnWord, Start)> where it.size <= 2,
  with_article: DrawnWord?,
}

// With no `form`, the exception keeps the name as it's listed.
pub type DrawnException =
  | never_changes
  | for_table(id: TableId, form: DrawnName?)
  | for_word(word: DrawnWord, lead: DrawnWord, form: DrawnName?)

pub data DrawnEntry { name: DrawnName, exceptions: List<DrawnException> where it.size <= 2 }

pub data DrawnPaper {
  first_table: List<DrawnRow> where it.size <= 12,
  second_table: List<DrawnRow> where it.size <= 12,
  words: List<DrawnTrigger> where 1 <= it.size <= 6,
  entries: List<DrawnEntry> where 1 <= it.size <= 6,
}

// As on the server, a second row for a beginning is left out, and so is a second entry for a word.
pub fn DrawnPaper.rulebook(self) -> Rulebook {
  Rulebook {
    tables: [table_of(:first, @first_table), table_of(:second, @second_table)],
    triggers: Map.of(@words, it => (it.word, it.trigger())).values(),
  }
}

fn table_of(id: TableId, rows: [DrawnRow]) -> LetterTable {
  changes = Map.of(rows, it => (it.from, Change { from: it.from.name, to: it.to?.name else "" }))
  LetterTable { id: id.name, name: id.name, changes: changes.values() }
}

pub fn DrawnTrigger.trigger(self) -> Trigger {
  Trigger {
    word: @word.text,
    table_id: @table_id.map(id => Text(id.name)),
    variants: @variants.map(((word, start)) => Variant { written: word.text, before: start.name }),
    with_article: @with_article.map(word => triggers.Word(word.text)),
  }
}

// Each has an area of its own, so that places can share a name.
pub fn DrawnPaper.list(self) -> List<Listed> {
  List.filled_by(@entries.size, i => Listed { id: "{i}", entry: @entries[i].entry("Area {i}") })
}

fn DrawnEntry.entry(self, area: Str) -> Entry {
  var entry = Entry { spelling: @name.text(), area }
  for exception in @exceptions {
    match exception {
      :never_changes => entry.never_changes = true
      :for_table(id, form) => {
        entry.table_exceptions.retain(it => it.table_id != id.name)
        entry.table_exceptions.push(TableException {
          table_id: id.name,
          form: (form else @name).text(),
        })
      }
      :for_word(word, lead, form) => {
        entry.word_exceptions.retain(it => it.word != word.text)
        entry.word_exceptions.push(WordException {
          word: word.text,
          lead: lead.text,
          form: (form else @name).text(),
        })
      }
    }
  }

  entry
}

// The forms that a name has, worked out apart from the search and the checker.
pub fn agreed_forms(entry: Entry, rulebook: Rulebook) -> List<Text> {
  [Text(entry.spelling)]
    + rulebook.tables.map(letters => form_under(entry, letters).text)
    + entry.word_exceptions.map(it => Text(it.form))
}

// Those, and the forms that a writer who forgot its exceptions would use.
pub fn written_forms(entry: Entry, rulebook: Rulebook) -> List<Text> {
  agreed_forms(entry, rulebook) + rulebook.tables.map(it => regular_form(entry.spelling, it).text)
}

pub type Slip = no_slip | headline | first_capital | no_article | no_accents_or_marks

const marks = ascii_set("-'.()")

// One of the paper's names as a writer might have it: in any form, after any word or none.
pub data DrawnUse { word: DrawnWord?, name: u8, form: u8, slip: Slip }

pub fn DrawnUse.text(self, paper: DrawnPaper) -> Text {
  (list, rulebook) = (paper.list(), paper.rulebook())
  entry = list[Int(@name) % list.size].entry
  forms = written_forms(entry, rulebook)
  form = forms[Int(@form) % forms.size]
  lead = @word.map(word => "{word.text} ") else ""
  match @slip {
    :no_slip => lead + form
    :headline => unicode.upper(lead + form)
    :first_capital => capitalized(lead + form)
    :no_article => lead + form.trim_prefix("Y ").trim_prefix("Yr ")
    :no_accents_or_marks => lead + form.replace("ŵ", "w").split_in(marks).join("")
  }
}

import ../../share/entries { TableException, WordException }
import ../../share/letters { LetterTable }

type Key = first | second | third
type Value = conwy | gonwy

// A name's exceptions, for tables and for words.
data Exceptions { tables: Map<Key, Value>, words: Map<Key, Value> }

fn Exceptions.entry(self) -> Entry {
  Entry {
    spelling: "Conwy",
    table_exceptions: @tables.map((key, form) => TableException {
      table_id: key.name,
      form: form.name,
    }),
    word_exceptions: @words.map((key, form) => WordException {
      word: key.name,
      lead: "i",
      form: form.name,
    }),
  }
}

test "each exception that changed has a line, whichever tables are left" (
  was: Exceptions,
  now: Exceptions,
  left: Set<Key>,
) {
  tables = Key.all
    .filter(key => left.has(key))
    .map(key => LetterTable { id: key.name, name: key.name, changes: [] })
  changed = Key.all.count(key => was.tables.get(key) != now.tables.get(key))
    + Key.all.count(key => was.words.get(key) != now.words.get(key))
  expect differences(was.entry(), now.entry(), Rulebook { tables }).size == changed
}

test "a change to the spellings to avoid has one line, even if it only moves or joins them" {
  was = Entry { spelling: "Conwy", avoided: ["Conway", "Conwey"] }
  var now = copy was
  now.avoided = each([], ["Conwey", "Conway"], ["Conway, Conwey"])
  expect differences(was, now, Rulebook {}).map(it => it.label) == ["To avoid"]
}

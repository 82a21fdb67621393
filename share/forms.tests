import ./entries { TableException, WordException }

const rulebook = Rulebook {
  tables: [
    LetterTable { id: "soft", name: "Soft", changes: [Change { from: "b", to: "f" }] },
    LetterTable { id: "nasal", name: "Nasal", changes: [Change { from: "b", to: "m" }] },
  ],
  triggers: [
    Trigger { word: "i", table_id: "soft" },
    Trigger { word: "o", table_id: "soft" },
    Trigger {
      word: "yn",
      table_id: "nasal",
      variants: [triggers.Variant { written: "ym", before: "m" }],
    },
    Trigger { word: "ger" },
  ],
}

fn phrases(entry: Entry) -> List<Text> {
  ["i", "o", "yn", "ger"].map(word => advise(entry, rulebook, word).phrase.text())
}

test "a name follows the table that its word triggers" {
  expect phrases(Entry { spelling: "Bangor" })
    == ["i Fangor", "o Fangor", "ym Mangor", "ger Bangor"]
}

test "a word that isn't in the tables leaves the name alone, and says so" {
  expect advise(Entry { spelling: "Bangor" }, rulebook, "rhwng").form
    == Form { text: "Bangor", reason: :unknown_word }
}

test "the narrowest exception wins: a word's, then a table's, then never changing" {
  var entry = Entry { spelling: "Bala", never_changes: true }
  expect phrases(entry) == ["i Bala", "o Bala", "yn Bala", "ger Bala"]

  entry.table_exceptions.push(TableException { table_id: "soft", form: "Vala" })
  expect phrases(entry) == ["i Vala", "o Vala", "yn Bala", "ger Bala"]

  entry.word_exceptions.push(WordException { word: "o", lead: "o'r", form: "Bala" })
  expect phrases(entry) == ["i Vala", "o'r Bala", "yn Bala", "ger Bala"]
}

test "a word's exception isn't respelled to suit the name" {
  exception = WordException { word: "yn", lead: "yn", form: "Malta" }
  expect phrases(Entry { spelling: "Malta" })[2] == "ym Malta"
  expect phrases(Entry { spelling: "Malta", word_exceptions: [exception] })[2] == "yn Malta"
}

test "a row for y changes a name that begins with that letter, but never an article" {
  letters = LetterTable { id: "h", name: "H", changes: [Change { from: "y", to: "hy" }] }
  expect regular_form("Ynys Môn", letters).text == "Hynys Môn"
  name = each("Y Bala", "Yr Wyddgrug")
  expect regular_form(name, letters) == Form { text: name, reason: :no_row }
}

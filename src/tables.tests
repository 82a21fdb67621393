import server/scenarios
import ../share/entries { Entry, TableException }
import ../share/triggers { Trigger }
import ./account { signed_in }
import ./helpers/paper { paper_with }
import ./helpers/requests { one_row, table_named }
import ./helpers/samples { basic_places }
import ./main { play }
import ./people { volunteer }
import ./places
import ./words

with scenarios

test "a table is saved in lower case, with one row for each beginning and a name of its own" {
  play(() => {
    editor = signed_in("editor")
    _ = editor.send(Server.tables.add(one_row(" Soft ", "Ll", "L")))
    expect table_named(editor, "Soft").changes == [Change { from: "ll", to: "l" }]
    expect editor.send(Server.tables.add(one_row("soft", "c", "g"))) fails e
      and e.message == "Another table has that name."

    var twice = one_row("Nasal", "c", "ngh")
    twice.rows.push(SheetRow { id: "2", from: "C", to: "g" })
    expect editor.send(Server.tables.add(twice)) fails e
      and e.message == "There's already a row for c."
  })
}

// Each row has a beginning of its own, from aa on.
fn sheet_with(row_count: Int) -> Sheet {
  rows = List.filled_by(row_count, i => {
    from = Beginning("{Char(97 + i / 26)}{Char(97 + i % 26)}")
    SheetRow { id: from, from, to: "x" }
  })

  Sheet { name: "Table {row_count}", rows }
}

test "a table has up to 100 rows" {
  play(() => {
    editor = paper_with(basic_places)
    _ = editor.send(Server.tables.add(sheet_with(100)))
    expect table_named(editor, "Table 100").changes.size == 100
    expect editor.send(Server.tables.add(sheet_with(101))) fails e
      and e.message == "A table can have up to 100 rows."
  })
}

test "a volunteer can't add, edit or remove a table" {
  play(() => {
    (mair, soft) = (volunteer("mair"), one_row("Soft", "c", "g"))
    id = signed_in("editor").send(Server.tables.add(soft))
    refusal = "Only the editor can change the tables."
    expect mair.send(Server.tables.add(one_row("Mine", "c", "x"))) fails e and e.message == refusal
    expect mair.send(Server.tables.update(id, Edit.of(soft, one_row("Soft", "c", "x")))) fails e
      and e.message == refusal
    expect mair.send(Server.tables.remove(Seen.of(table_named(mair, "Soft")))) fails e
      and e.message == refusal
  })
}

test "a table isn't edited or removed from a screen that's out of date" {
  play(() => {
    (editor, first) = (signed_in("editor"), one_row("Soft", "c", "g"))
    id = editor.send(Server.tables.add(first))
    seen = table_named(editor, "Soft")
    _ = editor.send(Server.tables.update(id, Edit.of(first, one_row("Soft", "p", "b"))))
    expect editor.send(Server.tables.update(id, Edit.of(first, one_row("Soft", "t", "d")))) fails _
    expect editor.send(Server.tables.remove(Seen.of(seen))) fails e
      and e.code == "changed_elsewhere"
    expect table_named(editor, "Soft").changes == [Change { from: "p", to: "b" }]
  })
}

test "a table isn't removed while a word or an exception uses it" {
  play(() => {
    editor = signed_in("editor")
    id = editor.send(Server.tables.add(one_row("Soft", "c", "g")))
    removing = Server.tables.remove(Seen.of(table_named(editor, "Soft")))
    word = Trigger { word: "i", table_id: id }
    editor.send(Server.words.add(word))
    expect editor.send(removing) fails e and e.message.starts_with("“i” still triggers this table.")

    editor.send(Server.words.remove(Seen.of(word)))
    exception = TableException { table_id: id, form: "Cei" }
    _ = editor.send(Server.places.add(Entry { spelling: "Cei", table_exceptions: [exception] }))
    expect editor.send(removing) fails e and e.message.starts_with("Cei has an exception")
  })
}

test "a table that has been removed can't be given a word or an exception" {
  play(() => {
    editor = signed_in("editor")
    id = editor.send(Server.tables.add(one_row("Soft", "c", "g")))
    editor.send(Server.tables.remove(Seen.of(table_named(editor, "Soft"))))
    expect editor.send(Server.words.add(Trigger { word: "i", table_id: id })) fails e
      and e.message == "That table has been removed."

    entry = Entry {
      spelling: "Cei",
      table_exceptions: [TableException { table_id: id, form: "Cei" }],
    }

    expect editor.send(Server.places.add(entry)) fails e
      and e.message == "An exception is for a table that has been removed."
  })
}

import calls { Seen }
import test_tabs { css }
import server/scenarios
import ../share/entries { TableException, WordException }
import ./account { joined, signed_in }
import ./helpers/requests { edit_entry, one_row, remove_place, table_named }
import ./main { play }
import ./people { volunteer }
import ./places
import ./tables

with scenarios, test_tabs

test "a name's history says who changed what, and outlasts its removal" {
  play(() => {
    (editor, first) = (signed_in("editor"), Entry { spelling: "Conway", note: "Check this." })
    id = volunteer("mair").send(Server.places.add(first)).id
    exception = WordException { word: "i", lead: "i", form: "Gonwy" }
    second = Entry { spelling: "Conwy", word_exceptions: [exception] }
    edit_entry(editor, id, _ => second)
    edit_entry(editor, id, unchanged => unchanged)

    tab = joined("wyn").open_tab("/names/{id}")
    expect tab.texts(css(".events p")) == ["The editor changed Conwy", "mair added Conway"]
    expect tab.texts(css(".differences dt")) == ["Spelling", "Note", "After “i”"]
    expect tab.texts(css("del")) == ["Conway", "Check this."]
    expect tab.texts(css("ins")) == ["Conwy", "i Gonwy"]

    remove_place(editor, id)
    tab.visit("/names")
    tab.click("Recent changes")
    expect tab.texts(css(".events p"))[0] == "The editor removed Conwy"
    expect tab.count(css(".events li")) == 3 and tab.count(css(".events a")) == 0
  })
}

test "the history still shows each exception once its table has been removed" {
  play(() => {
    (editor, plain) = (signed_in("editor"), Entry { spelling: "Conwy" })
    table_exceptions = ["Soft", "Nasal"].map(name => {
      table_id = editor.send(Server.tables.add(one_row(name, "c", "g")))
      TableException { table_id, form: "{name} Conwy" }
    })

    odd = Entry { ..plain, table_exceptions }
    id = editor.send(Server.places.add(odd)).id
    edit_entry(editor, id, _ => plain)
    for name in ["Soft", "Nasal"] {
      editor.send(Server.tables.remove(Seen.of(table_named(editor, name))))
    }

    expect editor.open_tab("/names/{id}").texts(css("del")) == ["Soft Conwy", "Nasal Conwy"]
  })
}

test "the older changes start where the newest end" {
  play(() => {
    editor = signed_in("editor")
    for number in 1..=32 {
      _ = editor.send(Server.places.add(Entry { spelling: "Cae {number}" }))
    }

    tab = editor.open_tab("/names/history")
    expect tab.texts(css(".events a"))[29] == "Cae 3"
    tab.click("Older changes")
    expect tab.texts(css(".events a")) == ["Cae 2", "Cae 1"]
  })
}

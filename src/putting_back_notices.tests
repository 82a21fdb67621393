// The notice for a name that's put back with an exception for a word that isn't in the tables.
import calls { Edit }
import test_tabs { BrowserTab, css }
import server/scenarios { becomes_true, TestClient, wait }
import ../share/entries { Entry, WordException }
import ../share/triggers { Trigger, Variant }
import ./helpers/paper { paper_with }
import ./helpers/requests { entry_of, remove_word, removed, respell_word }
import ./helpers/samples { detailed_places }
import ./main { play }
import ./places
import ./words

with scenarios, test_tabs

// What the warnings that are on the screen say.
fn notices(tab: BrowserTab) -> Text { tab.texts(css("[data-kind=warning]")).join("\n") }

test "the editor is told when a name comes back with an exception for a respelled word" {
  play(() => {
    editor = paper_with(detailed_places)
    id = removed(editor, "Bethesda")
    tab = editor.open_tab("/names/history")
    tab.click("Put back Bethesda")
    expect tab.is_visible("Bethesda is back on the list.") and notices(tab) == ""

    was = entry_of(editor, id)
    _ = removed(editor, "Bethesda")
    respell_word(editor, "trwy", "trw")
    tab.reload()
    tab.click("Put back Bethesda")
    expect entry_of(editor, id) == was
    notice = "Bethesda has an exception for “trwy”, which isn't in the tables."
    expect notices(tab).starts_with(notice)
    wait(1m)
    expect notices(tab).starts_with(notice)
  })
}

test "each notice stays until it's dismissed or the screen is left, even if a reply was lost" {
  play(() => {
    editor = paper_with(detailed_places)
    word_exceptions =
      ["heibio", "trwy"].map(word => WordException { word, lead: word, form: "Conwy" })
    _ = editor.send(Server.places.add(Entry { spelling: "Conwy", word_exceptions }))
    (id, _) = (removed(editor, "Conwy"), removed(editor, "Bethesda"))
    remove_word(editor, "trwy")
    tab = editor.open_tab("/names/history")
    tab.set_network(:lost_reply(1))
    tab.click("Put back Bethesda")
    expect becomes_true(45s, () => notices(tab).contains("Bethesda"))
    wait(10s)
    tab.click("Put back Conwy")
    wait(1m)
    expect notices(tab).contains("Bethesda")
    expect notices(tab).contains("Conwy has exceptions for “heibio”, “trwy”, which aren't in")

    tab.click(css("[data-kind=warning]:last-of-type [aria-label=Dismiss]"))
    wait(1s)
    expect notices(tab).starts_with("Conwy") and not notices(tab).contains("Bethesda")

    (link, address) = each(("Names", Text("/names")), ("Edit", "/names/{id}/edit"))
    tab.click(link)
    wait(1s)
    expect tab.address() == address and notices(tab) == ""
  })
}

// What has become of an exception's word by the time that the name is put back.
table Fate         | is_in_tables: Bool {
  unchanged        | true
  respelled        | false
  made_a_variant   | false
  removed_before   | false
  removed_since    | false
  entered_again    | true
  given_to_another | true
}

fn Fate.meet(self, editor: TestClient, word: Str) {
  if self is :respelled | :made_a_variant | :given_to_another {
    respell_word(editor, word, "{word}x")
  }

  if self is :removed_since | :entered_again { remove_word(editor, word) }
  if self is :entered_again | :given_to_another { editor.send(Server.words.add(Trigger { word })) }
  if self is :made_a_variant {
    variants: List<Variant> = [Variant { written: word, before: "b" }]
    editor.send(Server.words.add(Trigger { word: "{word}y", variants }))
  }
}

test "a notice names just the exceptions' words that aren't in the tables, whatever the reason" {
  play(() => {
    (editor, first) = (paper_with(detailed_places), each(Fate.all))
    fates = [("am", first), ("dros", each(Fate.unchanged, Fate.removed_since)), ("i", :unchanged)]
    word_exceptions = fates.map(((word, _)) => WordException { word, lead: word, form: "Conwy" })
    conwy = Entry { spelling: "Conwy", word_exceptions }
    _ = editor.send(Server.places.add(conwy))
    if first is :removed_before { remove_word(editor, "am") }
    id = removed(editor, "Conwy")
    for (word, fate) in fates { fate.meet(editor, word) }

    tab = editor.open_tab("/names/history")
    tab.click("Put back Conwy")
    expect entry_of(editor, id) == conwy
    for (word, fate) in fates {
      expect notices(tab).contains("“{word}”") == not fate.is_in_tables
    }

    expect notices(tab).contains("Conwy") == fates.any(((_, fate)) => not fate.is_in_tables)
  })
}

// Telling the editor when a name comes back with an exception for a word that isn't in the tables.
import calls { Edit }
import test_tabs { BrowserTab, css }
import server/scenarios { TestClient, wait }
import ../share/triggers { Trigger }
import ./main { play }
import ./proposals { entry_of }
import ./putting_back { removed, three_names }
import ./tables
import ./words

with scenarios, test_tabs

fn trigger(editor: TestClient, word: Str) -> Trigger {
  copy (editor.send(Server.tables.rulebook()).trigger(word) else never)
}

fn respell(editor: TestClient, word: Str, written: Str) {
  was = trigger(editor, word)
  _ = editor.send(Server.words.update(word, Edit.of(was, Trigger { ..was, word: written })))
}

// What the warnings that are on the screen say.
fn notices(tab: BrowserTab) -> Text { tab.texts(css("[data-kind=warning]")).join("\n") }

test "the editor is told when a name comes back with an exception for a respelled word" {
  play(() => {
    editor = three_names()
    id = removed(editor, "Bethesda")
    tab = editor.open_tab("/names/history")
    tab.click("Put back Bethesda")
    expect tab.is_visible("Bethesda is back on the list.") and notices(tab) == ""

    was = entry_of(editor, id)
    _ = removed(editor, "Bethesda")
    respell(editor, "trwy", "trw")
    tab.reload()
    tab.click("Put back Bethesda")
    expect entry_of(editor, id) == was
    notice = "Bethesda has an exception for “trwy”, which isn't in the tables."
    expect notices(tab).starts_with(notice)
    wait(1m)
    expect notices(tab).starts_with(notice)
  })
}

// Putting a name back, under Recent changes and on its own page.
import calls { Seen }
import test_tabs { css }
import server/scenarios { becomes_true, kill, start, wait }
import ../share/entries { Entry }
import ./account { joined }
import ./helpers/paper { paper_with }
import ./helpers/requests {
  accepting, checked_marks, corrections, edit_entry, entry_of, newest_waiting, place_id,
  putting_back, removed,
}
import ./helpers/samples { detailed_places }
import ./history
import ./lookup
import ./main { play }
import ./people { volunteer }
import ./places { Listed }
import ./proposals

with scenarios, test_tabs

const lines = css(".events p")
const buttons = css(".events button")

test "a name has its old page again, and one more line, across restarts" {
  play(() => {
    editor = paper_with(detailed_places)
    id = removed(editor, "Bethesda")
    kill()
    start([])
    _ = editor.send(putting_back(editor, id))
    kill()
    start([])

    tab = joined("wyn").open_tab("/names/{id}")
    expect tab.texts(css("h1, hgroup p, .note")) == ["Bethesda", "Dyffryn Ogwen", "Pesda in speech"]
    expect tab.texts(lines) == [
      "The editor put back Bethesda",
      "The editor removed Bethesda",
      "The editor added Bethesda",
    ]
    expect tab.texts(css(".events ins")) == ["Bethesta"]
    expect checked_marks(editor, "trwy Besda") == [:right]
  })
}

test "the editor presses Put back, and each of the name's lines links to its page again" {
  play(() => {
    editor = paper_with(detailed_places)
    id = place_id(editor, "Bangor")
    edit_entry(editor, id, was => Entry { ..was, note: "Y ddinas" })
    _ = removed(editor, "Bangor")
    tab = editor.open_tab("/names/history")
    expect tab.texts(buttons) == ["Put back"]
    tab.click("Put back Bangor")
    expect tab.is_visible("Bangor is back on the list.")

    history = ["put back", "removed", "changed", "added"].map(verb => "The editor {verb} Bangor")
    expect tab.texts(css(".events p:has(a[href='/names/{id}'])")) == history
    expect tab.count(buttons) == 0 and tab.count(css(".events li:first-child time")) == 1
    tab.click(css(".events li:first-child a"))
    expect tab.texts(css(".note")) == ["Y ddinas"] and tab.texts(lines) == history
  })
}

test "a removal that was proposed stays accepted, and only its own line names the volunteer" {
  play(() => {
    (editor, mair) = (paper_with(detailed_places), volunteer("mair"))
    id = place_id(editor, "Caergybi")
    listed = Listed { id, entry: entry_of(mair, id) }
    mair.send(Server.proposals.propose_removal(Seen.of(listed), ""))
    editor.send(accepting(editor, newest_waiting(editor)))

    tab = editor.open_tab("/names/history")
    tab.click("Put back Caergybi")
    expect checked_marks(mair, "i Holyhead") == [:doubtful]
    expect corrections(mair, "i Holyhead") == ["i Gaergybi"]
    expect tab.texts(lines)[..2]
      == ["The editor put back Caergybi", "The editor removed Caergybi, as mair proposed"]
    tab.visit("/proposals")
    expect tab.count(css(".proposal, nav .badge")) == 0
    tab.click("Recently settled")
    expect tab.texts(css(".outcome")) == ["Accepted by The editor"]
  })
}

test "only a name's latest removal has the button" {
  play(() => {
    editor = paper_with(detailed_places)
    id = removed(editor, "Bangor")
    _ = editor.send(putting_back(editor, id))
    edit_entry(editor, id, was => Entry { ..was, area: "Gwynedd" })
    _ = removed(editor, "Bangor")
    tab = editor.open_tab("/names/history")
    expect tab.count(buttons) == 1
    tab.click(css(".events li:first-child button"))
    expect entry_of(editor, id) == Entry { spelling: "Bangor", area: "Gwynedd" }
  })
}

test "only the editor has the buttons, and each puts back just its own name" {
  play(() => {
    editor = paper_with(detailed_places)
    ids = [removed(editor, "Bangor"), removed(editor, "Caergybi")]
    for other in [joined("wyn"), volunteer("mair")] {
      desk = other.open_tab("/names/history")
      expect desk.texts(lines)[..2] == ["The editor removed Caergybi", "The editor removed Bangor"]
      expect desk.count(buttons) == 0
    }

    tab = editor.open_tab("/names/history")
    tab.click("Put back Caergybi")
    expect ids.map(id => editor.send(Server.lookup.picked(id)) is none) == [true, false]
    expect tab.texts(css(".events li:has(button) p")) == ["The editor removed Bangor"]
  })
}

test "in a second tab the button changes nothing, and she's still told so once it has gone" {
  play(() => {
    editor = paper_with(detailed_places)
    id = removed(editor, "Bangor")
    first = editor.open_tab("/names/history")
    second = editor.open_tab("/names/history", browser: "laptop")

    // The second follows the first's changes, so it's either cut off or its request is overtaken.
    is_overtaken = each(false, true)
    second.set_network(if is_overtaken { :late_request(5s) } else { :offline })
    if is_overtaken { second.click("Put back Bangor") }
    first.click("Put back Bangor")
    edit_entry(editor, id, was => Entry { ..was, note: "Y ddinas" })
    if not is_overtaken {
      second.click("Put back Bangor")
      second.set_network(:ok)
    }

    expect becomes_true(30s, () => second.is_visible("Bangor has already been put back."))
    expect becomes_true(30s, () => second.count(buttons) == 0)
    wait(3s)
    expect second.is_visible("Bangor has already been put back.")
    first.visit("/names/{id}")
    expect first.texts(css(".note")) == ["Y ddinas"] and first.count(lines) == 4
  })
}

test "a removal among the older changes has the button too, and a lost reply is no refusal" {
  play(() => {
    editor = paper_with(detailed_places)
    id = removed(editor, "Bangor")
    for number in 1..=30 {
      _ = editor.send(Server.places.add(Entry { spelling: "Cae {number}" }))
    }

    tab = editor.open_tab("/names/history")
    tab.click("Older changes")
    tab.set_network(:lost_reply(1))
    tab.click("Put back Bangor")
    expect becomes_true(45s, () => tab.is_visible("Bangor is back on the list."))
    expect tab.count(buttons) == 0 and editor.send(Server.history.of_place(id)).size == 3
  })
}

test "a refusal gives its reason, and leaves the button for when that's mended" {
  play(() => {
    editor = paper_with(detailed_places)
    _ = removed(editor, "Bangor")
    other_id = editor.send(Server.places.add(Entry { spelling: "Bangor", area: "Arfon" })).id
    tab = editor.open_tab("/names/history")
    expect tab.texts(lines)[0] == "The editor added Bangor"
    tab.click("Put back Bangor")
    expect tab.screen().contains("Another entry has its name and area.")
    edit_entry(editor, other_id, was => Entry { ..was, area: "Môn" })
    tab.click("Put back Bangor")
    expect tab.texts(lines)[0] == "The editor put back Bangor"
  })
}

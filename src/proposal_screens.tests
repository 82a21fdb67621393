import test_tabs { css }
import server/scenarios { wait }
import ../share/entries { Entry, TableException, WordException }
import ./account { joined }
import ./helpers/paper { paper_with }
import ./helpers/requests {
  accepting, checked_marks, entry_of, place_id, proposed, removed, table_named,
}
import ./helpers/samples { basic_places, rough_places, varied_places }
import ./main { play }
import ./people { volunteer }
import ./places
import ./proposals

with scenarios, test_tabs

test "a volunteer proposes a correction, which a writer sees once the editor accepts it" {
  play(() => {
    editor = paper_with(varied_places)
    id = place_id(editor, "Bangor")
    (desk, tab) = (joined("wyn").open_tab("/names/{id}"), volunteer("mair").open_tab("/names/{id}"))
    tab.click("Propose a correction")
    tab.click("This name never changes")
    tab.type("Your reason", "Just to see.")
    tab.click("Send to the editor")
    expect tab.is_visible("Waiting for the editor") and not tab.is_visible("Accept")
    expect tab.texts(css(".form strong"))[0] == "Fangor"

    wait(15s)
    expect desk.count(css(".proposal")) == 0 and desk.texts(css(".form strong"))[0] == "Fangor"
    expect not desk.is_visible("Propose a correction") and not desk.is_visible("Proposals")

    office = editor.open_tab("/proposals")
    expect office.texts(css("nav .badge")) == ["1"] and office.is_visible("Waiting (1)")
    expect office.texts(css(".proposal ins, .proposal .note")) == ["Never changes", "Just to see."]
    expect office.texts(css(".new-forms .welsh")) == ["Bangor", "Bangor", "Bangor"]
    office.click("Accept")
    expect office.count(css(".proposal, nav .badge")) == 0

    wait(15s)
    expect desk.texts(css(".form strong"))[0] == "Bangor"
    expect desk.texts(css(".events p"))[0] == "The editor changed Bangor, as mair proposed"
  })
}

test "a volunteer withdraws one proposal, and reads the editor's reply to another" {
  play(() => {
    (editor, mair) = (paper_with(varied_places), volunteer("mair"))
    (bangor, borth) = (place_id(editor, "Bangor"), place_id(editor, "Borth"))
    _ = proposed(mair, bangor, Entry { spelling: "Bangar" })
    tab = mair.open_tab("/names/{borth}/propose")
    tab.click("Propose removing it")
    tab.click("Propose its removal")
    expect tab.texts(css(".proposal h3")) == ["Borth"]
    expect tab.is_visible("Remove this name from the list.")
    tab.click("Withdraw")

    office = editor.open_tab("/proposals")
    expect not office.is_visible("Withdraw")
    office.click("Decline")
    office.type("A reply to mair, if you like", "Not in print.")
    office.click("Decline it")

    tab.visit("/proposals")
    tab.click("Recently settled")
    expect tab.texts(css(".outcome"))
      == ["Declined by The editor: “Not in print.”", "Withdrawn by mair"]
    expect entry_of(mair, bangor).spelling == "Bangor"
  })
}

test "Recently settled has the 50 that were settled last, with the latest first" {
  set_time_limit(2m)
  play(() => {
    (editor, mair) = (paper_with(basic_places), volunteer("mair"))
    id = place_id(editor, "Bangor")
    waiting = List.filled_by(51, i => {
      proposed(mair, id, Entry { spelling: "Bangor", note: "{i + 1}" })
    })

    for proposal in reverse waiting {
      editor.send(Server.proposals.decline(proposal, ""))
      wait(1s)
    }

    office = editor.open_tab("/proposals")
    office.click("Recently settled")
    expect office.texts(css(".proposal ins")) == List.filled_by(50, i => "{i + 1}")
  })
}

test "the editor is shown which proposals an earlier one has overtaken" {
  play(() => {
    (editor, mair) = (paper_with(varied_places), volunteer("mair"))
    id = place_id(editor, "Borth")
    was = entry_of(mair, id)
    first = proposed(mair, id, Entry { ..was, spelling: "Y Borth" })
    _ = proposed(mair, id, Entry { ..was, spelling: "Borth-y-gest" })
    _ = proposed(mair, id, Entry { ..was, note: "Near Aberystwyth." })
    editor.send(accepting(editor, first))

    office = editor.open_tab("/proposals")
    expect office.texts(css(".proposal .alert")) == [
      "It can't be accepted. The same part of this name has been changed since this was proposed.",
      "The name has changed in other ways since this was proposed. Those changes stay.",
    ]
    expect office.texts(css(".proposal ins")) == ["Borth-y-gest", "Near Aberystwyth."]
    expect office.is_disabled(css(".proposal:first-of-type .primary"))
  })
}

test "an accepted removal takes the name off the list" {
  play(() => {
    editor = paper_with(varied_places)
    tab = volunteer("mair").open_tab("/names/{place_id(editor, "Borth")}/propose")
    tab.click("Propose removing it")
    tab.click("Propose its removal")
    editor.open_tab("/proposals").click("Accept")
    tab.reload()
    expect tab.is_visible("That name is no longer on the list.")
  })
}

test "a proposal is sent once, though its reply is lost" {
  play(() => {
    editor = paper_with(varied_places)
    tab = volunteer("mair").open_tab("/names/{place_id(editor, "Borth")}/propose")
    tab.type("Agreed spelling", "Y Borth")
    tab.set_network(:lost_reply(1))
    tab.click("Send to the editor")
    wait(45s)
    expect tab.texts(css(".proposal ins")) == ["Y Borth"]
  })
}

test "a volunteer is told why her second Bangor is waiting, and the editor accepts it" {
  play(() => {
    editor = paper_with(rough_places)
    tab = volunteer("mair").open_tab("/names/new")
    tab.type("Agreed spelling", "Bangor")
    tab.type("Where it is", "Ceredigion")
    tab.click("This name never changes")
    tab.click("Add to the list")
    expect tab.is_visible("That name is already listed, so your entry is waiting for the editor.")
    expect tab.is_visible("Waiting for the editor") and tab.is_visible("Withdraw")

    office = editor.open_tab("/proposals")
    expect office.texts(css(".proposal ins")) == ["Bangor", "Ceredigion", "Never changes"]
    expect office.texts(css(".namesakes span")) == ["Bangor (Arfon)"]
    office.click("Accept")
    expect office.is_visible("The new entry has been listed.")
    office.click("Recently settled")
    office.click(css(".proposal h3 a"))
    expect office.texts(css(".events p")) == ["The editor added Bangor, as mair proposed"]
  })
}

test "a new entry's card has all of its parts and today's namesakes, and it can be declined" {
  play(() => {
    editor = paper_with(rough_places)
    _ = volunteer("mair").send(Server.places.add(Entry {
      spelling: "Y Bala",
      area: "Llŷn",
      english: "Outlet",
      note: "A farm.",
      table_exceptions: [TableException { table_id: table_named(editor, "Soft").id, form: "Fala" }],
      word_exceptions: [WordException { word: "yn", lead: "ym", form: "Mala" }],
    }))

    _ = editor.send(Server.places.add(Entry { spelling: "Bala", area: "Môn" }))
    office = editor.open_tab("/proposals")
    parts: List<Text> = ["Y Bala", "Llŷn", "Outlet", "A farm.", "Fala", "ym Mala"]
    expect office.texts(css(".proposal ins")) == parts
    expect office.texts(css(".namesakes span")) == ["Y Bala", "Bala (Môn)"]
    office.click("Decline")
    office.click("Decline it")
    office.click("Recently settled")
    expect office.texts(css(".proposal ins")) == parts and office.count(css(".proposal a")) == 0
  })
}

test "a second entry can still be accepted once the first has been removed" {
  play(() => {
    editor = paper_with(basic_places)
    maelor = Entry { spelling: "Bangor", area: "Maelor" }
    expect volunteer("mair").send(Server.places.add(maelor)).is_waiting
    _ = removed(editor, "Bangor")

    office = editor.open_tab("/proposals")
    expect office.texts(css(".namesakes span")) == ["No place has this name any more."]
    expect checked_marks(editor, "i Fangor").is_empty()
    office.click("Accept")
    expect checked_marks(editor, "i Fangor") == [:right]
  })
}

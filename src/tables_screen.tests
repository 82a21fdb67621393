import test_tabs { css }
import server/scenarios
import ../share/entries { Entry }
import ./account { joined, signed_in }
import ./helpers/paper { paper_with }
import ./helpers/requests { table_named }
import ./helpers/samples { varied_places }
import ./main { play }
import ./people { volunteer }
import ./places

with scenarios, test_tabs

test "the editor loads the standard tables, and a writer reads them" {
  play(() => {
    (office, desk) = (signed_in("editor").open_tab("/tables"), joined("wyn").open_tab("/tables"))
    expect desk.is_visible("The editor hasn't entered any tables yet.")
    expect not desk.is_visible("Load the standard tables")

    office.click("Load the standard tables")
    desk.reload()
    expect desk.texts(css("[aria-label=Aspirate] .changes li"))
      == ["P → Ph", "T → Th", "C → Ch", "Ch stays", "Ph stays", "Th stays"]
    expect desk.is_visible("G is dropped")
    expect desk.texts(css("[aria-label=Nasal] .words p")) == ["yn in"]
    expect desk.texts(css("[aria-label=Nasal] .words small")) == ["ym before m", "yng before ng"]
    expect desk.texts(css("[aria-label='No change'] b")) == ["ger", "rhwng"]
  })
}

test "the editor enters a table and a word that triggers it, and removes them again" {
  play(() => {
    tab = signed_in("editor").open_tab("/tables")
    tab.click("Add a table")
    tab.type("Name of the table", "Nasal")
    tab.click("Add a row")
    tab.type("Beginning 1", "ngh")
    tab.type("Becomes 1", "m")
    tab.click("Save")
    expect tab.is_visible("Enter one or two letters, such as c or ll.")
    tab.type("Beginning 1", "B")
    tab.click("Save")
    expect tab.texts(css(".changes li")) == ["B → M"]

    tab.click("Add a word")
    tab.type("Word", "Yn")
    tab.click("It's spelled differently before some letters")
    tab.type("Spelling 1", "ym")
    tab.type("Before 1", "m")
    tab.click("Save")
    expect tab.texts(css("[aria-label=Nasal] .words small")) == ["ym before m"]

    tab.click("Edit yn")
    tab.type("Triggers", "No change")
    tab.click("Save")
    expect tab.texts(css("[aria-label='No change'] b")) == ["yn"]

    tab.click("Edit yn")
    tab.click("Remove this word")
    tab.click("Remove")
    tab.click("Edit Nasal")
    tab.click("Remove this table")
    tab.click("Remove")
    expect tab.is_visible("Load the standard tables")
  })
}

test "before saving a table, the editor sees whose forms it would change" {
  play(() => {
    tab = paper_with(varied_places).open_tab("/tables")
    tab.click("Edit Soft")
    expect tab.is_visible("No listed name would get a different form.")

    // Marchlyn and Talysarn Halt have exceptions, so their rows make no difference.
    for row in ["1", "2", "7"] { tab.type("Becomes {row}", "x") }
    expect tab.is_visible("2 names would get a different form.")
    expect tab.texts(css("aside li del")) == ["Ben-y-groes", "Borth"]
    expect tab.texts(css("aside li .welsh")) == ["Xen-y-groes", "Xorth"]
  })
}

test "an edit that changes many names counts them all, and lists the first few" {
  play(() => {
    editor = paper_with(varied_places)
    for number in 1..=13 {
      _ = editor.send(Server.places.add(Entry { spelling: "Tyddyn {number}" }))
    }

    tab = editor.open_tab("/tables")
    tab.click("Edit Soft")
    tab.click("Remove row 2")
    expect tab.is_visible("13 names would get a different form.")
    expect tab.count(css("aside li")) == 12 and tab.is_visible("And 1 more.")
  })
}

test "a volunteer is offered no way to edit the tables, and can't open the editor's form" {
  play(() => {
    soft = table_named(paper_with(varied_places), "Soft")
    tab = volunteer("mair").open_tab("/tables")
    expect tab.count(css("main button, main a")) == 0
    tab.visit("/tables/{soft.id}/edit")
    expect tab.is_visible("Only the editor can change the tables.")
  })
}

test "the editor is told which names keep a word from being respelled" {
  play(() => {
    tab = paper_with(varied_places).open_tab("/tables")
    tab.click("Edit o")
    tab.type("Word", "oddi")
    tab.click("Save")
    expect tab.is_visible("“o” can't be respelled, since 1 name has an exception for it: Bethesda.")
  })
}

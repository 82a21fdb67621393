import test_tabs { css }
import server/scenarios { wait }
import ../share/entries { Entry }
import ./account { joined }
import ./helpers/paper { paper_with }
import ./helpers/requests { edit_entry, place_id }
import ./helpers/samples { varied_places }
import ./main { play }
import ./people { volunteer }

with scenarios, test_tabs

const forms = css(".form strong")

test "a volunteer sees a new name's forms as they type it and its exceptions" {
  play(() => {
    _ = paper_with(varied_places)
    tab = volunteer("mair").open_tab("/names")
    tab.click("Add a name")
    tab.type("Agreed spelling", "Portmeirion")
    expect tab.texts(forms) == ["Bortmeirion", "Mhortmeirion", "Phortmeirion"]
    tab.click("This name never changes")
    expect tab.texts(forms) == ["Portmeirion", "Portmeirion", "Portmeirion"]

    tab.type("Exception to add", "Soft form")
    tab.click("Add exception")
    tab.type("Soft form", "Borthmeirion")
    tab.type("Exception to add", "After yn")
    tab.click("Add exception")
    expect tab.value("Form after yn") == "Portmeirion"
    tab.type("How yn is written", "ym")
    tab.click("Add to the list")
    expect tab.texts(css("h1")) == ["Portmeirion"]
    expect tab.texts(forms) == ["Borthmeirion", "Portmeirion", "Portmeirion"]
    expect tab.texts(css("[aria-label=Nasal] li")) == ["ym Portmeirion Exception"]
  })
}

test "a name that's already listed is refused, and what was typed stays" {
  play(() => {
    tab = paper_with(varied_places).open_tab("/names/new")
    tab.type("Agreed spelling", "Bangor")
    tab.type("Where it is", "Arfon")
    tab.click("Add to the list")
    expect tab.is_visible("Bangor is already listed. If this is another place, say where it is.")
    expect tab.value("Where it is") == "Arfon"
  })
}

test "a name is added once, whatever the network does" {
  play(() => {
    tab = volunteer("mair").open_tab("/names/new")
    tab.type("Agreed spelling", "Nefyn")
    tab.set_network(each(:lost_request(1), :lost_reply(1), :repeat(5s)))
    tab.click("Add to the list")
    wait(45s)
    expect tab.texts(css("h1")) == ["Nefyn"]
  })
}

test "the editor takes away an exception, and then removes the name" {
  play(() => {
    editor = paper_with(varied_places)
    tab = editor.open_tab("/names/{place_id(editor, "Marchlyn")}")
    tab.click("Edit")
    tab.click("Remove: Soft form")
    tab.click("Save")
    expect tab.texts(forms)[0] == "Farchlyn"

    tab.click("Edit")
    tab.click("Remove this name")
    tab.click("Remove")
    expect tab.address() == "/names" and tab.count(css("tbody a")) == 13
  })
}

test "an edit doesn't overwrite one that was saved while the form was open" {
  play(() => {
    editor = paper_with(varied_places)
    id = place_id(editor, "Bangor")
    tab = editor.open_tab("/names/{id}/edit")
    tab.type("Note for writers", "The city.")
    edit_entry(editor, id, was => Entry { ..was, area: "Gwynedd" })
    wait(15s)
    tab.click("Save")
    tab.click("Save")
    expect tab.is_visible("Gwynedd") and tab.is_visible("The city.")
  })
}

test "a writer isn't offered the forms, and is told why at their addresses" {
  play(() => {
    id = place_id(paper_with(varied_places), "Bangor")
    tab = joined("wyn").open_tab("/names")
    expect not tab.is_visible("Add a name")
    tab.visit("/names/{id}")
    expect not tab.is_visible("Edit")
    tab.visit("/names/new")
    expect tab.is_visible("Only volunteers can add names. Ask the editor to make you one.")
    tab.visit("/names/{id}/edit")
    expect tab.is_visible("Only the editor can change a listed name.")
  })
}

// An entry's spellings to avoid, on its forms, its page, its cards and its history.
import test_tabs { css }
import server/scenarios
import ../share/entries { Entry, Spelling }
import ./helpers/paper { paper_with }
import ./helpers/requests { checked_marks, corrections, edit_entry, place_id }
import ./helpers/samples { other_named_places }
import ./main { play }
import ./people { volunteer }

with scenarios, test_tabs

const offer = css(".offer button")

test "a volunteer enters spellings to avoid, which show on its page, its history and Find" {
  play(() => {
    tab = volunteer("mair").open_tab("/names/new")
    tab.type("Agreed spelling", "Cricieth")
    for i, spelling in ["Crickieth", "Criccieth", "Cruccaith"] {
      tab.click("Add a spelling to avoid")
      tab.type("Spelling to avoid {i + 1}", spelling)
    }

    tab.double_click("Remove spelling to avoid 1")
    expect tab.count(offer) == 0
    tab.click("Add to the list")
    expect tab.texts(css(".avoided")) == ["To avoid: Criccieth, Cruccaith"]
    expect tab.texts(css(".events ins")) == ["Criccieth, Cruccaith"]
    tab.visit("/find?form=Cricieth")
    expect tab.texts(css(".sources .avoided")) == ["To avoid: Criccieth, Cruccaith"]
  })
}

test "one that's refused stays in the form, with the reason" {
  play(() => {
    editor = paper_with(other_named_places)
    tab = editor.open_tab("/names/{place_id(editor, "Conwy")}/edit")
    tab.click("Add a spelling to avoid")
    tab.click("Save")
    expect tab.is_visible("Enter a name of up to 80 characters.")
    tab.type("Spelling to avoid 2", "Con-way")
    tab.click("Save")
    expect tab.is_visible("Con-way counts as Conway, which is already a spelling to avoid.")
    expect tab.value("Spelling to avoid 2") == "Con-way"
  })
}

test "the editor takes the offer to avoid an old spelling, and one line has both changes" {
  play(() => {
    editor = paper_with(other_named_places)
    tab = editor.open_tab("/names/{place_id(editor, "Trefdraeth")}/edit")
    expect tab.count(offer) == 0
    tab.type("Agreed spelling", "Tudraeth")
    tab.click("Add Trefdraeth to the spellings to avoid")
    expect tab.count(offer) == 0
    tab.click("Save")
    expect tab.texts(css(".events p"))
      == ["The editor changed Tudraeth", "The editor added Trefdraeth"]
    expect tab.texts(css(".events dt")) == ["Spelling", "To avoid"]
    expect tab.texts(css(".events ins")) == ["Tudraeth", "Trefdraeth"]
    expect checked_marks(editor, "i Drefdraeth") == [:wrong]
    expect corrections(editor, "i Drefdraeth") == ["i Dudraeth"]
  })
}

test "nothing is added if the offer isn't taken" {
  play(() => {
    editor = paper_with(other_named_places)
    tab = editor.open_tab("/names/{place_id(editor, "Conwy")}/edit")
    tab.type("Agreed spelling", "Aberconwy")
    expect tab.texts(offer) == ["Add Conwy to the spellings to avoid"]
    tab.click("Save")
    expect tab.texts(css("h1")) == ["Aberconwy"]
    expect tab.texts(css(".avoided")) == ["To avoid: Conway"]
  })
}

test "there's no offer if the old spelling is the same as the new, or would be a 21st" {
  play(() => {
    editor = paper_with(other_named_places)
    id = place_id(editor, "Menai")
    (spelling, count, offers) = each(("Y Menai", 0, 0), ("Fenai", 19, 1), ("Fenai", 20, 0))
    avoided = List.filled_by(count, i => Spelling("Menai {i}"))
    edit_entry(editor, id, was => Entry { ..was, avoided })
    tab = editor.open_tab("/names/{id}/edit")
    tab.type("Agreed spelling", spelling)
    expect tab.count(offer) == offers
  })
}

test "a volunteer is made the offer too, and her proposal's card shows it" {
  play(() => {
    editor = paper_with(other_named_places)
    tab = volunteer("mair").open_tab("/names/{place_id(editor, "Conwy")}/propose")
    tab.type("Agreed spelling", "Aberconwy")
    tab.click("Add Conwy to the spellings to avoid")
    tab.click("Send to the editor")
    expect tab.texts(css(".avoided")) == ["To avoid: Conway"]
    expect tab.texts(css(".proposal dd")) == ["Conwy Aberconwy", "Conway Conway, Conwy"]
  })
}

test "a volunteer is told whose other name hers is, and its card shows that place" {
  play(() => {
    editor = paper_with(other_named_places)
    tab = volunteer("mair").open_tab("/names/new")
    for (name, reason) in [
      ("Conway", "Conway is a spelling to avoid for Conwy"),
      ("Y Mold", "Mold is the English name for Yr Wyddgrug"),
    ] {
      tab.visit("/names/new")
      tab.type("Agreed spelling", name)
      tab.type("Where it is", "Llŷn")
      tab.click("Add to the list")
      expect tab.is_visible("{reason}, so your entry is waiting for the editor.")
    }

    expect editor.open_tab("/proposals").texts(css(".namesakes span"))
      == ["Conwy has Conway as a spelling to avoid", "Yr Wyddgrug has Mold as the English name"]
  })
}

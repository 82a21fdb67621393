import test_tabs { css }
import server/scenarios
import ./account { joined }
import ./helpers/paper { paper_with }
import ./helpers/requests { place_id }
import ./helpers/samples { other_named_places, varied_places }
import ./main { play }

with scenarios, test_tabs

const listed_names = css("tbody a")

test "the list is in Welsh order, and has each name's forms" {
  play(() => {
    tab = paper_with(varied_places).open_tab("/names")
    expect tab.texts(listed_names).join(", ")
      == "Y Bala, Bangor, Bethesda, Blaenau Ffestiniog, Borth, Caergybi, Caernarfon, Chwilog, "
        + "Glanaber, Llanaber, Marchlyn, Pen-y-groes, Porth, Talysarn Halt"
    expect tab.texts(css("tbody tr:nth-child(7) .welsh"))
      == ["Caernarfon", "Gaernarfon", "Nghaernarfon", "Chaernarfon"]
    expect tab.texts(css("tbody tr:nth-child(11) .welsh")) == List.filled(4, Text("Marchlyn"))
    expect tab.texts(css("tbody tr:has(.badge) a")) == ["Bethesda", "Marchlyn", "Talysarn Halt"]
  })
}

test "the list is searched by a spelling, a form, an area or an English name" {
  play(() => {
    editor = paper_with(varied_places)
    (address, names) = each(
      ("search=penygroes", "Pen-y-groes"),
      ("search=nghaer", "Caergybi, Caernarfon"),
      ("search=arfon+ban", "Bangor"),
      ("search=holyhead", "Caergybi"),
      ("filter=exceptions:some", "Bethesda, Marchlyn, Talysarn Halt"),
      ("search=aber&sort=-area", "Llanaber, Glanaber"),
    )
    expect editor.open_tab("/names?{address}").texts(listed_names).join(", ") == names
  })
}

test "the list is searched by a spelling to avoid, or part of one" {
  play(() => {
    tab = paper_with(other_named_places).open_tab("/names?search={each("Carnarvon", "arvon")}")
    expect tab.texts(listed_names) == ["Caernarfon"]
  })
}

test "an empty list says so" {
  play(() => {
    expect joined("wyn").open_tab("/names").is_visible("No names have been added yet.")
  })
}

test "a name's page has its phrase after each word, and marks an exception" {
  play(() => {
    editor = paper_with(varied_places)
    tab = editor.open_tab("/names/{place_id(editor, "Bethesda")}")
    expect tab.texts(css(".form strong")) == ["Fethesda", "Methesda", "Bethesda"]
    expect tab.texts(css(".why")) == ["B becomes F", "B becomes M", "No change"]
    expect tab.texts(css("[aria-label=Soft] li"))[8..11]
      == ["i Fethesda", "neu Fethesda", "o Besda Exception"]
    expect tab.texts(css("[aria-label=Nasal] li")) == ["ym Methesda"]
    expect tab.texts(css("[aria-label='Other words'] li")) == ["ger Bethesda", "rhwng Bethesda"]
  })
}

import test_tabs { css }
import server/scenarios { becomes_true, wait }
import ../share/entries { Entry }
import ./account { joined }
import ./helpers/paper { paper_with }
import ./helpers/samples { basic_places, other_named_places, varied_places }
import ./helpers/screens { find }
import ./main { play }
import ./places

with scenarios, test_tabs

test "a writer sees every name that could have produced a form, and how" {
  play(() => {
    _ = paper_with(varied_places)
    tab = joined("wyn").open_tab("/find")
    expect find(tab, "lanaber") == ["Glanaber", "Llanaber"]
    expect tab.is_visible("2 listed names have this form.")
    expect find(tab, "Borth") == ["Borth", "Porth"]
    expect tab.texts(css(".route p")) == ["Borth As listed", "Borth Soft form"]
    expect tab.count(css(".verdict")) == 0

    // It's "o Besda", so o is left out.
    expect find(tab, "Fethesda") == ["Bethesda"]
    expect tab.texts(css(".route small"))
      == ["After am, ar, at, dros, drwy, gan, heb, hyd, i, neu, trwy, wrth"]
  })
}

test "the word before a form puts the name that fits it first" {
  play(() => {
    tab = paper_with(varied_places).open_tab("/find")
    expect find(tab, "“I Borth.”") == ["Porth", "Borth"]
    expect tab.texts(css(".verdict"))
      == ["i Borth is right for this name.", "For this name, the paper writes i Forth."]
    expect find(tab, "yn Mangor") == ["Bangor"]
    expect tab.texts(css(".verdict")) == ["For this name, the paper writes ym Mangor."]
  })
}

test "a form that an exception rules out, or a misspelling, is offered apart" {
  play(() => {
    tab = paper_with(varied_places).open_tab("/find")
    expect find(tab, "i Farchlyn").is_empty() and tab.is_visible("No listed name has this form.")
    expect tab.texts(css(".near a")) == ["Marchlyn"]
    expect tab.is_visible("A table would give this form, but the name has an exception.")
    expect find(tab, "Gaernarvon").is_empty() and tab.texts(css(".near a")) == ["Caernarfon"]
    expect find(tab, "Nghaer").is_empty()
      and tab.texts(css(".near a")) == ["Caergybi", "Caernarfon"]
    expect find(tab, "Llundain").is_empty() and tab.count(css(".near")) == 0
  })
}

test "a place is found by an other name, once, with the paper's phrase after a known word" {
  play(() => {
    _ = paper_with(other_named_places)
    tab = joined("wyn").open_tab("/find")
    expect find(tab, "Nghaernarvon") == ["Caernarfon"] and tab.count(css(".near")) == 0
    expect tab.is_visible("No listed name has this form. It's another name for 1 place.")
    expect tab.texts(css(".other-names .route")) == ["Caernarvon is a spelling to avoid."]
    expect tab.count(css(".verdict")) == 0
    expect find(tab, "yn Holyhead") == ["Caergybi"]
    expect tab.texts(css(".other-names .route")) == ["Holyhead is the English name."]
    expect tab.texts(css(".verdict")) == ["For this name, the paper writes yng Nghaergybi."]
  })
}

test "similar names are still offered when the text is only an other name" {
  play(() => {
    editor = paper_with(other_named_places)
    _ = editor.send(Server.places.add(Entry { spelling: "Conway Isaf" }))
    tab = editor.open_tab("/find")
    expect find(tab, "Conway") == ["Conwy"] and tab.texts(css(".near a")) == ["Conway Isaf"]
  })
}

test "those places come after the names that have the form" {
  play(() => {
    editor = paper_with(other_named_places)
    _ = editor.send(Server.places.add(Entry { spelling: "Conway", area: "Llŷn" }))
    tab = editor.open_tab("/find")
    expect find(tab, "Gonway") == ["Conway", "Conwy"]
    expect tab.texts(css(".other-names h2")) == ["Conwy"]
  })
}

test "a right phrase is right with a quotation opened in it" {
  play(() => {
    tab = paper_with(other_named_places).open_tab("/find")
    expect find(tab, "i “Gaernarfon”") == ["Caernarfon"]
    expect tab.texts(css(".verdict")) == ["i Gaernarfon is right for this name."]
  })
}

test "until the server answers, Find says that it's waiting, and not that no name has the form" {
  play(() => {
    _ = paper_with(basic_places)
    (tab, status) = (joined("wyn").open_tab("/find"), css("main [role=status]"))
    tab.set_network(:offline)
    expect find(tab, "ym Mangor").is_empty() and tab.texts(status) == ["Waiting for the list…"]
    wait(1m)
    expect tab.texts(status) == ["Waiting for the list…"]
    tab.set_network(:ok)
    expect becomes_true(30s, () => tab.texts(css(".sources h2")) == ["Bangor"])

    expect find(tab, "Zzz").is_empty() and tab.texts(status) == ["No listed name has this form."]
    tab.set_network(:offline)
    expect find(tab, "i Gaergybi").is_empty() and tab.texts(status) == ["Waiting for the list…"]
  })
}

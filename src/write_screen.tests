import calls { Edit }
import test_tabs { css }
import server/scenarios { becomes_true, TestClient, wait }
import ../share/entries { Entry, WordException }
import ./account { joined }
import ./helpers/paper { paper_with }
import ./helpers/requests { one_row, place_id, remove_place, removed, table_named }
import ./helpers/samples { basic_places, named, other_named_places, varied_places }
import ./helpers/screens { answer, pick }
import ./lookup
import ./main { play }
import ./places
import ./tables

with scenarios, test_tabs

test "a writer picks a name and a word, and copies the phrase" {
  play(() => {
    _ = paper_with(varied_places)
    tab = joined("wyn").open_tab("/")
    tab.type("Place", "caer")
    expect tab.texts(css("[role=option] span")) == ["Caergybi", "Caernarfon"]
    pick(tab, "holyhead")
    tab.click("yn")
    expect answer(tab) == "yng Nghaergybi | “yn” triggers the Nasal table, where C becomes Ngh."
    expect tab.texts(css(".headline mark")) == ["Ngh"]
    tab.click("Copy")
    expect tab.copied() == "yng Nghaergybi"

    tab.reload()
    expect tab.value("Place") == "Caergybi" and answer(tab).starts_with("yng Nghaergybi")
  })
}

test "each kind of answer gives its reason" {
  play(() => {
    tab = paper_with(varied_places).open_tab("/")
    for (name, word, expected) in [
      ("chwilog", "i", "i Chwilog | “i” triggers the Soft table, where Ch stays."),
      ("glanaber", "O", "o Lanaber | “o” triggers the Soft table, where G is dropped."),
      ("bala", "i", "i'r Bala | “i” triggers the Soft table, which doesn't change this beginning."),
      ("bangor", "yng", "ym Mangor | “yn” triggers the Nasal table, where B becomes M."),
      ("bangor", "ger", "ger Bangor | “ger” changes nothing."),
      ("bethesda", "o", "o Besda | Bethesda has its own exception after “o”."),
      (
        "marchlyn",
        "i",
        "i Marchlyn | “i” triggers the Soft table, but Marchlyn has its own exception to that.",
      ),
      (
        "talysarn",
        "a",
        "a Talysarn Halt | “a” triggers the Aspirate table, but Talysarn Halt is listed as never changing.",
      ),
      (
        "bangor",
        "mewn",
        "mewn Bangor | “mewn” isn't in the paper's tables, so the name is shown as it's listed.",
      ),
    ] {
      pick(tab, name)
      tab.type("Word before it", word)
      expect answer(tab) == expected
    }
  })
}

test "an open answer follows the editor's change to a table, and the name's removal" {
  play(() => {
    editor = paper_with(varied_places)
    (id, soft) = (place_id(editor, "Bangor"), table_named(editor, "Soft"))
    tab = joined("wyn").open_tab("/?name={id}&word=i")
    expect answer(tab).starts_with("i Fangor")

    change = Edit.of(editor.send(Server.tables.sheet(soft.id)), one_row("Soft", "b", "v"))
    _ = editor.send(Server.tables.update(soft.id, change))
    wait(15s)
    expect answer(tab).starts_with("i Vangor")

    remove_place(editor, id)
    wait(15s)
    expect tab.is_visible("That name is no longer on the list.")
  })
}

test "a new paper's first screen says what's missing" {
  play(() => {
    tab = joined("wyn").open_tab("/")
    expect tab.is_visible("No words have been entered in the tables yet.")
    tab.type("Place", "bangor")
    expect tab.is_visible("No listed name matches")
  })
}

test "before the server replies, Enter doesn't pick a name that was offered for other letters" {
  play(() => {
    tab = paper_with(varied_places).open_tab("/")
    tab.type("Place", "b")
    tab.set_network(:offline)
    tab.type("Place", "porth")
    expect tab.is_visible("Looking…")
    tab.press_in("Place", "enter")
    expect tab.value("Place") == "porth"
  })
}

test "names that begin with what's typed come first, and a picked name's note is shown" {
  play(() => {
    tab = paper_with(varied_places).open_tab("/")
    tab.type("Place", "lla")
    expect tab.texts(css("[role=option] span")) == ["Llanaber", "Glanaber"]
    pick(tab, "caernarfon")
    tab.click("i")
    expect tab.is_visible("Never Caernarvon, except in a quotation.")
  })
}

test "an exception for a word still applies when that's only a spelling of another" {
  play(() => {
    editor = paper_with(varied_places)
    exception = WordException { word: "ym", lead: "ym", form: "Methel Bach" }
    _ = editor.send(Server.places.add(Entry { spelling: "Bethel", word_exceptions: [exception] }))
    tab = editor.open_tab("/")
    pick(tab, "bethel")
    tab.type("Word before it", "ym")
    expect answer(tab) == "ym Methel Bach | Bethel has its own exception after “ym”."
    tab.type("Word before it", "yng")
    expect answer(tab).starts_with("ym Methel |")
  })
}

test "a word typed as a name's exception spells it gets that exception" {
  play(() => {
    editor = paper_with(varied_places)
    exception = WordException { word: "o", lead: "oddi ar", form: "Ynys Enlli" }
    _ = editor.send(Server.places.add(Entry { spelling: "Enlli", word_exceptions: [exception] }))
    tab = editor.open_tab("/")
    pick(tab, "enlli")
    tab.type("Word before it", "oddi ar")
    expect answer(tab) == "oddi ar Ynys Enlli | Enlli has its own exception after “o”."
  })
}

test "each of a dozen places that share a name can be picked" {
  play(() => {
    editor = paper_with(varied_places)
    for number in reverse 10..22 {
      _ = editor.send(Server.places.add(Entry { spelling: "Tŷ Newydd", area: "Plwyf {number}" }))
    }

    tab = editor.open_tab("/")
    tab.type("Place", "ty newydd")
    expect tab.texts(css("[role=option] small")) == List.filled_by(12, i => "Plwyf {10 + i}")
  })
}

test "the menu's Write link leads back to the first screen" {
  play(() => {
    tab = joined("wyn").open_tab("/find")
    tab.click("Write")
    expect tab.texts(css("h1")) == ["Which form do I write?"]
  })
}

test "a place is picked by a spelling to avoid" {
  play(() => {
    tab = paper_with(other_named_places).open_tab("/?word=i")
    tab.type("Place", "Carnarvon")
    expect tab.texts(css("[role=option]")) == ["Caernarfon"]
    tab.press("enter")
    expect tab.texts(css(".headline")) == ["i Gaernarfon"]
  })
}

fn paper_with_porth() -> TestClient {
  names = "Aberporth Porth Bryn Cemaes Dinas Edern Garn Harlech Llanrug Morfa Nefyn"
  paper_with(basic_places + named(names.words().list().map(it => Text(it))))
}

const offers = css("[role=option] span")

test "Escape closes the offers and keeps the text, and a click shows them again" {
  play(() => {
    tab = paper_with(basic_places).open_tab("/?word=i")
    tab.type("Place", "ba")
    expect tab.texts(offers) == ["Bangor", "Y Bala"]
    tab.press("escape")
    expect tab.count(offers) == 0 and tab.value("Place") == "ba" and answer(tab) == "i …"

    tab.click("Place")
    expect tab.texts(offers) == ["Bangor", "Y Bala"]
    tab.press("down")
    tab.press("enter")
    expect tab.value("Place") == "Y Bala" and tab.texts(css(".headline")) == ["i'r Bala"]
  })
}

test "a quick Enter picks nothing, and picks the typed name once the offers for it have come" {
  play(() => {
    tab = paper_with_porth().open_tab("/?word=yn")
    tab.click("Place")
    tab.set_network(:late_reply(1s), only: "Porth")
    tab.paste("Place", "Porth")
    expect tab.texts(offers) == ["Aberporth"]
    has_moved_down = each(false, true)
    if has_moved_down { tab.press("down") }
    tab.press("enter")
    expect tab.value("Place") == "Porth" and answer(tab) == "yn …"

    wait(5s)
    expect tab.value("Place") == "Porth" and tab.texts(offers) == ["Porth", "Aberporth"]
    tab.press("enter")
    expect answer(tab).starts_with(if has_moved_down { "yn Aberporth |" } else { "ym Mhorth |" })
  })
}

test "a name that's shown can be clicked before the offers have come" {
  play(() => {
    tab = paper_with_porth().open_tab("/?word=yn")
    tab.set_network(:offline)
    tab.type("Place", "Porth")
    tab.click(css("[role=option]", text: "Aberporth"))
    expect tab.value("Place") == "Aberporth" and tab.count(offers) == 0
    tab.set_network(:ok)
    expect becomes_true(10s, () => answer(tab).starts_with("yn Aberporth |"))
  })
}

test "whatever the box held before, Enter only picks from the server's offers for what it holds" {
  set_time_limit(2m)
  play(() => {
    editor = paper_with_porth()
    tab = editor.open_tab("/?word=yn")
    (earlier, is_answered) = (each("", "r", "Aber", "Porthor"), each(true, false))
    for text in ["Porth", "n", ""] {
      tab.type("Place", earlier)
      if not is_answered { tab.set_network(:offline) }
      tab.type("Place", "{text}x")
      tab.type("Place", text)
      tab.press("enter")
      best = editor.send(Server.lookup.suggest(text))[0].entry.spelling
      expect tab.value("Place") == if is_answered { Text(best) } else { Text(text) }
      tab.set_network(:ok)
      wait(10s)
    }

    // A name that was picked is text in the box too.
    pick(tab, "Bangor")
    tab.click("Place")
    tab.press("enter")
    expect tab.value("Place") == "Bangor"
  })
}

const no_longer_listed = "That name is no longer on the list."

test "a picked name stays in its box until the server answers, and only then may be gone" {
  play(() => {
    editor = paper_with(basic_places)
    tab = joined("wyn").open_tab("/?word=yn")
    tab.type("Place", "Bang")
    tab.set_network(:offline)
    tab.press("enter")
    for _ in 0..2 {
      expect tab.value("Place") == "Bangor" and not tab.is_visible(no_longer_listed)
      expect tab.is_visible("Waiting for the list…")
      wait(1m)
    }

    tab.set_network(:ok)
    expect becomes_true(30s, () => answer(tab).starts_with("ym Mangor |"))
    _ = removed(editor, "Bangor")
    expect becomes_true(30s, () => tab.is_visible(no_longer_listed))
    expect not tab.is_visible("Waiting for the list…")
  })
}

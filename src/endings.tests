// A name with a short word joined to its end, as in Caergybi'r, on each screen that looks for
// names.
import test_tabs { BrowserTab, css }
import server/scenarios { TestClient }
import ./helpers/paper { paper_with }
import ./helpers/samples { named, varied_places }
import ./helpers/screens { find }
import ./main { play }

with scenarios, test_tabs

fn paper_with_longer_names() -> TestClient {
  paper_with(varied_places + named(["Pentre", "Pentre'r Felin", "Tre'r-ddôl"]))
}

fn check_article(tab: BrowserTab, article: Str) {
  tab.type("Article", article)
  tab.click("Check the names")
}

// Takes every correction, and gives the text that's left to edit.
fn corrected(tab: BrowserTab) -> Text {
  for label in tab.texts(css(".meaning button")) { tab.click(label) }
  tab.click("Edit the text")
  tab.value("Article")
}

test "a name with an ending is checked in an article, and its correction keeps the ending" {
  play(() => {
    tab = paper_with_longer_names().open_tab("/proofread")
    check_article(tab, "Aeth y côr o Gaernarfon i Caergybi'r wythnos diwethaf.")
    expect tab.is_visible("2 names found, 1 to look at")
    expect tab.texts(css(".meaning button")) == ["Use “i Gaergybi”"]
    expect corrected(tab) == "Aeth y côr o Gaernarfon i Gaergybi'r wythnos diwethaf."

    check_article(tab, "Yn Bethesda’r oedd y cyngerdd.")
    expect corrected(tab) == "Ym Methesda’r oedd y cyngerdd."

    check_article(tab, "Aeth o Fethesda'n gynnar. Mae'r ffordd i Bala'n brysur.")
    expect corrected(tab) == "Aeth o Besda'n gynnar. Mae'r ffordd i'r Bala'n brysur."

    check_article(tab, "SIOE YN CAERGYBI'N LLWYDDIANT")
    expect corrected(tab) == "SIOE YNG NGHAERGYBI'N LLWYDDIANT"

    check_article(tab, "Mae Caergybi'n brysur, a Bethesda'i hun yn dawel.")
    expect tab.is_visible("2 names found, nothing to correct")
  })
}

test "in an article, a longer name is taken before a name with an ending" {
  play(() => {
    tab = paper_with_longer_names().open_tab("/proofread")
    check_article(
      tab,
      "Bu yn Pentre'r Felin, ac aeth i Tre'r-ddôl. Bydd yn Pentre'r wythnos nesaf.",
    )
    expect tab.is_visible("3 names found, 3 to look at")
    expect tab.texts(css(".meaning a")) == ["Pentre'r Felin", "Tre'r-ddôl", "Pentre"]
    expect corrected(tab)
      == "Bu ym Mhentre'r Felin, ac aeth i Dre'r-ddôl. Bydd ym Mhentre'r wythnos nesaf."
  })
}

test "a form with an ending is traced to its name, and the word before it is checked" {
  play(() => {
    tab = paper_with_longer_names().open_tab("/find")
    expect find(tab, "Gaergybi'r") == ["Caergybi"] and tab.count(css(".near")) == 0
    expect tab.texts(css(".route p")) == ["Gaergybi Soft form"]
    expect find(tab, "Besda’n") == ["Bethesda"]
    expect tab.texts(css(".route p")) == ["Besda Its own exception"]

    expect find(tab, "i Gaergybi'n") == ["Caergybi"]
    expect tab.texts(css(".verdict")) == ["i Gaergybi is right for this name."]
    expect find(tab, "i Caergybi'n") == ["Caergybi"]
    expect tab.texts(css(".verdict")) == ["For this name, the paper writes i Gaergybi."]
  })
}

test "the list's search finds a form with an ending" {
  play(() => {
    editor = paper_with_longer_names()
    (search, names) = each(
      ("Gaergybi'r", "Caergybi"),
      ("Bentre’n felin", "Pentre'r Felin"),
      ("Pentre'r", "Pentre, Pentre'r Felin"),
    )
    tab = editor.open_tab("/names?search={search.percent_encode()}")
    expect tab.texts(css("tbody a")).join(", ") == names
  })
}

test "the picker offers a name that's typed with an ending, after any longer name" {
  play(() => {
    tab = paper_with_longer_names().open_tab("/")
    tab.type("Place", "Caergybi’n")
    expect tab.texts(css("[role=option] span[lang=cy]")) == ["Caergybi"]
    tab.type("Place", "Pentre'r")
    expect tab.texts(css("[role=option] span[lang=cy]")) == ["Pentre'r Felin", "Pentre"]
  })
}

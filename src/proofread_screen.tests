import test_tabs { BrowserTab, css }
import server/scenarios
import ./account { joined }
import ./helpers/paper { paper_with }
import ./helpers/samples { other_named_places, varied_places }
import ./main { play }

with scenarios, test_tabs

test "a writer checks an article, takes the corrections and copies it" {
  play(() => {
    _ = paper_with(varied_places)
    tab = joined("wyn").open_tab("/proofread")
    tab.type("Article", "Aeth y côr o Gaernarfon i Bangor, ac yna i Borth. Yn Caergybi mae'r ŵyl.")
    tab.click("Check the names")
    expect tab.is_visible("4 names found, 3 to look at")
    expect tab.texts(css(".proof .is-right")) == ["o Gaernarfon"]
    expect tab.texts(css(".proof .is-wrong")) == ["i Bangor", "Yn Caergybi"]
    expect tab.texts(css(".meaning a")) == ["Bangor", "Porth", "Borth", "Caergybi"]

    for phrase in ["Yng Nghaergybi", "i Fangor", "i Forth"] { tab.click("Use “{phrase}”") }
    expect tab.is_visible("4 names found, nothing to correct")
    tab.click("Copy the text")
    corrected = "Aeth y côr o Gaernarfon i Fangor, ac yna i Forth. Yng Nghaergybi mae'r ŵyl."
    expect tab.copied() == corrected
    tab.click("Edit the text")
    expect tab.value("Article") == corrected
  })
}

test "a quoted name is shown with the paper's phrase, and has no correction to take" {
  play(() => {
    tab = paper_with(varied_places).open_tab("/proofread")
    tab.type("Article", "o Bangor i “Caernarfon”")
    tab.click("Check the names")
    tab.click("Use “o Fangor”")
    expect tab.is_visible("2 names found, 1 to look at") and tab.count(css(".doubt button")) == 0
    expect tab.texts(css(".usual")) == ["The paper writes i Gaernarfon"]
    tab.click("Edit the text")
    expect tab.value("Article") == "o Fangor i “Caernarfon”"

    tab.type("Article", "i (Borth)")
    tab.click("Check the names")
    expect tab.texts(css(".meaning small")) == [
      "It's right if you mean this place (Rhondda).",
      "If you mean this place (Ceredigion). A title may be left unchanged on purpose.",
    ]
  })
}

test "a writer is told which kind of other name each is, and takes the corrections" {
  play(() => {
    _ = paper_with(other_named_places)
    tab = joined("wyn").open_tab("/proofread")
    tab.type("Article", "O Garnarvon i Holyhead, yn Newport, i “Caernarvon”")
    tab.click("Check the names")
    expect tab.texts(css(".proof .is-wrong")) == ["O Garnarvon"]
    expect tab.texts(css(".other-name")) == [
      "Carnarvon is a spelling to avoid.",
      "Holyhead is the English name.",
      "Newport is the English name.",
      "Newport is the English name.",
      "Caernarvon is a spelling to avoid.",
    ]

    expect tab.is_visible("It may mean this place, or belong to a club or a firm.")
    expect tab.texts(css(".usual")) == ["The paper writes i Gaernarfon"]
    for phrase in ["O Gaernarfon", "i Gaergybi", "yn Nhrefdraeth"] { tab.click("Use “{phrase}”") }
    expect tab.is_visible("4 names found, 1 to look at") and tab.count(css(".doubt button")) == 0
    tab.click("Edit the text")
    expect tab.value("Article") == "O Gaernarfon i Gaergybi, yn Nhrefdraeth, i “Caernarvon”"
  })
}

test "an article with no listed names, or one that's too long, is told so" {
  play(() => {
    tab = joined("wyn").open_tab("/proofread")
    tab.type("Article", "Dim byd yma.")
    tab.click("Check the names")
    expect tab.is_visible("No listed names were found")
    tab.click("Edit the text")
    tab.paste("Article", "gair ".repeat(10_001))
    expect tab.is_visible("That's too long. Check it a part at a time.")
    expect tab.is_disabled("Check the names")
  })
}

test "the corrections that were taken outlast a look at another screen" {
  play(() => {
    tab = paper_with(varied_places).open_tab("/proofread")
    tab.type("Article", "Aeth i Bangor.")
    tab.click("Check the names")
    tab.click("Use “i Fangor”")
    tab.click("Write")
    tab.click("Check")
    expect tab.value("Article") == "Aeth i Fangor."
  })
}

// Each is one step further than the last.
type Stage = typed | checked | corrected | edited

// Works on an article as far as this stage, and gives its text.
fn work_until(tab: BrowserTab, stage: Stage) -> Text {
  tab.type("Article", "Aeth i Bangor.")
  if stage is :typed { return "Aeth i Bangor." }
  tab.click("Check the names")
  if stage is :checked { return "Aeth i Bangor." }
  tab.click("Use “i Fangor”")
  if stage is :corrected { return "Aeth i Fangor." }
  tab.click("Edit the text")
  tab.type("Article", "Aeth i Fangor ddoe.")
  "Aeth i Fangor ddoe."
}

type Return = reload | back | link

test "an article is as she left it, at any stage and however she comes back" {
  play(() => {
    tab = paper_with(varied_places).open_tab("/proofread")
    article = work_until(tab, each(Stage.all))
    way = each(Return.all)
    if way is not :reload { tab.click("Write") }
    match way {
      :reload => tab.reload()
      :back => tab.back()
      :link => tab.click("Check")
    }

    expect tab.value("Article") == article
  })
}

test "whoever signs in next isn't shown the article" {
  play(() => {
    _ = joined("wyn")
    tab = paper_with(varied_places).open_tab("/proofread")
    _ = work_until(tab, each(Stage.all))
    tab.click("Sign out")
    tab.type("Email", "wyn@example.com")
    tab.type("Password", "a-password")
    tab.click("Sign in")
    tab.click("Check")
    expect tab.value("Article") == "" and not tab.screen().contains("Aeth")
  })
}

// The example in README.md, step by step.
import test_tabs { css, open_tab }
import server/scenarios
import ./account { sign_in_by_form }
import ./helpers/screens { answer, find }
import ./main { play }

with scenarios, test_tabs

test "a new editor gets from an empty paper to a phrase on Write, and its name under Find" {
  play(() => {
    tab = open_tab("/")
    sign_in_by_form(tab, "editor", "a-password")
    tab.click("Tables")
    tab.click("Load the standard tables")

    tab.click("Names")
    tab.click("Add a name")
    tab.type("Agreed spelling", "Caernarfon")
    tab.click("Add to the list")

    tab.click("Write")
    tab.type("Place", "Caer")
    tab.click(css("[role=option]", text: "Caernarfon"))
    tab.type("Word before it", "yn")
    expect answer(tab) == "yng Nghaernarfon | “yn” triggers the Nasal table, where C becomes Ngh."

    tab.click("Find")
    expect find(tab, "yng Nghaernarfon") == ["Caernarfon"]
    expect tab.texts(css(".verdict")) == ["yng Nghaernarfon is right for this name."]
  })
}

import test_tabs { css }
import server/scenarios
import ./account { joined, signed_in }
import ./main { play }

with scenarios, test_tabs

test "the editor loads the standard tables, and a writer reads them" {
  play(() => {
    (office, desk) = (signed_in("editor").open_tab("/tables"), joined("wyn").open_tab("/tables"))
    expect desk.is_visible("The editor hasn't entered any tables yet.")
    expect not desk.is_visible("Load the standard tables")

    office.click("Load the standard tables")
    desk.reload()
    expect desk.texts(css("[aria-label=Aspirate] .changes li"))
      == ["P → Ph", "T → Th", "C → Ch", "Ch stays", "Ph stays", "Th stays"]
    expect desk.is_visible("G is dropped")
    expect desk.texts(css("[aria-label=Nasal] .words p")) == ["yn in"]
    expect desk.texts(css("[aria-label=Nasal] .words small")) == ["ym before m", "yng before ng"]
    expect desk.texts(css("[aria-label='No change'] b")) == ["ger", "rhwng"]
  })
}

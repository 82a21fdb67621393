import test_tabs { css }
import server/scenarios
import ../share/entries { Entry }
import ./helpers/paper { paper_with }
import ./helpers/requests { place_id, proposed }
import ./helpers/samples { varied_places }
import ./main { play }
import ./people { volunteer }

with scenarios, test_tabs

test "every link on every screen leads to a screen" {
  set_time_limit(5m)
  play(() => {
    (editor, mair) = (paper_with(varied_places), volunteer("mair"))
    id = place_id(editor, "Bangor")
    _ = proposed(mair, id, Entry { spelling: "Bangar" })
    (client, address) = each(
      (copy editor, Text("/?name={id}&word=i")),
      (copy editor, Text("/find?form=Borth")),
      (copy editor, Text("/find?form=Farchlyn")),
      (copy editor, Text("/names?search=bala")),
      (copy editor, Text("/names/history")),
      (copy editor, Text("/names/{id}")),
      (copy mair, Text("/names/{id}")),
      (copy editor, Text("/tables")),
      (copy editor, Text("/proposals")),
    )

    tab = client.open_tab(address)
    links = tab.texts(css("a"))
    expect links.has("Write")
    for link in links.filter(text => links.count(other => other == text) == 1) {
      tab.visit(address)
      tab.click(css("a", text: link))
      expect tab.is_visible("Sign out") and tab.count(css("h1")) == 1
    }
  })
}

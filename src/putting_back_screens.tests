// Putting a name back, under Recent changes and on its own page.
import test_tabs { css }
import server/scenarios { kill, start }
import ./account { joined }
import ./main { play }
import ./paper { checked_marks }
import ./putting_back { putting_back, removed, three_names }

with scenarios, test_tabs

const lines = css(".events p")

test "a name has its old page again, and one more line, across restarts" {
  play(() => {
    editor = three_names()
    id = removed(editor, "Bethesda")
    kill()
    start([])
    editor.send(putting_back(editor, id))
    kill()
    start([])

    tab = joined("wyn").open_tab("/names/{id}")
    expect tab.texts(css("h1, hgroup p, .note")) == ["Bethesda", "Dyffryn Ogwen", "Pesda in speech"]
    expect tab.texts(lines) == [
      "The editor put back Bethesda",
      "The editor removed Bethesda",
      "The editor added Bethesda",
    ]
    expect tab.texts(css(".events ins")) == ["Bethesta"]
    expect checked_marks(editor, "trwy Besda") == [:right]
  })
}

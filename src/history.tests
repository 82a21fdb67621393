import calls { Edit, Seen }
import test_tabs { css }
import server/scenarios
import ../share/entries { WordException }
import ./account { joined, signed_in }
import ./main { play }
import ./people { volunteer }
import ./places { Listed }

with scenarios, test_tabs

test "a name's history says who changed what, and outlasts its removal" {
  play(() => {
    (editor, first) = (signed_in("editor"), Entry { spelling: "Conway", note: "Check this." })
    id = volunteer("mair").send(Server.places.add(first))
    exception = WordException { word: "i", lead: "i", form: "Gonwy" }
    second = Entry { spelling: "Conwy", word_exceptions: [exception] }
    _ = editor.send(Server.places.update(id, Edit.of(first, second)))
    _ = editor.send(Server.places.update(id, Edit.of(second, second)))

    tab = joined("wyn").open_tab("/names/{id}")
    expect tab.texts(css(".events p")) == ["The editor changed Conwy", "mair added Conway"]
    expect tab.texts(css(".differences dt")) == ["Spelling", "Note", "After “i”"]
    expect tab.texts(css("del")) == ["Conway", "Check this."]
    expect tab.texts(css("ins")) == ["Conwy", "i Gonwy"]

    editor.send(Server.places.remove(Seen.of(Listed { id, entry: second })))
    tab.visit("/names")
    tab.click("Recent changes")
    expect tab.texts(css(".events p"))[0] == "The editor removed Conwy"
    expect tab.count(css(".events li")) == 3 and tab.count(css(".events a")) == 0
  })
}

test "the older changes start where the newest end" {
  play(() => {
    editor = signed_in("editor")
    for number in 1..=32 {
      _ = editor.send(Server.places.add(Entry { spelling: "Cae {number}" }))
    }

    tab = editor.open_tab("/names/history")
    expect tab.texts(css(".events a"))[29] == "Cae 3"
    tab.click("Older changes")
    expect tab.texts(css(".events a")) == ["Cae 2", "Cae 1"]
  })
}

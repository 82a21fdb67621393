// No screen says that a name isn't listed unless the server has said so.
import test_tabs { BrowserTab, css }
import server/scenarios { becomes_true, wait }
import ./helpers/paper { paper_with }
import ./helpers/samples { basic_places }
import ./main { play }

with scenarios, test_tabs

table Lookup | address: Str | field: Str {
  write      | "/"          | "[role=combobox]"
  find       | "/find"      | "input[type=search]"
  names      | "/names"     | "input[type=search]"
}

// This goes by the wording, so that it also sees a message that's added later or is a widget's.
fn denies(tab: BrowserTab) -> Bool {
  shown = tab.screen().lower_ascii().replace("no change", "").replace("no difference", "")
  shown.words().any(word => word is "no" | "not" | "isn't" | "none" | "nothing")
}

test "whatever was looked up before, no screen denies a listed name while it's cut off" {
  set_time_limit(2m)
  play(() => {
    (lookup, earlier) = (each(Lookup.all), each("", "Zzz", "Bala"))
    (tab, field) = (paper_with(basic_places).open_tab(lookup.address), css(lookup.field))
    tab.type(field, earlier)
    wait(1s)
    expect denies(tab) == (earlier == "Zzz")

    tab.set_network(:offline)
    for text in ["Bangor", "", "Caergybi"] {
      tab.type(field, text)
      wait(1s)
      expect not denies(tab)
      tab.press("enter")
      expect not denies(tab)
    }

    wait(35s)  // By now the page has given up its first tries.
    expect not denies(tab)
    tab.set_network(:ok)
    tab.type(field, "Qqq")
    expect becomes_true(30s, () => denies(tab))
  })
}

test "nor does Write deny a name that was picked, whichever was picked before" {
  play(() => {
    tab = paper_with(basic_places).open_tab(each("/", "/?name=gone"))
    for name in ["Bangor", "Caergybi", "Bangor"] {
      tab.type("Place", name)
      tab.set_network(:offline)
      tab.press("enter")
      expect tab.value("Place") == name and not denies(tab)
      tab.set_network(:ok)
      expect becomes_true(30s, () => tab.texts(css(".headline")) == [name])
    }
  })
}

// A volunteer's new entry for a name that's already listed, or is a listed place's other name.
import tasks
import unicode
import extra/data_table { Query }
import server/scenarios { kill, start, TestClient }
import ../share/entries { Entry }
import ./account { joined }
import ./finding
import ./helpers/paper { paper_with }
import ./helpers/requests {
  accepting, checked_marks, corrections, edit_entry, newest_waiting, place_id, remove_place,
}
import ./helpers/samples { other_named_places, rough_places }
import ./history
import ./main { play }
import ./people { volunteer }
import ./places
import ./proposal_lists
import ./proposals

with scenarios

const second_bangor = Entry { spelling: "Bangor", area: "Ceredigion", never_changes: true }

fn bangors(client: TestClient) -> Int { client.send(Server.finding.find("Bangor")).sources.size }

test "a volunteer's second entry doesn't overrule the first" {
  play(() => {
    (editor, mair) = (paper_with(rough_places), volunteer("mair"))
    _ = mair.send(Server.places.add(Entry { spelling: "Bangor", never_changes: true }))
    _ = mair.send(Server.places.add(Entry { spelling: "Bala" }))
    expect checked_marks(editor, "i Bangor, i Fala") == [:wrong]
  })
}

test "it's listed once the editor accepts it, and its history names them both" {
  play(() => {
    (editor, mair, wyn) = (paper_with(rough_places), volunteer("mair"), joined("wyn"))
    added = mair.send(Server.places.add(second_bangor))
    kill()
    start([])
    expect added.is_waiting and bangors(wyn) == 1 and checked_marks(wyn, "i Bangor") == [:wrong]
    editor.send(accepting(editor, newest_waiting(editor)))
    expect bangors(wyn) == 2 and checked_marks(wyn, "i Bangor") == [:doubtful]
    [line] = wyn.send(Server.history.of_place(added.id)) else never
    expect line.by == "The editor" and line.proposer == "mair" and line.now == second_bangor
  })
}

test "only a volunteer's entry for a listed name waits, and one for a listed place is refused" {
  play(() => {
    (editor, mair) = (paper_with(rough_places), volunteer("mair"))
    expect mair.send(Server.places.add(Entry { spelling: "Bala" })).is_waiting
    expect mair.send(Server.places.add(Entry { spelling: "Y Bangor", area: "Môn" })).is_waiting
    expect mair.send(Server.places.add(Entry { spelling: "YBala", area: "Môn" })).is_waiting
    expect checked_marks(mair, "i Fala").is_empty()
    expect mair.send(Server.places.add(Entry { spelling: "BANGOR", area: "Arfon" })) fails e
      and e.message.starts_with("Bangor is already listed.")
    expect not mair.send(Server.places.add(Entry { spelling: "Borth" })).is_waiting
    maelor = Entry { spelling: "Bangor", area: "Maelor" }
    expect not editor.send(Server.places.add(maelor)).is_waiting
    expect mair.send(Server.proposal_lists.waiting_count()) == 3
    expect mair.send(Server.places.list(Query {})).total == 9
  })
}

type Afterwards = kept | respelled | removed

test "it can't be accepted once the editor has listed that place, whatever became of it" {
  play(() => {
    (editor, mair) = (paper_with(rough_places), volunteer("mair"))
    _ = mair.send(Server.places.add(second_bangor))
    entry = Entry { spelling: "Bangor", area: "Ceredigion" }
    (id, afterwards) = (editor.send(Server.places.add(entry)).id, each(Afterwards.all))
    teifi = Entry { ..entry, spelling: "Bangor Teifi" }
    match afterwards {
      :kept => {}
      :respelled => edit_entry(editor, id, _ => teifi)
      :removed => remove_place(editor, id)
    }

    expect editor.send(accepting(editor, newest_waiting(editor))) fails e
      and e.message == "This place has been listed since this was proposed."
    expect bangors(mair) == if afterwards is :kept { 2 } else { 1 }
    mair.send(Server.proposals.withdraw(newest_waiting(mair)))
    if afterwards is :kept { return }

    // What happened before a proposal doesn't stand in its way.
    _ = mair.send(Server.places.add(second_bangor))
    editor.send(accepting(editor, newest_waiting(editor)))
    expect bangors(mair) == 2
  })
}

test "the editor is asked again if a namesake was listed after the card was shown" {
  play(() => {
    (editor, mair) = (paper_with(rough_places), volunteer("mair"))
    _ = mair.send(Server.places.add(second_bangor))
    from_an_old_screen = accepting(editor, newest_waiting(editor))
    _ = editor.send(Server.places.add(Entry { spelling: "Bangor", area: "Dyffryn Teifi" }))
    expect editor.send(from_an_old_screen) fails e and e.code == "changed_elsewhere"
    editor.send(accepting(editor, newest_waiting(editor)))
    expect bangors(mair) == 3
  })
}

test "when two volunteers add a new name at once, one is listed and the other waits" {
  play(() => {
    helpers = [volunteer("mair"), volunteer("huw")]
    simulate(only: [], () => {
      waits = tasks.map_index(2, i => {
        helpers[i].send(Server.places.add(Entry { spelling: "Bangor", area: "{i}" })).is_waiting
      })

      expect waits[0] != waits[1] and bangors(helpers[0]) == 1
    })
  })
}

// The places that a volunteer's new entry would wait because of.
fn waits_for(volunteer: TestClient, spelling: Str) -> List<Text> {
  added = volunteer.send(Server.places.add(Entry { spelling, area: "Llŷn" }))
  expect added.is_waiting == not added.namesakes.is_empty()
  added.namesakes.map(it => it.spelling)
}

test "her entry waits if its name is a place's other name, and not for a changed form of one" {
  play(() => {
    (editor, mair) = (paper_with(other_named_places), volunteer("mair"))
    expect waits_for(mair, "Conway") == ["Conwy"]
    expect waits_for(mair, "Y Mold") == ["Yr Wyddgrug"]
    expect waits_for(mair, "new-port") == ["Casnewydd", "Trefdraeth"]
    expect checked_marks(mair, "i Gonway") == [:wrong]
    expect waits_for(mair, "Gonway").is_empty()
    expect mair.send(Server.places.list(Query {})).total == 11
    editor.send(accepting(editor, newest_waiting(editor)))
    expect waits_for(mair, "Y Newport") == ["new-port", "Casnewydd", "Trefdraeth"]
    expect not editor.send(Server.places.add(Entry { spelling: "Holyhead" })).is_waiting
  })
}

test "her new entry's own spellings to avoid count at once" {
  play(() => {
    (_, mair) = (paper_with(other_named_places), volunteer("mair"))
    cricieth = Entry { spelling: "Cricieth", avoided: ["Criccieth"] }
    expect not mair.send(Server.places.add(cricieth)).is_waiting
    expect corrections(mair, "o Criccieth") == ["o Gricieth"]
  })
}

test "her new entry doesn't wait on account of its own other names" {
  play(() => {
    (_, mair) = (paper_with(other_named_places), volunteer("mair"))
    entry = each(
      Entry { spelling: "Afon Menai", avoided: ["Menai"] },
      Entry { spelling: "Afon Menai", english: "Menai" },
    )
    expect not mair.send(Server.places.add(entry)).is_waiting
  })
}

test "the editor is asked again if a place took that other name after the card was shown" {
  play(() => {
    (editor, mair) = (paper_with(other_named_places), volunteer("mair"))
    _ = waits_for(mair, "Conway")
    from_an_old_screen = accepting(editor, newest_waiting(editor))
    id = place_id(editor, "Menai")
    edit_entry(editor, id, was => Entry { ..was, english: "Conway" })
    expect editor.send(from_an_old_screen) fails e and e.code == "changed_elsewhere"
  })
}

test "when one volunteer adds a name as another avoids it, it waits unless it came first" {
  play(() => {
    helpers = [volunteer("mair"), volunteer("huw")]
    entries = [
      Entry { spelling: "Criccieth" },
      Entry { spelling: "Cricieth", avoided: ["Criccieth"] },
    ]
    simulate(only: [], () => {
      added = tasks.map_index(2, i => helpers[i].send(Server.places.add(entries[i])))
      first = copy (helpers[0].send(Server.history.recent(none)).events.last() else never)
      expect not added[1].is_waiting and added[0].is_waiting == (first.place_id == added[1].id)
    })
  })
}

table Name | text: Str {
  glan     | "Glan-y-môr"
  allt     | "Allt Wen"
}

table Article | text: Str {
  bare        | ""
  y           | "Y "
  yr          | "yr\u{a0}"
  hyphenated  | "Y-"
  quoted      | "“Ŷr” "
}

type Disguise = plain | capitals | no_accents | run_together | punctuated
data Written { name: Name, article: Article, disguise: Disguise, has_area: Bool }
type Additions = List<Written> where 3 <= it.size <= 8

fn Written.entry(self) -> Entry {
  name = match @disguise {
    :plain => Text(@name.text)
    :capitals => unicode.upper(@name.text)
    :no_accents => @name.text.replace("ô", "o")
    :run_together => @name.text.replace("-", "").replace(" ", "\u{200b}")
    :punctuated => "'{@name.text.replace("-", " ")}."
  }

  Entry { spelling: @article.text + name, area: if @has_area { "Arfon" } else { "" } }
}

test "a volunteer lists each name once, however she writes it" (additions: Additions) {
  play(() => {
    mair = volunteer("mair")
    var names = Set<Name>()
    for written in additions {
      _ = mair.post_call(Server.places.add(written.entry()))
      names.add(written.name)
      expect mair.send(Server.places.list(Query {})).total == names.size
    }
  })
}

test "a volunteer never lists a place's other name, however either is written" (
  other: Written,
  is_english: Bool,
  additions: Additions,
) {
  play(() => {
    (mair, text) = (volunteer("mair"), other.entry().spelling)
    var place = Entry { spelling: "Nefyn" }
    if is_english { place.english = text } else { place.avoided.push(text) }
    _ = mair.send(Server.places.add(place))
    for written in additions { _ = mair.post_call(Server.places.add(written.entry())) }
    has_another = additions.any(it => it.name != other.name)
    expect mair.send(Server.places.list(Query {})).total == if has_another { 2 } else { 1 }
  })
}

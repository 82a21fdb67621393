// Putting a removed name back.
import calls { Seen }
import tasks
import extra/data_table { Query }
import server/scenarios { TestClient }
import ../share/entries { Entry, TableException }
import ./account { joined, signed_in }
import ./finding
import ./helpers/paper { paper_with }
import ./helpers/requests {
  accepting, checked_marks, corrections, edit_entry, entry_of, newest_waiting, one_row, place_id,
  proposed, putting_back, removed, respell_word, table_named,
}
import ./helpers/samples { bangor, bethesda, detailed_places }
import ./history
import ./lookup
import ./main { play }
import ./people { volunteer }
import ./places { Listed }
import ./proposal_lists
import ./proposals
import ./tables

with scenarios

fn line_count(client: TestClient, id: Str) -> Int { client.send(Server.history.of_place(id)).size }

test "a name comes back whole, and the checker, Find, the picker and the list know it at once" {
  play(() => {
    (editor, article) = (paper_with(detailed_places), "trwy Besda, i Bethesta")
    id = removed(editor, "Bethesda")
    expect checked_marks(editor, article).is_empty()

    _ = editor.send(putting_back(editor, id))
    listed = Listed { id, entry: bethesda }
    expect editor.send(Server.places.one(id)) == listed
    expect checked_marks(editor, article) == [:right, :wrong]
    expect corrections(editor, article) == ["i Fethesda"]
    found = editor.send(Server.finding.find("Fethesda"))
    expect found.sources.map(it => it.listed) == [copy listed]
    expect found.renamed.is_empty() and found.near_misses.is_empty()
    expect editor.send(Server.lookup.suggest("Beth")) == [listed]
    expect editor.send(Server.places.list(Query {})).total == 3
  })
}

test "a removal is undone once, even if the name is removed again" {
  play(() => {
    editor = paper_with(detailed_places)
    id = removed(editor, "Bangor")
    first = putting_back(editor, id)
    _ = editor.send(first)
    moved = Entry { ..bangor, area: "Gwynedd" }
    edit_entry(editor, id, was => Entry { ..was, area: moved.area })
    expect editor.send(first) fails e and e.message == "Bangor has already been put back."
    expect entry_of(editor, id) == moved and line_count(editor, id) == 4

    _ = removed(editor, "Bangor")
    expect editor.send(first) fails e
      and e.message == "Bangor has already been put back, and was then removed again."
    _ = editor.send(putting_back(editor, id))
    expect entry_of(editor, id) == moved and line_count(editor, id) == 6
  })
}

test "only the editor puts a name back, and only by a line that removed that name" {
  play(() => {
    editor = paper_with(detailed_places)
    (id, other_id) = (removed(editor, "Bangor"), removed(editor, "Caergybi"))
    for other in [joined("wyn"), volunteer("mair")] {
      expect other.send(putting_back(other, id)) fails e
        and e.kind is :forbidden
        and e.message == "Only the editor can put a name back."
    }

    addition = copy editor.send(Server.history.of_place(id))[1].id
    other_removal = copy editor.send(Server.history.of_place(other_id))[0].id
    for line_id in [addition, other_removal, ""] {
      expect editor.send(Server.places.put_back(id, line_id)) fails e and e.kind is :not_found
    }

    expect editor.send(Server.places.list(Query {})).total == 1
  })
}

test "it's refused while its place is listed again, but a namesake is no obstacle" {
  play(() => {
    editor = paper_with(detailed_places)
    id = removed(editor, "Bangor")
    retyped = Entry { spelling: "BANGOR", area: "arfon", note: "Typed again" }
    other_id = editor.send(Server.places.add(retyped)).id
    expect editor.send(putting_back(editor, id)) fails e
      and e.message
        == "Bangor can't be put back. Another entry has its name and area. Change or remove that first."
    expect entry_of(editor, other_id) == retyped and line_count(editor, id) == 2

    other = each(Entry { ..bangor, area: "Môn" }, Entry { spelling: "Garth", avoided: ["Bangor"] })
    edit_entry(editor, other_id, _ => other)
    _ = editor.send(putting_back(editor, id))
    expect entry_of(editor, id) == bangor and entry_of(editor, other_id) == other
  })
}

test "an exception comes back with its table, and the name is refused if that has been removed" {
  play(() => {
    editor = signed_in("editor")
    table_id = editor.send(Server.tables.add(one_row("Soft", "c", "g")))
    exception = TableException { table_id, form: "Conwy" }
    conwy = Entry { spelling: "Conwy", never_changes: true, table_exceptions: [exception] }
    id = editor.send(Server.places.add(conwy)).id
    _ = editor.send(putting_back(editor, removed(editor, "Conwy")))
    expect entry_of(editor, id) == conwy

    _ = removed(editor, "Conwy")
    editor.send(Server.tables.remove(Seen.of(table_named(editor, "Soft"))))
    expect editor.send(putting_back(editor, id)) fails e
      and e.message == "Conwy can't be put back. An exception is for a table that has been removed."
    expect editor.send(Server.lookup.picked(id)) is none
  })
}

test "an exception comes back as it was, though its word has been respelled" {
  play(() => {
    editor = paper_with(detailed_places)
    id = removed(editor, "Bethesda")
    respell_word(editor, "trwy", "trw")
    expect editor.send(putting_back(editor, id)) == ["trwy"]
    expect entry_of(editor, id) == bethesda
    expect checked_marks(editor, "trwy Besda, trw Fethesda") == [:right, :right]
  })
}

test "a proposal from before the removal still can't be accepted, but a later one can" {
  play(() => {
    (editor, mair) = (paper_with(detailed_places), volunteer("mair"))
    (id, noted) = (place_id(editor, "Bangor"), Entry { ..bangor, note: "Y ddinas" })
    _ = proposed(mair, id, Entry { ..bangor, area: "Gwynedd" })
    mair.send(Server.proposals.propose_removal(Seen.of(Listed { id, entry: bangor }), ""))
    _ = proposed(mair, id, noted)
    edit_entry(editor, id, _ => noted)
    _ = editor.send(putting_back(editor, removed(editor, "Bangor")))

    waiting = editor.send(Server.proposal_lists.waiting(none))
    expect waiting.size == 3
    for proposal in waiting {
      expect proposal.obstacle == "This name has been removed and put back since this was proposed."
      expect editor.send(accepting(editor, proposal.id)) fails e and e.message == proposal.obstacle
    }

    editor.send(accepting(editor, proposed(mair, id, bangor)))
    expect entry_of(mair, id) == bangor
  })
}

test "a new entry that's waiting can't be accepted once that place has been put back" {
  play(() => {
    (editor, mair) = (paper_with(detailed_places), volunteer("mair"))
    id = removed(editor, "Bangor")
    _ = editor.send(Server.places.add(Entry { ..bangor, area: "Môn" }))
    expect mair.send(Server.places.add(bangor)).is_waiting
    _ = editor.send(putting_back(editor, id))
    expect editor.send(accepting(editor, newest_waiting(editor))) fails e
      and e.message == "This place has been listed since this was proposed."
  })
}

test "when it's put back twice and typed in again at once, the place is listed once" {
  play(() => {
    (editor, mair) = (paper_with(detailed_places), volunteer("mair"))
    id = removed(editor, "Bangor")
    put_back = putting_back(editor, id)
    simulate(only: [], () => {
      statuses = tasks.map_index(3, i => match i {
        0 => mair.post_call(Server.places.add(bangor)).status()
        else => editor.post_call(put_back).status()
      })

      expect statuses.sorted() == [200, 400, 400]
      expect editor.send(Server.places.list(Query {})).total == 3
      expect line_count(editor, id) == if statuses[0] == 200 { 2 } else { 3 }
    })
  })
}

test "it's put back once and in full, even if the server crashes or its disk fails" {
  play(() => {
    editor = signed_in("editor")
    _ = editor.send(Server.places.add(bethesda))
    id = removed(editor, "Bethesda")
    (put_back, same_call) = (putting_back(editor, id), editor.with_header("idempotency-key", "k1"))
    _ = simulate(() => same_call.post_call(put_back))
    _ = same_call.send(put_back)
    expect entry_of(editor, id) == bethesda and line_count(editor, id) == 3
  })
}

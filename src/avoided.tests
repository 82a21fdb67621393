// An entry's spellings to avoid, as they're saved, proposed and merged.
import server/scenarios { kill, start }
import ../share/entries { Entry, Spelling }
import ./account { joined }
import ./helpers/paper { paper_with }
import ./helpers/requests {
  accepting, checked_marks, corrections, edit_entry, entry_of, place_id, proposed, remove_place,
}
import ./helpers/samples { numbered_places, other_named_places }
import ./main { play }
import ./people { volunteer }
import ./places
import ./proposal_lists

with scenarios

fn avoiding(entry: Entry, more: List<Spelling>) -> Entry {
  Entry { ..entry, avoided: entry.avoided + more }
}

test "spellings to avoid are tidied, and keep their order across a restart" {
  play(() => {
    mair = volunteer("mair")
    entry = Entry { spelling: "Tywyn", avoided: [" Towyn\u{a0} Isaf", "Ty’n Wyn", "Tewyn"] }
    id = mair.send(Server.places.add(entry)).id
    kill()
    start([])
    expect entry_of(mair, id).avoided == ["Towyn Isaf", "Ty'n Wyn", "Tewyn"]
  })
}

test "one that's the same as another, or as the agreed spelling, is refused" {
  play(() => {
    (editor, mair) = (paper_with(other_named_places), volunteer("mair"))
    id = place_id(editor, "Conwy")
    (spelling, reason) = each(
      ("CONWY", "CONWY can't be a spelling to avoid, since it counts as the agreed one, Conwy."),
      (
        "Y Conwy",
        "Y Conwy can't be a spelling to avoid, since it counts as the agreed one, Conwy.",
      ),
      ("Con-way", "Con-way counts as Conway, which is already a spelling to avoid."),
    )
    entry = avoiding(entry_of(editor, id), [Spelling(spelling)])
    expect edit_entry(editor, id, _ => entry) fails e and e.message == reason
    expect proposed(mair, id, entry) fails e and e.message == reason
    expect mair.send(Server.places.add(Entry { ..entry, area: "Llŷn" })) fails e
      and e.message == reason
  })
}

test "a name has up to 20" {
  play(() => {
    editor = paper_with(other_named_places)
    id = place_id(editor, "Conwy")
    full = avoiding(entry_of(editor, id), List.filled_by(19, i => Spelling("Conwy {i}")))
    edit_entry(editor, id, _ => full)
    expect edit_entry(editor, id, _ => avoiding(full, ["Aberconwy"])) fails e
      and e.message == "A name can have up to 20 spellings to avoid."
  })
}

test "the very next check knows of one that's added, and of its name's removal" {
  play(() => {
    (editor, wyn) = (paper_with(numbered_places(3, 20)), joined("wyn"))
    id = place_id(editor, "Bangor")
    expect checked_marks(wyn, "i Fangore").is_empty()
    edit_entry(editor, id, it => avoiding(it, ["Bangore"]))
    expect checked_marks(wyn, "i Fangore") == [:wrong]
    expect corrections(wyn, "i Fangore") == ["i Fangor"]
    remove_place(editor, id)
    expect checked_marks(wyn, "i Fangore").is_empty()
    expect corrections(wyn, "i Goed 2 19") == ["i Bentref 2"]
  })
}

test "they're one part, so of two proposals that add one, only the first can be accepted" {
  play(() => {
    (editor, mair) = (paper_with(other_named_places), volunteer("mair"))
    id = place_id(editor, "Porthaethwy")
    was = entry_of(editor, id)
    first = proposed(mair, id, avoiding(was, ["Porthaethwey"]))
    second = proposed(mair, id, avoiding(was, ["Porthathwy"]))
    expect checked_marks(joined("wyn"), "i Borthaethwey").is_empty()
    edit_entry(editor, id, it => Entry { ..it, note: "On the strait." })
    editor.send(accepting(editor, first))
    expect corrections(mair, "i Borthaethwey") == ["i Borthaethwy"]
    expect entry_of(mair, id) == Entry { ..was, note: "On the strait.", avoided: ["Porthaethwey"] }
    expect editor.send(accepting(editor, second)) fails e
      and e.message == "The same part of this name has been changed since this was proposed."
  })
}

test "a proposal can't be accepted once the name has the spelling that it would avoid" {
  play(() => {
    (editor, mair) = (paper_with(other_named_places), volunteer("mair"))
    id = place_id(editor, "Conwy")
    was = entry_of(editor, id)
    proposal = proposed(mair, id, avoiding(was, ["Aberconwy"]))
    edit_entry(editor, id, it => Entry { ..it, spelling: "Aberconwy" })
    expect editor.send(accepting(editor, proposal)) fails e
      and e.message.starts_with("Aberconwy can't be a spelling to avoid")
    [card] = mair.send(Server.proposal_lists.waiting(none)) else never
    expect card.id == proposal and card.obstacle is not none
    expect entry_of(mair, id).avoided == ["Conway"] and checked_marks(mair, "i Gonwy").is_empty()
  })
}

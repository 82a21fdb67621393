import tasks
import server/scenarios { kill, start }
import ../share/entries { WordException }
import ./account { joined, signed_in }
import ./helpers/paper { paper_with }
import ./helpers/requests {
  accepting, checked_marks, edit_entry, entry_of, newest_waiting, place_id, proposed, remove_place,
  respell_word,
}
import ./helpers/samples { basic_places, rough_places }
import ./main { play }
import ./people { volunteer }
import ./proposal_lists

with scenarios

const conway = Entry { spelling: "Conway" }

test "a correction changes nothing until the editor accepts it, even across a restart" {
  play(() => {
    (editor, mair, wyn) = (signed_in("editor"), volunteer("mair"), joined("wyn"))
    id = mair.send(Server.places.add(conway)).id
    proposal = proposed(mair, id, Entry { spelling: "Conwy" })
    kill()
    start([])
    expect entry_of(wyn, id) == conway
    editor.send(accepting(editor, proposal))
    expect entry_of(wyn, id).spelling == "Conwy"
    expect wyn.send(Server.history.of_place(id))[0].proposer == "mair"
  })
}

test "a writer can't propose, a volunteer can't decide, and only its author withdraws one" {
  play(() => {
    (editor, mair, huw, wyn) =
      (signed_in("editor"), volunteer("mair"), volunteer("huw"), joined("wyn"))
    (id, conwy) = (mair.send(Server.places.add(conway)).id, Entry { spelling: "Conwy" })
    expect proposed(wyn, id, conwy) fails e and e.message.starts_with("Only volunteers can propose")
    expect wyn.send(
      Server.proposals.propose_removal(Seen.of(Listed { id, entry: conway }), "")
    ) fails e and e.kind is :forbidden

    proposal = proposed(mair, id, conwy)
    for other in [copy mair, copy huw, copy wyn] {
      expect other.send(accepting(editor, proposal)) fails e and e.kind is :forbidden
      expect other.send(Server.proposals.decline(proposal, "")) fails e and e.kind is :forbidden
    }

    for other in [copy editor, huw, wyn] {
      expect other.send(Server.proposals.withdraw(proposal)) fails e and e.kind is :forbidden
    }

    too_late = accepting(editor, proposal)
    mair.send(Server.proposals.withdraw(proposal))
    expect editor.send(too_late) fails e
      and e.message == "That proposal has already been withdrawn."
    expect entry_of(mair, id) == conway
  })
}

test "a second correction is merged with the first, unless it's to the same part" {
  play(() => {
    (editor, mair) = (signed_in("editor"), volunteer("mair"))
    id = mair.send(Server.places.add(conway)).id
    respelling = proposed(mair, id, Entry { spelling: "Conwy" })
    placing = proposed(mair, id, Entry { ..conway, area: "Arfon" })
    rival = proposed(mair, id, Entry { spelling: "Aberconwy" })
    mair.send(Server.proposals.propose_removal(Seen.of(Listed { id, entry: conway }), ""))

    from_an_old_screen = accepting(editor, placing)
    editor.send(accepting(editor, respelling))
    expect editor.send(from_an_old_screen) fails e and e.code == "changed_elsewhere"
    editor.send(accepting(editor, placing))
    expect editor.send(accepting(editor, rival)) fails e and e.message.starts_with("The same part")
    expect editor.send(accepting(editor, newest_waiting(editor))) fails e
      and e.message.starts_with("The name has been corrected since")
    expect entry_of(mair, id) == Entry { spelling: "Conwy", area: "Arfon" }
  })
}

test "a proposal can't undo a change back, but can still change another part" {
  play(() => {
    (editor, mair) = (paper_with(rough_places), volunteer("mair"))
    id = place_id(editor, "Conway")
    respelling = proposed(mair, id, Entry { spelling: "Conwy" })
    mair.send(Server.proposals.propose_removal(Seen.of(Listed { id, entry: conway }), ""))
    removal = newest_waiting(mair)
    noting = proposed(mair, id, Entry { ..conway, note: "castell" })
    edit_entry(editor, id, was => Entry { ..was, spelling: "Conwy" })
    edit_entry(editor, id, was => Entry { ..was, spelling: "Conway" })

    expect editor.send(accepting(editor, respelling)) fails e
      and e.message.starts_with("The same part of this name has been changed and changed back")
    expect editor.send(accepting(editor, removal)) fails e
      and e.message == "The name has been corrected since its removal was proposed."
    editor.send(accepting(editor, noting))
    expect entry_of(mair, id) == Entry { ..conway, note: "castell" }
    expect mair.send(Server.proposal_lists.waiting(none)).map(it => it.id) == [respelling, removal]
  })
}

test "a part that ends up as she asked is no clash, and nor is a change back before she asked" {
  play(() => {
    (editor, mair) = (signed_in("editor"), volunteer("mair"))
    id = mair.send(Server.places.add(conway)).id
    first = proposed(mair, id, Entry { spelling: "Conwy", note: "castell" })
    for spelling in ["Aberconwy", "Conway", "Conwy"] {
      edit_entry(editor, id, was => Entry { ..was, spelling })
    }

    editor.send(accepting(editor, first))
    expect entry_of(mair, id) == Entry { spelling: "Conwy", note: "castell" }

    editor.send(accepting(editor, proposed(mair, id, conway)))
    expect entry_of(mair, id) == conway
  })
}

test "an exception can't bring back a spelling that has been replaced" {
  play(() => {
    (editor, mair) = (paper_with(rough_places), volunteer("mair"))
    id = place_id(editor, "Criccieth")
    after_i = WordException { word: "i", lead: "i", form: "Criccieth" }
    after_o = WordException { word: "o", lead: "o", form: "Cricieth" }
    first = proposed(mair, id, Entry { spelling: "Criccieth", word_exceptions: [after_i] })
    second = proposed(mair, id, Entry { spelling: "Cricieth", word_exceptions: [after_o] })
    edit_entry(editor, id, was => Entry { ..was, spelling: "Cricieth" })

    expect editor.send(accepting(editor, first)) fails e
      and e.message == "The name has been respelled since these exceptions were proposed."
    editor.send(accepting(editor, second))
    expect checked_marks(mair, "i Gricieth, o Cricieth") == [:right, :right]
  })
}

test "a waiting exception doesn't keep its word from being respelled, and can still be accepted" {
  play(() => {
    (editor, mair) = (paper_with(basic_places), volunteer("mair"))
    exception = WordException { word: "trwy", lead: "trwy", form: "Bangor" }
    wanted = Entry { spelling: "Bangor", word_exceptions: [exception] }
    proposal = proposed(mair, place_id(editor, "Bangor"), wanted)
    respell_word(editor, "trwy", "trw")
    editor.send(accepting(editor, proposal))
    expect checked_marks(mair, "trwy Bangor, trw Fangor") == [:right, :right]
  })
}

test "a correction can't list a name twice, or bring back one that was removed" {
  play(() => {
    (editor, mair) = (signed_in("editor"), volunteer("mair"))
    id = mair.send(Server.places.add(conway)).id
    expect proposed(mair, id, Entry { spelling: " Conway " }) fails e
      and e.message == "You haven't changed anything yet."

    proposal = proposed(mair, id, Entry { spelling: "Conwy" })
    _ = mair.send(Server.places.add(Entry { spelling: "Conwy" }))
    expect editor.send(accepting(editor, proposal)) fails e
      and e.message.starts_with("Conwy is already listed.")

    remove_place(editor, id)
    expect editor.send(accepting(editor, proposal)) fails e
      and e.message == "This name is no longer on the list."
    editor.send(Server.proposals.decline(proposal, "It has gone."))
  })
}

test "when accepting, declining and withdrawing race, just one of them counts" {
  play(() => {
    (editor, mair) = (signed_in("editor"), volunteer("mair"))
    id = mair.send(Server.places.add(conway)).id
    proposal = proposed(mair, id, Entry { spelling: "Conwy" })
    accept = accepting(editor, proposal)
    simulate(only: [], () => {
      statuses = tasks.map_index(3, i => match i {
        0 => editor.post_call(accept).status()
        1 => editor.post_call(Server.proposals.decline(proposal, "")).status()
        else => mair.post_call(Server.proposals.withdraw(proposal)).status()
      })

      expect statuses.count(status => status == 200) == 1
      expect (entry_of(mair, id).spelling == "Conwy") == (statuses[0] == 200)
    })
  })
}

test "a proposal is accepted once and in full, even if the server crashes or its disk fails" {
  play(() => {
    (editor, mair) = (signed_in("editor"), volunteer("mair"))
    id = mair.send(Server.places.add(conway)).id
    accept = accepting(editor, proposed(mair, id, Entry { spelling: "Conwy" }))
    same_call = editor.with_header("idempotency-key", "k1")
    _ = simulate(() => same_call.post_call(accept))
    same_call.send(accept)
    expect entry_of(mair, id).spelling == "Conwy"
    expect mair.send(Server.history.of_place(id)).size == 2
    expect mair.send(Server.proposal_lists.waiting(none)).is_empty()
  })
}

// Volunteers' corrections, and their new entries for names that a listed place has. The list
// doesn't change until the editor accepts one.
import calls { Edit, Seen }
import server/backend { Tx, User }
import server/private_rows { Private }
import ../share/entries { Entry, Note }
import ./access
import ./history
import ./merging { merge }
import ./places { Listed, Namesake }
import ./state { Correction, Event, Proposal, Settlement, State, Status }

// What the editor's decision rests on. If it has changed since they saw it, they're asked again.
// Only a new entry has `namesakes`.
pub data Decision { proposal_id: Text, current: Entry?, namesakes: List<Namesake> = [] }

pub fn decision_on(db: State, proposal_id: Str, correction: Correction) -> Decision {
  var decision = Decision { proposal_id, current: db.places.get(correction.place_id)?.entry }
  if correction.was is none and correction.wanted is some(entry) {
    decision.namesakes = places.namesakes(db, entry.spelling)
  }

  decision
}

// The form goes on from what this returns, which is the entry as it's still listed.
export mutation propose(
  user: User,
  edit db: State,
  edit tx: Tx,
  id: Text,
  change: Edit<Entry>,
  reason: Note,
) -> Entry {
  access.permit(tx.role, :propose)
  was = access.place(db, user, id).entry
  wanted = places.checked(db, id, change.over(was))
  if wanted == was { fail calls.invalid("You haven't changed anything yet.") }
  submit(edit db, edit tx, Correction { place_id: id, was, wanted, reason, at: tx.now })
  was
}

export mutation propose_removal(
  user: User,
  edit db: State,
  edit tx: Tx,
  seen: Seen<Listed>,
  reason: Note,
) {
  access.permit(tx.role, :propose)
  id = seen.value.id
  was = access.place(db, user, id).entry
  seen.check_unchanged(Listed { id, entry: was })
  submit(edit db, edit tx, Correction { place_id: id, was, wanted: none, reason, at: tx.now })
}

pub fn submit(edit db: State, edit tx: Tx, correction: Correction) {
  db.proposals.insert(tx.new_id(), Private(tx.user_id, Proposal { correction }))
}

export mutation accept(edit db: State, edit tx: Tx, seen: Seen<Decision>) {
  proposal_id = seen.value.proposal_id
  (author_id, correction) = access.proposal_to_decide(db, tx.role, proposal_id)
  entry = if_accepted(db, proposal_id, correction)
  seen.check_unchanged(decision_on(db, proposal_id, correction))
  history.record(edit db, edit tx, correction.place_id, entry, proposer_id: author_id)
  settle(edit db, tx, proposal_id, author_id, correction, :accepted)
}

// A proposal is never reworded, so declining one needs only its id.
export mutation decline(edit db: State, edit tx: Tx, id: Text, reply: Note) {
  (author_id, correction) = access.proposal_to_decide(db, tx.role, id)
  settle(edit db, tx, id, author_id, correction, :declined, reply: reply)
}

export mutation withdraw(edit db: State, edit tx: Tx, id: Text) {
  correction = access.proposal_to_withdraw(db, tx.role, tx.user_id, id)
  settle(edit db, tx, id, tx.user_id, correction, :withdrawn)
}

fn settle(
  edit db: State,
  tx: Tx,
  id: Str,
  author_id: Str,
  correction: Correction,
  status: Status,
  reply: Note = "",
) {
  settlement = Settlement { status, by_id: tx.user_id, at: tx.now, reply }
  db.proposals.put(id, Private(author_id, Proposal { correction, settlement }))
}

// What the list would have for the place, which is none for a removal. If the correction can't be
// made any more, this fails with the reason.
pub fn if_accepted(db: State, proposal_id: Str, correction: Correction) -> Entry? {
  listed = db.places.get(correction.place_id)?.entry
  later = db.changes_since(correction.place_id, proposal_id)
  entry = match correction.was {
    some(was) => try corrected(was, correction.wanted, listed, later)
    none => {
      wanted = correction.wanted else panic("a proposal asks for something")
      is_used = listed is not none or db.is_removed(correction.place_id) or not later.is_empty()
      if is_used { panic("a new id has never been used") }
      check_not_listed_since(db, proposal_id, wanted)
      wanted
    }
  }

  places.check_can_list(db, correction.place_id, entry) catch refusal {
    fail calls.invalid(refusal.message)
  }

  entry
}

fn corrected(was: Entry, asked: Entry?, listed: Entry?, later: [Event]) -> Entry? {
  current = listed else fail calls.invalid("This name is no longer on the list.")
  if later.any(it => it.now is none) {
    fail calls.invalid("This name has been removed and put back since this was proposed.")
  }

  wanted = asked else {
    if current == was and later.is_empty() { return none }
    fail calls.invalid("The name has been corrected since its removal was proposed.")
  }

  merge(was, wanted, current, later) catch clash { fail calls.invalid(clash.reason) }
}

// This goes by the history, since the editor may have listed the place and then respelled or
// removed it. Ids sort in the order that they were made.
fn check_not_listed_since(db: State, proposal_id: Str, entry: Entry) {
  listings = db.history.all_with_key(it => it.listed_as, entry.place_key()).keys()
  if listings.any(((_, event_id)) => event_id > proposal_id) {
    fail calls.invalid("This place has been listed since this was proposed.")
  }
}

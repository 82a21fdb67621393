// What each of `State.rules` asks of a change, under the same headings and in the same order.
part of state

// ## People

fn sets_only_own_name(before: State, after: State, user_id: Str) -> Bool {
  after.names.all_changes(before.names, (member_id, _, _) => member_id == user_id)
}

// ## The tables

fn same_tables(before: State, after: State) -> Bool {
  after.tables.all_changes(before.tables, (_, _, _) => false)
    and after.triggers.all_changes(before.triggers, (_, _, _) => false)
}

// To the store, a respelling is one word's removal and another's addition. Testing the size changes
// no answer, but lets the prover pass the loading of the standard tables.
fn excepted_words_stay(before: State, after: State) -> Bool {
  before.triggers.size() == 0
    or after.triggers.all_changes(before.triggers, (word, _, new_row) => {
      new_row is not none or after.places.count_by(it => it.word, word) == 0
    })
    or after.triggers.all_changes(before.triggers, (_, old_row, _) => old_row is not none)
}

// ## The list

fn same_places(before: State, after: State) -> Bool {
  after.places.all_changes(before.places, (_, _, _) => false)
}

fn only_adds_places(before: State, after: State) -> Bool {
  after.places.all_old_rows(before.places, _ => false)
}

fn lists_only_new_names(before: State, after: State) -> Bool {
  after.places.all_new_values(
    before.places,
    place => place.entry.spelling,
    name => name_keys(name).all(key => after.places.count_by(it => it.name, key) <= 1),
  )
}

fn lists_no_other_name(before: State, after: State) -> Bool {
  after.places.all_new_values(
    before.places,
    place => place.entry.spelling,
    name => name_keys(name).all(key => before.places.count_by(it => it.other_name, key) == 0),
  )
}

// ## Putting a name back

fn puts_none_back(before: State, after: State) -> Bool {
  after.places.all_changes(before.places, (id, _, _) => not before.is_removed(id))
}

fn puts_back_as_removed(before: State, after: State) -> Bool {
  after.places.all_changes(before.places, (id, _, listed) => {
    not before.is_removed(id) or listed?.entry == before.last_change(id)?.1.was
  })
}

fn puts_back_alone(before: State, after: State) -> Bool {
  after.places.all_changes(before.places, (id, _, _) => {
    if not before.is_removed(id) { return true }
    after.places.all_changes(before.places, (changed_id, _, _) => changed_id == id)
      and same_proposals(before, after)
  })
}

fn same_proposals(before: State, after: State) -> Bool {
  after.proposals.all_changes(before.proposals, (_, _, _) => false)
}

// ## The history

fn is_recorded(before: State, after: State) -> Bool {
  after.places.all_changes(before.places, (id, _, _) => {
    after.history.count_under(id) > before.history.count_under(id)
  })
}

fn only_adds_own_lines(before: State, after: State, user_id: Str) -> Bool {
  after.history.all_old_rows(before.history, _ => false)
    and after.history.all_new_values(before.history, event => event.by_id, id => id == user_id)
}

fn lines_are_truthful(before: State, after: State, now: Moment) -> Bool {
  after.history.all_changes(before.history, ((id, _), _, line) => {
    event = line else return true
    event.was == before.places.get(id)?.entry
      and event.now == after.places.get(id)?.entry
      and event.was != event.now
      and event.at == now
  })
}

fn proposer_is_credited(before: State, after: State) -> Bool {
  after.history.all_changes(before.history, (_, _, line) => {
    event = line else return true
    is_proposed = not same_proposals(before, after)
    (event.proposer_id is not none) == is_proposed
      and after.proposals.all_changes(before.proposals, (_, _, row) => {
        row?.owner == event.proposer_id
      })
  })
}

// ## Proposals

// A new proposal is waiting, and is its maker's. The only later change gives it a settlement.
fn proposals_go_in_order(before: State, after: State, user_id: Str, rank: Int) -> Bool {
  (is_editor, is_volunteer) = (rank >= Role.editor.rank(), rank >= Role.volunteer.rank())
  after.proposals.all_changes(before.proposals, (_, old_row, new_row) => {
    row = new_row else return false
    proposal = row.read(private_rows.read_as(row.owner)) else return false
    is_author = row.owner == user_id
    earlier = old_row else return is_volunteer and is_author and proposal.settlement is none
    settlement = proposal.settlement else return false
    earlier == Private(row.owner, Proposal { correction: proposal.correction })
      and settlement.by_id == user_id
      and if settlement.status is :withdrawn { is_author } else { is_editor }
  })
}

fn is_carried_out(before: State, after: State) -> Bool {
  after.proposals.all_changes(before.proposals, (proposal_id, _, new_row) => {
    row = new_row else return true
    proposal = row.read(private_rows.read_as(row.owner)) else return false
    if proposal.settlement?.status != :accepted { return same_places(before, after) }
    correction = proposal.correction
    id = correction.place_id
    later = before.changes_since(id, proposal_id)
    correction.turns(before.places.get(id)?.entry, after.places.get(id)?.entry, later)
      and after.places.all_changes(before.places, (changed_id, _, _) => changed_id == id)
  })
}

// Whether accepting it may leave `listed` where the list had `current`, after the `later` changes.
fn Correction.turns(self, current: Entry?, listed: Entry?, later: [Event]) -> Bool {
  (some(was), some(wanted)) =
    (@was, @wanted) else return later.is_empty() and current == @was and listed == @wanted
  merged = merge(was, wanted, current else return false, later) catch _ { return false }
  listed == merged
}

fn undoes_nothing(before: State, after: State) -> Bool {
  after.proposals.all_changes(before.proposals, (proposal_id, _, _) => {
    after.places.all_changes(before.places, (id, current, listed) => {
      before.changes_since(id, proposal_id).all(it => it.stands(current?.entry, listed?.entry))
    })
  })
}

// Whether going from `current` to `listed` leaves alone each part that this event changed.
fn Event.stands(self, current: Entry?, listed: Entry?) -> Bool {
  (@was?.spelling == @now?.spelling or listed?.spelling == current?.spelling)
    and (@was?.area == @now?.area or listed?.area == current?.area)
    and (@was?.english == @now?.english or listed?.english == current?.english)
    and (@was?.note == @now?.note or listed?.note == current?.note)
    and (@was?.avoided == @now?.avoided or listed?.avoided == current?.avoided)
    and (@was?.exceptions() == @now?.exceptions() or listed?.exceptions() == current?.exceptions())
}

// The rules on how the saved data may change, by subject. `State.rules` runs them all. Each
// `proved require` has `stet prove` show that no mutation can break its rule.
part of state

fn is_editor(tx: saved_state.Tx) -> Bool { tx.role >= Role.editor.rank() }
fn is_volunteer(tx: saved_state.Tx) -> Bool { tx.role >= Role.volunteer.rank() }

fn rules_on_people(before: State, after: State, edit tx: saved_state.Tx) {
  State { names, .. } = after

  only_own_name = names.all_changes(before.names, (member_id, _, _) => member_id == tx.user_id)
  tx.guard_rule("only the editor can set someone else's name", is_editor(tx) or only_own_name)
}

fn rules_on_tables(before: State, after: State, edit tx: saved_state.Tx) {
  State { tables, triggers, places, .. } = after

  same_tables = tables.all_changes(before.tables, (_, _, _) => false)
    and triggers.all_changes(before.triggers, (_, _, _) => false)
  kept_tables = tx.keeps_rule("only the editor changes the tables", is_editor(tx) or same_tables)
  proved require kept_tables

  // To the store, a respelling is one word's removal and another's addition. Testing the size
  // changes no answer, but lets the prover pass the loading of the standard tables.
  excepted_words_stay = before.triggers.size() == 0
    or triggers.all_changes(before.triggers, (word, _, new_row) => {
      new_row is not none or places.count_by(it => it.word, word) == 0
    })
    or triggers.all_changes(before.triggers, (_, old_row, _) => old_row is not none)

  kept_excepted_words = tx.keeps_rule(
    "a word isn't respelled while a name has an exception for it",
    excepted_words_stay,
  )
  proved require kept_excepted_words
}

fn rules_on_the_list(before: State, after: State, edit tx: saved_state.Tx) {
  State { places, .. } = after

  same_places = places.all_changes(before.places, (_, _, _) => false)
  kept_writers_out =
    tx.keeps_rule("a writer can't change the list", is_volunteer(tx) or same_places)
  proved require kept_writers_out

  only_additions = places.all_old_rows(before.places, _ => false)
  kept_listed_names = tx.keeps_rule(
    "only the editor changes or removes a listed name",
    is_editor(tx) or only_additions,
  )
  proved require kept_listed_names

  only_new_names = places.all_new_values(
    before.places,
    place => place.entry.spelling,
    name => {
      name_keys(name).all(key => places.count_by(it => it.name, key) <= 1)
    },
  )

  kept_second_entries = tx.keeps_rule(
    "only the editor lists a second entry for a name",
    is_editor(tx) or only_new_names,
  )
  proved require kept_second_entries

  no_other_names = places.all_new_values(
    before.places,
    place => place.entry.spelling,
    name => name_keys(name).all(key => before.places.count_by(it => it.other_name, key) == 0),
  )

  kept_other_names = tx.keeps_rule(
    "only the editor lists a place's other name as a name",
    is_editor(tx) or no_other_names,
  )
  proved require kept_other_names
}

fn rules_on_putting_back(before: State, after: State, edit tx: saved_state.Tx) {
  State { places, proposals, .. } = after

  none_put_back = places.all_changes(before.places, (id, _, _) => not before.is_removed(id))
  kept_removed_names =
    tx.keeps_rule("only the editor puts a name back", is_editor(tx) or none_put_back)
  proved require kept_removed_names

  is_as_removed = places.all_changes(before.places, (id, _, listed) => {
    not before.is_removed(id) or listed?.entry == before.last_change(id)?.1.was
  })

  kept_as_removed = tx.keeps_rule("a name is put back as it was when removed", is_as_removed)
  proved require kept_as_removed

  is_put_back_alone = places.all_changes(before.places, (id, _, _) => {
    if not before.is_removed(id) { return true }
    places.all_changes(before.places, (changed_id, _, _) => changed_id == id)
      and proposals.all_changes(before.proposals, (_, _, _) => false)
  })

  kept_put_back_alone =
    tx.keeps_rule("putting a name back changes no other name, and no proposal", is_put_back_alone)
  proved require kept_put_back_alone
}

fn rules_on_history(before: State, after: State, edit tx: saved_state.Tx) {
  State { places, history, proposals, .. } = after

  is_recorded = places.all_changes(before.places, (id, _, _) => {
    history.count_under(id) > before.history.count_under(id)
  })

  kept_recorded = tx.keeps_rule("every change to a name is in its history", is_recorded)
  proved require kept_recorded

  is_only_added_to = history.all_old_rows(before.history, _ => false)
    and history.all_new_values(before.history, event => event.by_id, id => id == tx.user_id)
  kept_history = tx.keeps_rule("the history is never rewritten or forged", is_only_added_to)
  proved require kept_history

  is_truthful = history.all_changes(before.history, ((id, _), _, line) => {
    event = line else return true
    event.was == before.places.get(id)?.entry
      and event.now == places.get(id)?.entry
      and event.was != event.now
      and event.at == tx.now
  })

  kept_truthful = tx.keeps_rule("a line of the history says what changed, and when", is_truthful)
  proved require kept_truthful

  is_credited = history.all_changes(before.history, (_, _, line) => {
    event = line else return true
    is_proposed = not proposals.all_changes(before.proposals, (_, _, _) => false)
    (event.proposer_id is not none) == is_proposed
      and proposals.all_changes(before.proposals, (_, _, row) => row?.owner == event.proposer_id)
  })

  kept_credited = tx.keeps_rule("the history names whoever proposed a change", is_credited)
  proved require kept_credited
}

fn rules_on_proposals(before: State, after: State, edit tx: saved_state.Tx) {
  State { places, proposals, .. } = after

  // A new proposal is waiting, and is its maker's. The only later change gives it a settlement.
  in_order = proposals.all_changes(before.proposals, (_, old_row, new_row) => {
    row = new_row else return false
    proposal = row.read(private_rows.read_as(row.owner)) else return false
    is_author = row.owner == tx.user_id
    earlier = old_row else return is_volunteer(tx) and is_author and proposal.settlement is none
    settlement = proposal.settlement else return false
    earlier == Private(row.owner, Proposal { correction: proposal.correction })
      and settlement.by_id == tx.user_id
      and if settlement.status is :withdrawn { is_author } else { is_editor(tx) }
  })

  kept_proposals = tx.keeps_rule(
    "a volunteer's proposal is settled once, by the editor or by its author's withdrawing it",
    in_order,
  )
  proved require kept_proposals

  same_places = places.all_changes(before.places, (_, _, _) => false)
  is_carried_out = proposals.all_changes(before.proposals, (proposal_id, _, new_row) => {
    row = new_row else return true
    proposal = row.read(private_rows.read_as(row.owner)) else return false
    if proposal.settlement?.status != :accepted { return same_places }
    correction = proposal.correction
    id = correction.place_id
    later = before.changes_since(id, proposal_id)
    correction.turns(before.places.get(id)?.entry, places.get(id)?.entry, later)
      and places.all_changes(before.places, (changed_id, _, _) => changed_id == id)
  })

  kept_carried_out = tx.keeps_rule(
    "a proposal changes the list only when it's accepted, and then as it asks",
    is_carried_out,
  )
  proved require kept_carried_out

  undoes_nothing = proposals.all_changes(before.proposals, (proposal_id, _, _) => {
    places.all_changes(before.places, (id, current, listed) => {
      before.changes_since(id, proposal_id).all(it => it.stands(current?.entry, listed?.entry))
    })
  })

  kept_later_changes = tx.keeps_rule("a proposal never undoes a later change", undoes_nothing)
  proved require kept_later_changes
}

// Whether accepting it may leave `listed` where the list had `current`, after the `later` changes.
fn Correction.turns(self, current: Entry?, listed: Entry?, later: [Event]) -> Bool {
  (some(was), some(wanted)) =
    (@was, @wanted) else return later.is_empty() and current == @was and listed == @wanted
  merged = merge(was, wanted, current else return false, later) catch _ { return false }
  listed == merged
}

// Whether going from `current` to `listed` leaves alone each part that this event changed.
fn Event.stands(self, current: Entry?, listed: Entry?) -> Bool {
  (@was?.spelling == @now?.spelling or listed?.spelling == current?.spelling)
    and (@was?.area == @now?.area or listed?.area == current?.area)
    and (@was?.english == @now?.english or listed?.english == current?.english)
    and (@was?.note == @now?.note or listed?.note == current?.note)
    and (@was?.avoided == @now?.avoided or listed?.avoided == current?.avoided)
    and (@was?.exceptions() == @now?.exceptions() or listed?.exceptions() == current?.exceptions())
}

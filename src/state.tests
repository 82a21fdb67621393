// These tests break each rule in `State.rules` on purpose. The mutations never do, so nothing else
// would notice if a rule were weakened or removed.

fn place(name: Str) -> Place { Place { entry: Entry { spelling: name } } }

fn excepted(name: Str, table_id: Str) -> Place {
  exception = entries.TableException { table_id, form: name }
  Place { entry: Entry { spelling: name, table_exceptions: [exception] } }
}

fn word_for(word: Str, table_id: Text) -> SavedWord {
  SavedWord { trigger: Trigger { word, table_id } }
}

const empty_table = SavedTable { name: "Empty", changes: [] }

fn event_by(by_id: Str) -> Event {
  Event { by_id, proposer_id: none, at: Moment.epoch(), was: none, now: none }
}

// Changes the list and records that, with none of a mutation's checks.
fn relist(edit db: State, role: Role, id: Str, listed: Place?) {
  if listed is some(row) { db.places.put(id, row) } else { db.places.remove(id) }
  db.history.put((id, "2"), event_by(role.name))
}

// A proposal to remove Bangor. With a status, it has been settled by `settler`.
fn proposal(
  author: Role,
  status: Status? = none,
  settler: Role = :editor,
  reason: Note = "",
) -> Private<Proposal> {
  at = Moment.epoch()
  correction = Correction {
    place_id: "bangor",
    was: place("Bangor").entry,
    wanted: none,
    reason,
    at,
  }

  settlement = status.map(it => Settlement { status: it, by_id: settler.name, at, reply: "" })
  Private(author.name, Proposal { correction, settlement })
}

// Returns whether the rules let someone make this edit. Their id is the name of their role.
fn is_allowed(role: Role, make_edit: fn(edit State)) -> Bool {
  var before = State {}
  for id in ["soft", "nasal", "spare"] { before.tables.insert(id, empty_table) }
  before.triggers.insert("i", word_for("i", "soft"))
  before.places.insert("bangor", excepted("Bangor", "nasal"))
  before.history.insert(("bangor", "1"), event_by("volunteer"))
  before.proposals.insert("waiting", proposal(:volunteer))
  before.proposals.insert("declined", proposal(:volunteer, status: :declined))
  var after = copy before, tx = saved_state.fake_tx(role.name, Moment.epoch(), role.rank())
  make_edit(edit after)
  saved_state.run_rules(before, after, edit tx)
  tx.broken_rule is none
}

test "only the editor can set someone else's name" {
  role = each(Role.all)
  expect is_allowed(role, db => db.names.put(role.name, "Me"))
  expect is_allowed(role, db => db.names.put("ann", "Ann")) == (role is :editor)
}

test "a writer can't change the list" {
  role = each(Role.all)
  expect is_allowed(role, db => relist(edit db, role, "conwy", place("Conwy")))
    == (role is not :writer)
}

test "only the editor changes or removes a listed name" {
  role = each(Role.all)
  expect is_allowed(role, db => relist(edit db, role, "bangor", place("Bangar")))
    == (role is :editor)
  expect is_allowed(role, db => relist(edit db, role, "bangor", none)) == (role is :editor)
}

test "only the editor changes the tables" {
  role = each(Role.all)
  expect is_allowed(role, db => db.tables.put("new", empty_table)) == (role is :editor)
  expect is_allowed(role, db => db.tables.remove("spare")) == (role is :editor)
  expect is_allowed(role, db => db.triggers.put("i", word_for("i", "nasal"))) == (role is :editor)
}

test "a word's table and an exception's table exist" {
  expect not is_allowed(:editor, db => db.tables.remove(each("soft", "nasal")))
  expect not is_allowed(:editor, db => db.triggers.put("o", word_for("o", "x")))
  expect not is_allowed(:editor, db => relist(edit db, :editor, "conwy", excepted("Conwy", "x")))
}

test "every change to a name is in its history, which is never rewritten or forged" {
  expect not is_allowed(:editor, db => db.places.put(each("bangor", "conwy"), place("Conwy")))
  expect not is_allowed(:editor, db => db.history.remove(("bangor", "1")))
  expect not is_allowed(:editor, db => db.history.put(("bangor", "1"), event_by("editor")))
  expect not is_allowed(:editor, db => db.history.put(("bangor", "2"), event_by("volunteer")))
}

test "a proposal begins as waiting, in the name of the volunteer who makes it" {
  role = each(Role.all)
  expect is_allowed(role, db => db.proposals.put("new", proposal(role))) == (role is not :writer)
  expect not is_allowed(
    role,
    db => db.proposals.put("new", proposal(role, status: :accepted, settler: role)),
  )
  expect not is_allowed(:editor, db => db.proposals.put("new", proposal(:volunteer)))
}

test "the editor accepts or declines a proposal, and its author withdraws it, just once" {
  (role, status) = (each(Role.all), each(Status.all))
  settled = proposal(:volunteer, status: status, settler: role)
  may_settle = if status is :withdrawn { role is :volunteer } else { role is :editor }
  expect is_allowed(role, db => db.proposals.put("waiting", settled)) == may_settle
  if settled != proposal(:volunteer, status: :declined) {
    expect not is_allowed(role, db => db.proposals.put("declined", settled))
  }
}

test "a proposal is never reworded, reopened or removed" {
  reworded = proposal(:volunteer, status: each(none, some(Status.accepted)), reason: "Other words")
  expect not is_allowed(:editor, db => db.proposals.put("waiting", reworded))
  expect not is_allowed(:editor, db => db.proposals.put("declined", proposal(:volunteer)))
  expect not is_allowed(:editor, db => db.proposals.remove("waiting"))
}

// These tests break each rule in `State.rules` on purpose. The mutations never do, so nothing else
// would notice if a rule were weakened or removed.

fn place(name: Str) -> Place { Place { entry: Entry { spelling: name } } }

// Returns whether the rules let someone make this edit. Their id is the name of their role.
fn is_allowed(role: Role, make_edit: fn(edit State)) -> Bool {
  var before = State {}
  before.places.insert("bangor", place("Bangor"))
  var after = copy before, tx = saved_state.fake_tx(role.name, Moment.epoch(), role.rank())
  make_edit(edit after)
  saved_state.run_rules(before, after, edit tx)
  tx.broken_rule is none
}

test "only the editor can set someone else's name" {
  role = each(Role.all)
  expect is_allowed(role, db => db.names.put(role.name, "Me"))
  expect is_allowed(role, db => db.names.put("ann", "Ann")) == (role is :editor)
}

test "a writer can't change the list" {
  role = each(Role.all)
  expect is_allowed(role, db => db.places.put("conwy", place("Conwy"))) == (role is not :writer)
}

test "only the editor changes or removes a listed name" {
  role = each(Role.all)
  expect is_allowed(role, db => db.places.put("bangor", place("Bangar"))) == (role is :editor)
  expect is_allowed(role, db => db.places.remove("bangor")) == (role is :editor)
}

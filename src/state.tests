// These tests break each rule in `State.rules` on purpose. The mutations never do, so nothing else
// would notice if a rule were weakened or removed.

fn place(name: Str) -> Place { Place { entry: Entry { spelling: name } } }

fn excepted(name: Str, table_id: Str) -> Place {
  exception = entries.TableException { table_id, form: name }
  Place { entry: Entry { spelling: name, table_exceptions: [exception] } }
}

fn word_for(word: Str, table_id: Text) -> SavedWord {
  SavedWord { trigger: Trigger { word, table_id } }
}

const empty_table = SavedTable { name: "Empty", changes: [] }

const bangor = Entry {
  ..excepted("Bangor", "nasal").entry,
  english: "Banger",
  avoided: ["Bangore"],
}

// It has been removed twice, and had no note the first time.
const nefyn = Entry { spelling: "Nefyn", note: "A town." }
const first_nefyn = Entry { spelling: "Nefyn" }

fn event_by(role: Role, was: Entry?, now: Entry?) -> Event {
  Event { by_id: role.name, proposer_id: none, at: Moment.epoch(), was, now }
}

// Changes the list and records that, with none of a mutation's checks.
fn relist(edit db: State, role: Role, id: Str, listed: Place?, proposer: Role? = none) {
  event = event_by(role, db.places.get(id)?.entry, listed?.entry)
  if listed is some(row) { db.places.put(id, row) } else { db.places.remove(id) }
  db.history.put((id, "2"), Event { ..event, proposer_id: proposer.map(it => Text(it.name)) })
}

// A proposal to remove Bangor. With a status, it has been settled by `settler`.
fn proposal(
  author: Role,
  status: Status? = none,
  settler: Role = :editor,
  reason: Note = "",
) -> Private<Proposal> {
  at = Moment.epoch()
  correction = Correction { place_id: "bangor", was: bangor, wanted: none, reason, at }

  settlement = status.map(it => Settlement { status: it, by_id: settler.name, at, reply: "" })
  Private(author.name, Proposal { correction, settlement })
}

// Saves the waiting proposal as this, and removes Bangor if it's accepted.
fn settle(edit db: State, role: Role, settled: Private<Proposal>, status: Status?) {
  db.proposals.put("waiting", settled)
  if status == :accepted { relist(edit db, role, "bangor", none, proposer: :volunteer) }
}

// A volunteer's proposal about Bangor, made when it was listed as `was`.
fn asking(was: Entry, wanted: Entry?, is_accepted: Bool = false) -> Private<Proposal> {
  at = Moment.epoch()
  correction = Correction { place_id: "bangor", was, wanted, reason: "", at }
  accepted = Settlement { status: :accepted, by_id: "editor", at, reply: "" }
  Private("volunteer", Proposal {
    correction,
    settlement: if is_accepted { accepted } else { none },
  })
}

// Returns whether the rules let someone make this edit. Their id is the name of their role. `tried`
// is what Bangor has been changed to, and back from, since the waiting proposal was made.
fn is_allowed(
  role: Role,
  make_edit: fn(edit State),
  waiting: Private<Proposal>? = none,
  tried: Entry? = none,
) -> Bool {
  var before = State {}
  for id in ["soft", "nasal", "spare"] { before.tables.insert(id, empty_table) }
  before.triggers.insert("i", word_for("i", "soft"))
  before.places.insert("bangor", Place { entry: bangor })
  before.history.insert(("bangor", "1"), event_by(:volunteer, none, bangor))
  versions: List<Entry?> = [none, first_nefyn, none, first_nefyn, nefyn, none]
  for i in 1..versions.size {
    before.history.insert(("nefyn", "1.{i}"), event_by(:editor, versions[i - 1], versions[i]))
  }

  before.proposals.insert("waiting", waiting else proposal(:volunteer))
  before.proposals.insert("declined", proposal(:volunteer, status: :declined))
  if tried is not none {
    before.history.insert(("bangor", "waiting 1"), event_by(:editor, bangor, tried))
    before.history.insert(("bangor", "waiting 2"), event_by(:editor, tried, bangor))
  }

  var after = copy before, tx = saved_state.fake_tx(role.name, Moment.epoch(), role.rank())
  make_edit(edit after)
  saved_state.run_rules(before, after, edit tx)
  tx.broken_rule is none
}

test "only the editor can set someone else's name" {
  role = each(Role.all)
  expect is_allowed(role, db => db.names.put(role.name, "Me"))
  expect is_allowed(role, db => db.names.put("ann", "Ann")) == (role is :editor)
}

test "a writer can't change the list" {
  role = each(Role.all)
  expect is_allowed(role, db => relist(edit db, role, "conwy", place("Conwy")))
    == (role is not :writer)
}

test "only the editor changes or removes a listed name" {
  role = each(Role.all)
  expect is_allowed(role, db => relist(edit db, role, "bangor", place("Bangar")))
    == (role is :editor)
  expect is_allowed(role, db => relist(edit db, role, "bangor", none)) == (role is :editor)
}

test "only the editor lists a second entry for a name" {
  role = each(Role.all)
  second = Place { entry: Entry { spelling: each("BANGOR", "Y Bangor"), area: "Môn" } }
  expect is_allowed(role, db => relist(edit db, role, "second", second)) == (role is :editor)
  is_pair_saved = is_allowed(role, db => {
    for name in ["Bala", "Y Bala"] { relist(edit db, role, name, place(name)) }
  })

  expect is_pair_saved == (role is :editor)
}

test "only the editor lists a place's other name as a name" {
  (role, name) = (each(Role.all), each("BANGORE", "Y Bangore", "Banger", "Fangore"))
  is_saved = is_allowed(role, db => relist(edit db, role, "second", place(name)))
  expect is_saved == (role is :editor or (role is :volunteer and name == "Fangore"))
}

test "only the editor puts a name back" {
  role = each(Role.all)
  expect is_allowed(role, db => relist(edit db, role, "nefyn", Place { entry: nefyn }))
    == (role is :editor)
}

test "a name is put back as it was when it was last removed" {
  entry = each(first_nefyn, Entry { ..nefyn, avoided: ["Nevin"] })
  expect not is_allowed(:editor, db => relist(edit db, :editor, "nefyn", Place { entry }))
}

test "putting a name back changes no other name, and no proposal" {
  (id, listed) =
    each(("conwy", some(place("Conwy"))), ("bangor", place("Bangar")), ("bangor", none))
  expect not is_allowed(:editor, db => {
    relist(edit db, :editor, "nefyn", Place { entry: nefyn })
    relist(edit db, :editor, id, listed)
  })

  at = Moment.epoch()
  correction = Correction { place_id: "nefyn", was: none, wanted: nefyn, reason: "", at }
  settlement = Settlement { status: :accepted, by_id: "editor", at, reply: "" }
  expect not is_allowed(
    :editor,
    db => {
      db.proposals.put("waiting", Private("volunteer", Proposal { correction, settlement }))
      relist(edit db, :editor, "nefyn", Place { entry: nefyn }, proposer: :volunteer)
    },
    waiting: Private("volunteer", Proposal { correction }),
  )
}

test "only the editor changes the tables" {
  role = each(Role.all)
  expect is_allowed(role, db => db.tables.put("new", empty_table)) == (role is :editor)
  expect is_allowed(role, db => db.tables.remove("spare")) == (role is :editor)
  expect is_allowed(role, db => db.triggers.put("i", word_for("i", "nasal"))) == (role is :editor)
}

test "a word's table and an exception's table exist" {
  expect not is_allowed(:editor, db => db.tables.remove(each("soft", "nasal")))
  expect not is_allowed(:editor, db => db.triggers.put("o", word_for("o", "x")))
  expect not is_allowed(:editor, db => relist(edit db, :editor, "conwy", excepted("Conwy", "x")))
}

test "a name avoids up to 20 different spellings, and not its own" {
  (last, count) = (each("Conway", "Y Conwy", "conwy-0"), each(19, 20))
  avoided = List.filled_by(count, i => entries.Spelling("Conwy {i}")) + [entries.Spelling(last)]
  conwy = Place { entry: Entry { spelling: "Conwy", avoided } }
  expect is_allowed(:editor, db => relist(edit db, :editor, "conwy", conwy))
    == (last == "Conway" and count == 19)
}

test "a word isn't respelled while a name has an exception for it" {
  (word, is_respelled) = (each("i", "o"), each(true, false))
  exception = entries.WordException { word, lead: "i", form: "Conwy" }
  entry = Entry { spelling: "Conwy", word_exceptions: [exception] }
  is_saved = is_allowed(:editor, db => {
    relist(edit db, :editor, "conwy", Place { entry })
    db.triggers.remove("i")
    if is_respelled { db.triggers.put("y", word_for("y", "soft")) }
  })

  expect is_saved == (word == "o" or not is_respelled)
}

test "a word can't be entered a second time under another key" {
  expect is_allowed(:editor, db => db.triggers.put("o", word_for("o", "nasal")))
  expect not is_allowed(:editor, db => db.triggers.put("o", word_for("i", "nasal")))
}

test "every change to a name is in its history, which is never rewritten or forged" {
  expect not is_allowed(:editor, db => db.places.put(each("bangor", "conwy"), place("Conwy")))
  expect not is_allowed(:editor, db => db.history.remove(("bangor", "1")))
  expect not is_allowed(:editor, db => relist(edit db, :volunteer, "bangor", none))
  expect not is_allowed(:editor, db => {
    relist(edit db, :editor, "bangor", none)
    db.history.put(("bangor", "1"), event_by(:editor, bangor, none))
  })
}

test "a line of the history says what changed, and when" {
  (bangar, other) = (place("Bangar"), some(place("Conwy").entry))
  truth = event_by(:editor, bangor, bangar.entry)
  line = each(
    truth,
    Event { ..truth, was: none },
    Event { ..truth, was: other },
    Event { ..truth, now: none },
    Event { ..truth, now: other },
    Event { ..truth, at: Moment.epoch() + 1s },
  )
  is_saved = is_allowed(:editor, db => {
    db.places.put("bangor", bangar)
    db.history.put(("bangor", "2"), line)
  })

  expect is_saved == (line == truth)
  expect not is_allowed(:editor, db => relist(edit db, :editor, "bangor", Place { entry: bangor }))
}

test "a proposal begins as waiting, in the name of the volunteer who makes it" {
  role = each(Role.all)
  expect is_allowed(role, db => db.proposals.put("new", proposal(role))) == (role is not :writer)
  expect not is_allowed(
    role,
    db => db.proposals.put("new", proposal(role, status: :accepted, settler: role)),
  )
  expect not is_allowed(:editor, db => db.proposals.put("new", proposal(:volunteer)))
}

test "the editor accepts or declines a proposal, and its author withdraws it, just once" {
  (role, status) = (each(Role.all), each(Status.all))
  settled = proposal(:volunteer, status: status, settler: role)
  may_settle = if status is :withdrawn { role is :volunteer } else { role is :editor }
  expect is_allowed(role, db => settle(edit db, role, settled, status)) == may_settle
  if settled != proposal(:volunteer, status: :declined) {
    expect not is_allowed(role, db => db.proposals.put("declined", settled))
  }
}

test "a proposal is never reworded, reopened or removed" {
  status = each(none, some(Status.accepted))
  reworded = proposal(:volunteer, status: status, reason: "Other words")
  expect not is_allowed(:editor, db => settle(edit db, :editor, reworded, status))
  expect not is_allowed(:editor, db => db.proposals.put("declined", proposal(:volunteer)))
  expect not is_allowed(:editor, db => db.proposals.remove("waiting"))
}

// Whether the editor may accept this proposal and leave Bangor listed so.
fn may_accept(
  was: Entry,
  wanted: Entry?,
  listed: Entry?,
  proposer: Role? = :volunteer,
  tried: Entry? = none,
) -> Bool {
  is_allowed(
    :editor,
    db => {
      db.proposals.put("waiting", asking(was, wanted, is_accepted: true))
      if listed != bangor {
        relist(edit db, :editor, "bangor", listed.map(entry => Place { entry }), proposer: proposer)
      }
    },
    waiting: asking(was, wanted),
    tried: tried,
  )
}

test "accepting saves what was asked for, and undoes no later change" {
  // Its spelling has been corrected since the volunteer asked to give it an area.
  was = Entry { ..bangor, spelling: "Bangar" }
  (wanted, merged) = (Entry { ..was, area: "Arfon" }, Entry { ..bangor, area: "Arfon" })
  listed = each(some(merged), some(wanted), some(bangor), none)
  expect may_accept(was, wanted, listed) == (listed == merged)
  expect not may_accept(was, Entry { ..was, spelling: "Bangur" }, listed)
  expect not may_accept(was, none, listed)
  expect may_accept(bangor, none, listed) == (listed is none)
}

test "accepting doesn't undo a change back, to any part" {
  versions = [
    Entry { ..bangor, spelling: "Bangar" },
    Entry { ..bangor, area: "Arfon" },
    Entry { ..bangor, english: "Bangor" },
    Entry { ..bangor, note: "A city." },
    Entry { ..bangor, never_changes: true },
    Entry { ..bangor, avoided: ["Bancor"] },
  ]

  (wanted, tried) = (versions[each(0..6)], versions[each(0..6)])
  expect may_accept(bangor, wanted, wanted, tried: tried) == (wanted != tried)
  expect not may_accept(bangor, none, none, tried: tried)
}

test "accepting a new entry lists just that, and never in place of another" {
  (place_id, wanted, at) = (each("new", "bangor"), place("Y Bangor"), Moment.epoch())
  correction = Correction { place_id, was: none, wanted: wanted.entry, reason: "", at }
  settlement = Settlement { status: :accepted, by_id: "editor", at, reply: "" }
  listed = each(some(wanted), some(place("Y Bangar")), none)
  is_saved = is_allowed(
    :editor,
    db => {
      db.proposals.put("waiting", Private("volunteer", Proposal { correction, settlement }))
      if listed is not none {
        relist(edit db, :editor, place_id, listed, proposer: :volunteer)
      }
    },
    waiting: Private("volunteer", Proposal { correction }),
  )
  expect is_saved == (place_id == "new" and listed == wanted)
}

test "a proposal changes no name until it's accepted, and then no other" {
  role = each(Role.volunteer, :editor)
  expect not is_allowed(role, db => {
    db.proposals.put("new", proposal(role))
    relist(edit db, role, "conwy", place("Conwy"), proposer: role)
  })

  status = each(Status.declined, :accepted)
  expect not is_allowed(:editor, db => {
    settle(edit db, :editor, proposal(:volunteer, status: status), status)
    relist(edit db, :editor, "conwy", place("Conwy"), proposer: :volunteer)
  })
}

test "the history names whoever proposed a change, and nobody else" {
  proposer = each(none, some(Role.volunteer), some(Role.writer))
  expect may_accept(bangor, none, none, proposer: proposer) == (proposer == :volunteer)
  expect is_allowed(:editor, db => relist(edit db, :editor, "bangor", none, proposer: proposer))
    == (proposer is none)
}

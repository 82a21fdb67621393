import calls { Edit }
import server/access_test { Customer }
import server/scenarios { TestClient, anonymous }
import server/two_worlds
import ../share/entries { Entry, TableException }
import ../share/triggers { Trigger }
import ./account { joined, signed_in }
import ./helpers/requests { one_row, proposed }
import ./main { play }
import ./people { invited }
import ./places
import ./proposals
import ./standard
import ./tables
import ./words

// Everyone works on the same list, so this is about roles. It finds each export by itself, and
// fails if a visitor, a writer or a volunteer can use one that isn't listed for them below.
test "each route refuses the roles that may not use it" with scenarios {
  set_time_limit(5m)
  access_test.run(play, set_up_users, [:shared("/*")])
}

// This plays a scene twice, changing only a secret, and fails if any route then sends an outsider
// something different.
test "only the editor can tell what a member's email address is" with scenarios {
  set_time_limit(5m)
  two_worlds.run(play, worlds => {
    (editor, (bo, _)) = (signed_in("editor"), invited("bo", :volunteer))
    table_id = editor.send(Server.tables.add(one_row("Soft", "c", "g")))
    _ = worlds.secretly_either(
      owner: editor,
      outsiders: [bo, anonymous()],
      () => editor.post_call(Server.people.invite("Ann", "ann@example.com", :writer)),
      () => editor.post_call(Server.people.invite("Ann", "amy@example.com", :writer)),
    )
    try_the_tables(bo, table_id, "ann@example.com")
  })
}

test "a writer can't tell that a correction has been proposed" with scenarios {
  set_time_limit(5m)
  two_worlds.run(play, worlds => {
    (mair, wyn, entry) =
      (invited("mair", :volunteer).0, joined("wyn"), Entry { spelling: "Conway" })
    id = mair.send(Server.places.add(entry)).id
    table_id = signed_in("editor").send(Server.tables.add(one_row("Soft", "c", "g")))
    proposing = Server.proposals.propose(id, Edit.of(entry, Entry { spelling: "Conwy" }), "Welsh")
    _ = worlds.secretly(owner: mair, outsiders: [wyn, anonymous()], () => mair.post_call(proposing))
    try_the_tables(wyn, table_id, "Conwy")
  })
}

test "a writer can't tell that a second entry is waiting" with scenarios {
  set_time_limit(5m)
  two_worlds.run(play, worlds => {
    (mair, wyn) = (invited("mair", :volunteer).0, joined("wyn"))
    _ = mair.send(Server.places.add(Entry { spelling: "Y Bala" }))
    table_id = signed_in("editor").send(Server.tables.add(one_row("Soft", "b", "f")))
    adding = Server.places.add(Entry { spelling: "Bala" })
    _ = worlds.secretly(owner: mair, outsiders: [wyn, anonymous()], () => mair.post_call(adding))
    try_the_tables(wyn, table_id, "Bala")
  })
}

// `two_worlds` can't make up these requests, so the outsider sends them with a guess at the secret.
fn try_the_tables(outsider: TestClient, table_id: Str, guess: Str) {
  (sheet, word) = (one_row(guess, "c", "g"), Trigger { word: guess })
  replies = [
    outsider.post_call(Server.tables.effect(table_id, [])),
    outsider.post_call(Server.tables.update(table_id, Edit.of(one_row("Soft", "c", "g"), sheet))),
    outsider.post_call(Server.words.add(word)),
    outsider.post_call(Server.standard.load()),
    outsider.post_call(Server.words.update(guess, Edit.of(word, word))),
  ]

  expect replies.all(reply => reply.status() == 403)
}

// What a role may use comes after `except`, so a route that's added later has to refuse it.
const not_for_writers = """
  /_calls/* except /_calls/account/* /_calls/reset/* /_calls/session /_calls/sign_out
  /_calls/finding/* /_calls/history/*
  /_calls/lookup/* /_calls/places/list /_calls/places/one /_calls/tables/rulebook
  /_calls/proofreading/report
  """

const not_for_volunteers = """
  {not_for_writers} /_calls/places/add /_calls/proposal_lists/*
  /_calls/proposals/propose /_calls/proposals/propose_removal /_calls/proposals/withdraw
  """

// This is called twice, on one server.
fn set_up_users(name: Str) -> Customer {
  (writer, signed_out, editor) = (joined(name), joined("old-{name}"), signed_in("editor"))
  expect signed_out.post("/_calls/sign_out", "").status() == 204
  ((helper, _), (leaver, leaver_id)) =
    (invited("helper-{name}", :volunteer), invited("left-{name}", :editor))
  editor.send(Server.people.set_disabled(leaver_id, true))
  change_the_tables(editor, name)
  table_exceptions = ["Soft", "Nasal"].map(kind => {
    table_id = editor.send(Server.tables.add(one_row("{kind} {name}", "c", "g")))
    TableException { table_id, form: name }
  })

  first = Entry { spelling: name, table_exceptions }
  (second, third) = (Entry { ..first, english: name }, Entry { ..first, area: "Arfon" })
  place_id = helper.send(Server.places.add(first)).id
  _ = editor.send(Server.places.update(place_id, Edit.of(first, second)))
  _ = proposed(helper, place_id, third)
  Customer {
    people: [copy helper, copy writer],
    staff: [editor],
    staff_only: ["/_calls/people/*"],
    refused: [
      (signed_out, "/_calls/account/me"),
      (leaver, "/_calls/people/* /_calls/places/*"),
      (writer, not_for_writers),
      (helper, not_for_volunteers),
    ],
  }
}

// The test can't make up an edit that has a row or a spelling, so it copies these. In
// tables_model.tests, every role sends made-up ones.
fn change_the_tables(editor: TestClient, name: Str) {
  (sheet, word) = (one_row(name, "c", "g"), Trigger { word: name })
  id = editor.send(Server.tables.add(sheet))
  _ = editor.send(Server.tables.update(id, Edit.of(sheet, one_row(name, "p", "b"))))
  editor.send(Server.words.add(word))
  _ = editor.send(Server.words.update(name, Edit.of(word, Trigger { word: name, table_id: id })))
}

import server/scenarios { anonymous, kill, start }
import ../share/entries { WordException }
import ./account { joined, signed_in }
import ./helpers/paper { paper_with }
import ./helpers/requests { entry_of }
import ./helpers/samples { basic_places }
import ./main { play }
import ./people { volunteer }

with scenarios

test "a name is added once, even if it's sent again after the server is killed" {
  play(() => {
    mair = volunteer("mair")
    same_call = mair.with_header("idempotency-key", "k1")
    id = same_call.send(Server.places.add(Entry { spelling: "Bangor" })).id
    kill()
    start([])
    expect same_call.send(Server.places.add(Entry { spelling: "Bangor" })).id == id
    expect mair.send(Server.places.list(Query {})).total == 1
  })
}

test "a name can be listed again only for another place" {
  play(() => {
    mair = volunteer("mair")
    _ = mair.send(Server.places.add(Entry { spelling: " Pen-y-groes ", area: "Arfon" }))
    expect mair.send(Server.places.add(Entry { spelling: "penygroes", area: "ARFON" })) fails e
      and e.message == "Pen-y-groes is already listed. If this is another place, say where it is."
    _ = mair.send(Server.places.add(Entry { spelling: "Pen-y-groes", area: "Sir Gâr" }))
  })
}

test "a writer can't add a name, and a visitor can't read the list" {
  play(() => {
    expect joined("wyn").send(Server.places.add(Entry { spelling: "Bangor" })) fails e
      and e.message.starts_with("Only volunteers can add names.")
    expect anonymous().send(Server.places.list(Query {})) fails e and e.kind is :signed_out
  })
}

test "a volunteer can't edit or remove a name, even one that they added" {
  play(() => {
    (mair, entry) = (volunteer("mair"), Entry { spelling: "Bangor" })
    id = mair.send(Server.places.add(entry)).id
    expect mair.send(Server.places.update(id, Edit.of(entry, Entry { spelling: "Bangar" }))) fails e
      and e.kind is :forbidden
    expect mair.send(Server.places.remove(Seen.of(Listed { id, entry }))) fails e
      and e.kind is :forbidden
  })
}

test "a name isn't removed if it has changed since the editor saw it" {
  play(() => {
    (editor, entry) = (signed_in("editor"), Entry { spelling: "Bangar" })
    id = editor.send(Server.places.add(entry)).id
    _ = editor.send(Server.places.update(id, Edit.of(entry, Entry { spelling: "Bangor" })))
    expect editor.send(Server.places.remove(Seen.of(Listed { id, entry }))) fails e
      and e.code == "changed_elsewhere"
  })
}

test "a name has only one exception for a word, however that's typed" {
  play(() => {
    exceptions = ["i", " I"].map(word => WordException { word, lead: "i", form: "Gonwy" })
    entry = Entry { spelling: "Conwy", word_exceptions: exceptions }
    expect volunteer("mair").send(Server.places.add(entry)) fails e
      and e.message == "A name can have only one exception for each table or word."
  })
}

test "a name has exceptions for up to 100 words" {
  play(() => {
    editor = paper_with(basic_places)
    exceptions = List.filled_by(101, i => WordException { word: "i{i}", lead: "i", form: "Gonwy" })
    too_many = Entry { spelling: "Conwy", word_exceptions: exceptions }
    expect editor.send(Server.places.add(too_many)) fails e
      and e.message == "A name can have exceptions for up to 100 words."
    full = Entry { spelling: "Conwy", word_exceptions: exceptions[..100] }
    expect entry_of(editor, editor.send(Server.places.add(full)).id) == full
  })
}

test "the longest name is found by all of its parts at once, but a longer search is refused" {
  play(() => {
    (mair, long) = (volunteer("mair"), "ŵ".repeat(80))
    _ = mair.send(Server.places.add(Entry { spelling: long, area: long, english: long }))
    query = Query { search: "{long} {long} {long}", filter: "exceptions:none", sort: "-spelling" }
    expect mair.send(Server.places.list(query)).total == 1
    expect mair.send(Server.places.list(Query { search: "a".repeat(1_001) })) fails e
      and e.message == "That search is too long."
  })
}

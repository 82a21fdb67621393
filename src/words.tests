import server/scenarios { TestClient }
import ../share/entries { Entry, WordException }
import ../share/forms { advise }
import ../share/triggers { Variant }
import ./account { signed_in }
import ./helpers/drawn_paper { DrawnTrigger }
import ./helpers/paper { paper_with }
import ./helpers/requests { checked_marks, remove_word, respell_word, saved_word }
import ./helpers/samples { basic_places, rough_places }
import ./main { play }
import ./people { volunteer }
import ./places
import ./tables

with scenarios

fn saved_words(client: TestClient) -> List<Text> {
  client.send(Server.tables.rulebook()).triggers.map(it => Text(it.word))
}

test "a word is entered once, whatever its capitals, but an accent makes another" {
  play(() => {
    editor = signed_in("editor")
    editor.send(Server.words.add(Trigger { word: " A " }))
    editor.send(Server.words.add(Trigger { word: "a\u{302}" }))
    expect editor.send(Server.words.add(Trigger { word: "Â" })) fails e
      and e.message == "“â” is already in the tables."
    expect saved_words(editor) == ["a", "â"]
  })
}

test "a word has up to 10 other spellings" {
  play(() => {
    editor = paper_with(basic_places)
    variants = List.filled_by(11, i => Variant { written: "tan{i}", before: "m" })
    expect editor.send(Server.words.add(Trigger { word: "tan", variants })) fails e
      and e.message == "A word can have up to 10 other spellings."
    editor.send(Server.words.add(Trigger { word: "tan", variants: variants[..10] }))
    expect saved_word(editor, "tan").variants == variants[..10]
  })
}

test "a word can be respelled, but not as another that's there" {
  play(() => {
    (editor, i, o) = (signed_in("editor"), Trigger { word: "i" }, Trigger { word: "o" })
    for trigger in [copy i, copy o] { editor.send(Server.words.add(trigger)) }
    expect editor.send(Server.words.update("i", Edit.of(i, o))) fails e and e.field == "word"
    expect saved_words(editor) == ["i", "o"]
    _ = editor.send(Server.words.update("i", Edit.of(i, Trigger { word: "am" })))
    expect saved_words(editor) == ["am", "o"]
  })
}

test "a word that a name has an exception for can be edited or removed, but not respelled" {
  play(() => {
    editor = paper_with(rough_places)
    expect respell_word(editor, "trwy", "trw") fails e
      and e.message == "“trwy” can't be respelled, since 1 name has an exception for it: Bethesda."
    expect checked_marks(editor, "trwy Besda") == [:right]

    trwy = saved_word(editor, "trwy")
    explained = Trigger { ..trwy, meaning: "by way of" }
    _ = editor.send(Server.words.update("trwy", Edit.of(trwy, explained)))
    expect saved_word(editor, "trwy") == explained
    respell_word(editor, "drwy", "drw")
    expect saved_words(editor).has("drw")
    editor.send(Server.words.remove(Seen.of(explained)))
    expect checked_marks(editor, "trwy Besda") == [:right]
  })
}

test "the refusal counts the names, and gives the first five in the list's order" {
  play(() => {
    editor = paper_with(rough_places)
    for spelling in ["Nefyn", "Chwilog", "Y Bontnewydd", "Llanberis", "Cwm", "Aber"] {
      exception = WordException { word: "Trwy", lead: "drwy", form: spelling }
      _ = editor.send(Server.places.add(Entry { spelling, word_exceptions: [exception] }))
    }

    expect respell_word(editor, "trwy", "trw") fails e
      and e.message.ends_with(
        "7 names have an exception for it: Aber, Bethesda, Y Bontnewydd, Cwm, Chwilog and 2 more."
      )
  })
}

test "a capital is no respelling, and a word can be respelled as one that an exception has" {
  play(() => {
    editor = paper_with(rough_places)
    respell_word(editor, "trwy", " Trwy")
    remove_word(editor, "trwy")
    respell_word(editor, "drwy", "trwy")
    expect saved_words(editor).has("trwy")
  })
}

test "whatever the editor makes of a word, a name's exception still follows it" (
  first: DrawnTrigger,
  second: DrawnTrigger,
) {
  play(() => {
    editor = signed_in("editor")
    [was, edited] = [first, second].map(it => Trigger { ..it.trigger(), table_id: none }) else never
    exception = WordException { word: was.word, lead: was.word, form: "Besda" }
    entry = Entry { spelling: "Bethesda", word_exceptions: [exception] }
    editor.send(Server.words.add(was))
    _ = editor.send(Server.places.add(entry))
    status = editor.post_call(Server.words.update(was.word, Edit.of(was, edited))).status()

    rulebook = editor.send(Server.tables.rulebook())
    expect advise(entry, rulebook, rulebook.triggers[0].word).form.text == "Besda"
    expect status == if edited.word == was.word { 200 } else { 400 }
  })
}

test "a volunteer can't add, edit or remove a word" {
  play(() => {
    (mair, i, o) = (volunteer("mair"), Trigger { word: "i" }, Trigger { word: "o" })
    signed_in("editor").send(Server.words.add(i))
    expect mair.send(Server.words.add(o)) fails e and e.kind is :forbidden
    expect mair.send(Server.words.update("i", Edit.of(i, o))) fails e and e.kind is :forbidden
    expect mair.send(Server.words.remove(Seen.of(i))) fails e and e.kind is :forbidden
  })
}

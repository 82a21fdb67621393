import server/scenarios { TestClient }
import ./account { signed_in }
import ./main { play }
import ./people { volunteer }
import ./tables

with scenarios

fn saved_words(client: TestClient) -> List<Text> {
  client.send(Server.tables.rulebook()).triggers.map(it => Text(it.word))
}

test "a word is entered once, whatever its capitals, but an accent makes another" {
  play(() => {
    editor = signed_in("editor")
    editor.send(Server.words.add(Trigger { word: " A " }))
    editor.send(Server.words.add(Trigger { word: "a\u{302}" }))
    expect editor.send(Server.words.add(Trigger { word: "Â" })) fails e
      and e.message == "“â” is already in the tables."
    expect saved_words(editor) == ["a", "â"]
  })
}

test "a word can be respelled, but not as another that's there" {
  play(() => {
    (editor, i, o) = (signed_in("editor"), Trigger { word: "i" }, Trigger { word: "o" })
    for trigger in [copy i, copy o] { editor.send(Server.words.add(trigger)) }
    expect editor.send(Server.words.update("i", Edit.of(i, o))) fails e and e.field == "word"
    expect saved_words(editor) == ["i", "o"]
    _ = editor.send(Server.words.update("i", Edit.of(i, Trigger { word: "am" })))
    expect saved_words(editor) == ["am", "o"]
  })
}

test "a volunteer can't add, edit or remove a word" {
  play(() => {
    (mair, i, o) = (volunteer("mair"), Trigger { word: "i" }, Trigger { word: "o" })
    signed_in("editor").send(Server.words.add(i))
    expect mair.send(Server.words.add(o)) fails e and e.kind is :forbidden
    expect mair.send(Server.words.update("i", Edit.of(i, o))) fails e and e.kind is :forbidden
    expect mair.send(Server.words.remove(Seen.of(i))) fails e and e.kind is :forbidden
  })
}

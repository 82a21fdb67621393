// The calls that scenes make as the page would, each from what's saved at the time. A test of an
// out-of-date screen writes its own.
import calls { Edit, ExportCall, Seen }
import extra/data_table { Query }
import server/scenarios { TestClient }
import ../../share/entries { Entry }
import ../../share/letters { Beginning, LetterTable, Replacement, TableName }
import ../../share/reports { Mark }
import ../../share/triggers { Trigger, Word }
import ../history
import ../places { Listed }
import ../proofreading
import ../proposal_lists
import ../proposals
import ../tables { Sheet, SheetRow }
import ../words

// ## The list

pub fn place_id(client: TestClient, name: Str) -> Text {
  rows = client.send(Server.places.list(Query { search: name })).rows
  copy (rows.first_where(it => it.spelling == name) else never).id
}

pub fn entry_of(client: TestClient, id: Str) -> Entry { client.send(Server.places.one(id)).entry }

pub fn edit_entry(editor: TestClient, id: Str, edited: fn(Entry) -> Entry) {
  was = entry_of(editor, id)
  _ = editor.send(Server.places.update(id, Edit.of(was, edited(was))))
}

pub fn remove_place(editor: TestClient, id: Str) {
  editor.send(Server.places.remove(Seen.of(Listed { id, entry: entry_of(editor, id) })))
}

// Takes the name off the list, and returns its id.
pub fn removed(editor: TestClient, name: Str) -> Text {
  id = place_id(editor, name)
  remove_place(editor, id)
  id
}

// The call that undoes the newest line of the place's history.
pub fn putting_back(client: TestClient, id: Str) -> ExportCall<List<Text>> {
  Server.places.put_back(id, client.send(Server.history.of_place(id))[0].id)
}

// ## Proposals

// Proposes this entry in place of the listed one, and returns the proposal's id.
pub fn proposed(author: TestClient, id: Str, wanted: Entry, reason: Str = "") -> Text {
  _ = author.send(Server.proposals.propose(id, Edit.of(entry_of(author, id), wanted), reason))
  newest_waiting(author)
}

pub fn newest_waiting(client: TestClient) -> Text {
  copy (client.send(Server.proposal_lists.waiting(none)).last() else never).id
}

// The call that accepts a proposal as its card now shows it.
pub fn accepting(editor: TestClient, proposal_id: Str) -> ExportCall<()> {
  waiting = editor.send(Server.proposal_lists.waiting(none))
  shown = waiting.first_where(it => it.id == proposal_id) else never
  Server.proposals.accept(Seen.of(shown.decision))
}

// ## The tables and their words

pub fn one_row(name: TableName, from: Beginning, to: Replacement) -> Sheet {
  Sheet { name, rows: [SheetRow { id: from, from, to }] }
}

pub fn table_named(client: TestClient, name: Str) -> LetterTable {
  client.send(Server.tables.rulebook()).tables.first_where(it => it.name == name) else never
}

pub fn saved_word(client: TestClient, word: Str) -> Trigger {
  client.send(Server.tables.rulebook()).trigger(word) else never
}

pub fn respell_word(editor: TestClient, word: Str, spelling: Word) {
  was = saved_word(editor, word)
  _ = editor.send(Server.words.update(word, Edit.of(was, Trigger { ..was, word: spelling })))
}

pub fn remove_word(editor: TestClient, word: Str) {
  editor.send(Server.words.remove(Seen.of(saved_word(editor, word))))
}

// ## The checker

// How it marks each name in the article.
pub fn checked_marks(client: TestClient, article: Str) -> List<Mark> {
  client.send(Server.proofreading.report(article)).mentions.map(it => it.mark)
}

// The corrections that it offers for the article.
pub fn corrections(client: TestClient, article: Str) -> List<Text> {
  mentions = client.send(Server.proofreading.report(article)).mentions
  mentions.flat_map(it => it.meanings).filter(it => it.has_correction()).map(it => it.wanted)
}

// A paper that's already in use, for scenes to start from.
import extra/data_table { Query }
import server/scenarios { TestClient }
import ../../share/entries { Entry }
import ../../share/reports { Mark }
import ../account { signed_in }
import ../places
import ../proofreading
import ../standard
import ../tables { table_named }

// Loads the standard tables and these places, and returns the editor. An exception names its table
// by the id that it has in `standard.rulebook()`.
pub fn paper_with(entries: [Entry]) -> TestClient {
  editor = signed_in("editor")
  editor.send(Server.standard.load())
  for sample in entries {
    var entry = copy sample
    for edit exception in entry.table_exceptions {
      letters = standard.rulebook().table_with(exception.table_id) else never
      exception.table_id = table_named(editor, letters.name).id
    }

    _ = editor.send(Server.places.add(entry))
  }

  editor
}

// How the checker marks each name in the article.
pub fn checked_marks(client: TestClient, article: Str) -> List<Mark> {
  client.send(Server.proofreading.report(article)).mentions.map(it => it.mark)
}

// The corrections that the checker offers for the article.
pub fn corrections(client: TestClient, article: Str) -> List<Text> {
  mentions = client.send(Server.proofreading.report(article)).mentions
  mentions.flat_map(it => it.meanings).filter(it => it.has_correction()).map(it => it.wanted)
}

pub fn place_id(client: TestClient, name: Str) -> Text {
  rows = client.send(Server.places.list(Query { search: name })).rows
  copy (rows.first_where(it => it.spelling == name) else never).id
}

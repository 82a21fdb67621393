// A paper that's already in use, for scenes to start from.
import server/scenarios { TestClient }
import ../../share/entries { Entry }
import ../account { signed_in }
import ../places
import ../standard
import ./requests { table_named }

// Loads the standard tables and these places, and returns the editor. An exception names its table
// by the id that it has in `standard.rulebook()`.
pub fn paper_with(entries: [Entry]) -> TestClient {
  editor = signed_in("editor")
  editor.send(Server.standard.load())
  for sample in entries {
    var entry = copy sample
    for edit exception in entry.table_exceptions {
      letters = standard.rulebook().table_with(exception.table_id) else never
      exception.table_id = table_named(editor, letters.name).id
    }

    _ = editor.send(Server.places.add(entry))
  }

  editor
}

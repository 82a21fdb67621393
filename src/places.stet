// The list of names.
import calls
import server/backend { Tx, User }
import ../share/entries { Entry }
import ../share/spelling
import ./access
import ./state { Place, State }

const max_word_exceptions = 100

pub data Listed { key id: Text, entry: Entry }

export query list(user: User, db: State) -> List<Listed> {
  listed = access.places(db, user).map(((id, place)) => Listed { id, entry: place.entry })
  listed.sorted_by(it => spelling.sort_key(it.entry.spelling))
}

export mutation add(edit db: State, edit tx: Tx, entry: Entry) -> Text {
  access.permit(tx.role, :add_name)
  id = tx.new_id()
  db.places.insert(id, Place { entry: checked(db, id, entry) })
  id
}

// Gives the entry as it should be saved under this id, or refuses it.
fn checked(db: State, id: Str, typed: Entry) -> Entry {
  entry = typed.tidied() else fail calls.invalid("Part of this entry is too long.")
  if db.places.find(it => it.place, entry.place_key()) is some((other_id, other))
      and other_id != id {
    fail calls.invalid(
      "{other.entry.spelling} is already listed. If this is another place, say where it is.",
      field: "spelling",
    )
  }

  check_exceptions(db, entry)
  entry
}

fn check_exceptions(db: State, entry: Entry) {
  table_ids = entry.table_exceptions.map(it => it.table_id)
  words = entry.word_exceptions.map(it => Text(it.word))
  if not table_ids.all(id => db.tables.has(id)) {
    fail calls.invalid("An exception is for a table that has been removed.")
  }

  if Set.of(table_ids).size < table_ids.size or Set.of(words).size < words.size {
    fail calls.invalid("A name can have only one exception for each table or word.")
  }

  if words.size > max_word_exceptions {
    fail calls.invalid("A name can have exceptions for up to {max_word_exceptions} words.")
  }
}

// The editor's tables of letter changes.
import calls { Edit, Seen }
import server/backend { Tx, User }
import ../share/forms { form_under, Rulebook }
import ../share/letters { Beginning, Change, LetterTable, Replacement, TableName }
import ../share/spelling { search_key, tidy }
import ./access
import ./state { SavedTable, State }

// A table as its form has it. A row's id tells it from the others while its letters are edited.
pub data Sheet { name: TableName, rows: List<SheetRow> }
pub data SheetRow { key id: Text, from: Beginning, to: Replacement }

const max_rows = 100
const max_examples = 12

fn sheet_of(saved: SavedTable) -> Sheet {
  rows = saved.changes.map(it => SheetRow { id: it.from, from: it.from, to: it.to })
  Sheet { name: saved.name, rows }
}

export query rulebook(user: User, db: State) -> Rulebook { access.rulebook(db, user) }

export query sheet(user: User, db: State, id: Text) -> Sheet {
  sheet_of(access.table_to_change(db, user.role, id))
}

pub data Shift { key place_id: Text, spelling: Text, was: Text, now: Text }
pub data Effect { count: Int, examples: List<Shift> }

// The names whose forms would be different if the table had these rows.
export query effect(user: User, db: State, id: Text, changes: List<Change>) -> Effect {
  saved = access.table_to_change(db, user.role, id).with_id(id)
  edited = LetterTable { ..saved, changes }
  var shifts = List<Shift>()
  for (place_id, place) in access.places(db, user) {
    (was, now) = (form_under(place.entry, saved).text, form_under(place.entry, edited).text)
    if was != now {
      shifts.push(Shift { place_id, spelling: place.entry.spelling, was, now })
    }
  }

  count = shifts.size
  shifts.sort_by(shift => spelling.sort_key(shift.spelling))
  shifts.truncate(max_examples)
  Effect { count, examples: shifts }
}

export mutation add(edit db: State, edit tx: Tx, sheet: Sheet) -> Text {
  access.permit(tx.role, :change_tables)
  id = tx.new_id()
  db.tables.insert(id, checked(db, id, sheet))
  id
}

export mutation update(edit db: State, edit tx: Tx, id: Text, change: Edit<Sheet>) -> Sheet {
  saved = access.table_to_change(db, tx.role, id)
  edited = checked(db, id, change.over(sheet_of(saved)))
  db.tables.put(id, edited)
  sheet_of(edited)
}

export mutation remove(edit db: State, edit tx: Tx, seen: Seen<LetterTable>) {
  id = seen.value.id
  saved = access.table_to_change(db, tx.role, id)
  seen.check_unchanged(saved.with_id(id))
  if db.triggers.all_with_key(it => it.table, id).keys().first() is some(word) {
    fail calls.invalid("“{word}” still triggers this table. Move or remove its words first.")
  }

  if db.places.all_with_key(it => it.table, id).values().first() is some(place) {
    fail calls.invalid("{place.entry.spelling} has an exception to this table. Remove that first.")
  }

  db.tables.remove(id)
}

// Gives the table as it should be saved under this id, or refuses it.
fn checked(db: State, id: Str, sheet: Sheet) -> SavedTable {
  name = TableName.of(tidy(sheet.name)) else fail calls.invalid("Enter a name.", field: "name")
  for other in db.tables.all() {
    if other.key() != id and search_key(other.value().name) == search_key(name) {
      fail calls.invalid("Another table has that name.", field: "name")
    }
  }

  if sheet.rows.size > max_rows {
    fail calls.invalid("A table can have up to {max_rows} rows.")
  }

  var changes = List<Change>()
  for i, row in sheet.rows {
    change = Change { from: row.from.lower_ascii(), to: row.to.lower_ascii() }
    if changes.any(earlier => earlier.from == change.from) {
      fail calls.invalid("There's already a row for {change.from}.", field: "rows[{i}].from")
    }

    changes.push(change)
  }

  SavedTable { name, changes }
}

// The words that trigger the tables. Each is saved under its `word_key`, so it has only one table.
import calls { Edit, Seen }
import server/backend { Tx }
import ../share/triggers { Trigger }
import ./access
import ./state { SavedWord, State }

const max_variants = 10

export mutation add(edit db: State, edit tx: Tx, trigger: Trigger) {
  access.permit(tx.role, :change_tables)
  _ = insert(edit db, trigger)
}

export mutation update(edit db: State, edit tx: Tx, word: Text, change: Edit<Trigger>) -> Trigger {
  edited = change.over(access.trigger_to_change(db, tx.role, word))
  db.triggers.remove(word)
  insert(edit db, edited)
}

// A name's exception for the word stays, and still applies.
export mutation remove(edit db: State, edit tx: Tx, seen: Seen<Trigger>) {
  word = seen.value.word
  seen.check_unchanged(access.trigger_to_change(db, tx.role, word))
  db.triggers.remove(word)
}

// Saves the word, and returns it as it was saved.
fn insert(edit db: State, typed: Trigger) -> Trigger {
  trigger = typed.tidied() else fail calls.invalid("Part of this word's entry is too long.")
  if db.triggers.has(trigger.word) {
    fail calls.invalid("“{trigger.word}” is already in the tables.", field: "word")
  }

  if trigger.table_id is some(id) and not db.tables.has(id) {
    fail calls.invalid("That table has been removed.", field: "table_id")
  }

  if trigger.variants.size > max_variants {
    fail calls.invalid("A word can have up to {max_variants} other spellings.")
  }

  db.triggers.insert(trigger.word, SavedWord { trigger })
  trigger
}

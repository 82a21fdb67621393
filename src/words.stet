// The words that trigger the tables. Each is saved under its `word_key`, so it has only one table.
import calls { Edit, Seen }
import server/backend { Tx }
import ../share/spelling { sort_key }
import ../share/triggers { Trigger }
import ./access
import ./state { SavedWord, State }

const max_variants = 10
const max_names_shown = 5

export mutation add(edit db: State, edit tx: Tx, trigger: Trigger) {
  access.permit(tx.role, :change_tables)
  _ = insert(edit db, trigger)
}

export mutation update(edit db: State, edit tx: Tx, word: Text, change: Edit<Trigger>) -> Trigger {
  edited = change.over(access.trigger_to_change(db, tx.role, word))
  db.triggers.remove(word)
  saved = insert(edit db, edited)
  if saved.word != word { check_can_respell(db, word) }
  saved
}

// An exception is for one spelling of a word, so after any other the table would apply.
fn check_can_respell(db: State, word: Str) {
  count = db.places.count_by(it => it.word, word)
  if count == 0 { return }
  var names =
    db.places.all_with_key(it => it.word, word).map(row => Text(row.value().entry.spelling))
  names.sort_by(name => sort_key(name))
  names.truncate(max_names_shown)
  others = if count > names.size { " and {count - names.size} more" } else { "" }
  reason = "{count.with_noun("name has", "names have")} an exception for it"
  fail calls.invalid(
    "“{word}” can't be respelled, since {reason}: {names.join(", ")}{others}.",
    field: "word",
  )
}

// A name's exception for the word stays, and still applies.
export mutation remove(edit db: State, edit tx: Tx, seen: Seen<Trigger>) {
  word = seen.value.word
  seen.check_unchanged(access.trigger_to_change(db, tx.role, word))
  db.triggers.remove(word)
}

// Saves the word, and returns it as it was saved.
fn insert(edit db: State, typed: Trigger) -> Trigger {
  trigger = typed.tidied() else fail calls.invalid("Part of this word's entry is too long.")
  if db.triggers.has(trigger.word) {
    fail calls.invalid("“{trigger.word}” is already in the tables.", field: "word")
  }

  if trigger.table_id is some(id) and not db.tables.has(id) {
    fail calls.invalid("That table has been removed.", field: "table_id")
  }

  if trigger.variants.size > max_variants {
    fail calls.invalid("A word can have up to {max_variants} other spellings.")
  }

  db.triggers.insert(trigger.word, SavedWord { trigger })
  trigger
}

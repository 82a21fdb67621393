// The list of names.
import calls { Edit, Seen }
import fields
import extra/data_table { Query, ServerPage }
import server/backend { Tx, User }
import ../share/entries { Entry, objection_to, OtherName }
import ../share/forms { form_under, Rulebook }
import ../share/spelling { is_same_name, name_keys, search_key, search_texts, sort_key }
import ./access
import ./history
import ./proposals
import ./state { Correction, State }

const max_word_exceptions = 100

// Each word of a search is tried on every name. This has room for a name, its area and its English.
const max_query_chars = 1_000

pub data Listed { key id: Text, entry: Entry }

pub data TableForm { table_id: Text, text: Text }

pub data NameRow {
  id: Text,
  spelling: Text,
  english: Text,
  area: Text,
  avoided: List<Text>,
  forms: List<TableForm>,
  has_exceptions: Bool,
}

pub NameRow is fields.Fields

pub fn everything(db: State, user: User) -> List<Listed> {
  claim every id: Text {
    if db.places.row(id) is some(place) { result.has(Listed { id, entry: place.entry }) }
  }

  claim every listed in result { db.places.row(listed.id)?.entry == listed.entry }

  access.places(db, user).map(((id, place)) => Listed { id, entry: place.entry })
}

export query one(user: User, db: State, id: Text) -> Listed {
  Listed { id, entry: access.place(db, user, id).entry }
}

export query list(user: User, db: State, query: Query) -> ServerPage<NameRow> {
  if query.search.char_count() + query.filter.size + query.sort.size > max_query_chars {
    fail calls.invalid("That search is too long.")
  }

  rulebook = access.rulebook(db, user)
  keys_by_word = query.search_words().map(word => search_texts(word).map(search_key))
  kinds = query.filter_values("exceptions")
  var rows = access.places(db, user).map(((id, place)) => name_row(id, place.entry, rulebook))
  if not keys_by_word.is_empty() { rows.retain(row => row.mentions(keys_by_word)) }
  rows.retain(
    row => kinds.is_empty() or kinds.has(if row.has_exceptions { "some" } else { "none" })
  )

  order = query.order("spelling")
  rows.sort_by(
    row => (if order.field == "area" { sort_key(row.area) } else { "" }, sort_key(row.spelling))
  )
  if order.is_descending { rows.reverse() }
  query.page_of(rows)
}

fn name_row(id: Str, entry: Entry, rulebook: Rulebook) -> NameRow {
  NameRow {
    id,
    spelling: entry.spelling,
    english: entry.english,
    area: entry.area,
    avoided: entry.avoided.map(it => Text(it)),
    forms: rulebook.tables.map(it => TableForm {
      table_id: it.id,
      text: form_under(entry, it).text,
    }),
    has_exceptions: entry.has_exceptions(),
  }
}

// It has one of each word's keys somewhere in it.
fn NameRow.mentions(self, keys_by_word: [List<Text>]) -> Bool {
  texts = [copy @spelling, copy @english, copy @area] + @forms.map(form => form.text) + @avoided
  own_keys = texts.map(text => search_key(text))
  keys_by_word.all(keys => keys.any(key => own_keys.any(it => it.contains(key))))
}

// An entry that's waiting for the editor is listed under this id once it's accepted.
// `namesakes` are the places that it's waiting because of.
pub data Added { id: Text, is_waiting: Bool, namesakes: List<Namesake> = [] }

export mutation add(edit db: State, edit tx: Tx, entry: Entry) -> Added {
  access.permit(tx.role, :add_name)
  id = tx.new_id()
  if db.places.has(id) or db.is_removed(id) { panic("a new id isn't in use") }
  wanted = checked(db, id, entry)
  is_waiting = is_taken(db, wanted.spelling) and not access.may(tx.role, :add_namesake)
  if is_waiting {
    correction = Correction { place_id: id, was: none, wanted, reason: "", at: tx.now }
    proposals.submit(edit db, edit tx, correction)
  } else {
    history.record(edit db, edit tx, id, wanted)
  }

  Added { id, is_waiting, namesakes: if is_waiting { namesakes(db, wanted.spelling) } else { [] } }
}

fn is_taken(db: State, name: Str) -> Bool {
  name_keys(name).any(key => {
    db.places.count_by(it => it.name, key) > 0 or db.places.count_by(it => it.other_name, key) > 0
  })
}

// `other_name` is none for a place that's listed under the name itself.
pub data Namesake { key id: Text, spelling: Text, area: Text, other_name: OtherName? = none }

// The places that are listed under this name, and then those that have it as an other name. Each
// are in the order of their areas.
pub fn namesakes(db: State, name: Str) -> List<Namesake> {
  rows = name_keys(name).flat_map(key => {
    db.places.all_with_key(it => it.name, key).to_list()
      + db.places.all_with_key(it => it.other_name, key).to_list()
  })

  by_id = Map.of(rows, ((id, place)) => (id, namesake(id, place.entry, name)))
  by_id.values().sorted_by(it => (it.other_name is not none, sort_key(it.area)))
}

fn namesake(id: Str, entry: Entry, name: Str) -> Namesake {
  var place = Namesake { id, spelling: entry.spelling, area: entry.area }
  if not is_same_name(entry.spelling, name) {
    place.other_name = entry.other_names().first_where(it => is_same_name(it.text, name))
  }

  place
}

export mutation update(edit db: State, edit tx: Tx, id: Text, change: Edit<Entry>) -> Entry {
  saved = access.place_to_change(db, tx.role, id)
  entry = checked(db, id, change.over(saved.entry))
  history.record(edit db, edit tx, id, entry)
  entry
}

export mutation remove(edit db: State, edit tx: Tx, seen: Seen<Listed>) {
  id = seen.value.id
  seen.check_unchanged(Listed { id, entry: access.place_to_change(db, tx.role, id).entry })
  history.record(edit db, edit tx, id, none)
}

// The history is never rewritten, so the removal's id says all that the editor saw. The entry isn't
// tidied again, and it's refused if it can't be listed just as it was. The reply has the words
// of its exceptions that aren't in the tables, since a removed name holds up no change to those.
export mutation put_back(edit db: State, edit tx: Tx, id: Text, removal_id: Text) -> List<Text> {
  claim if succeeds {
    db.places.row(id) is some(place) and every word: Text {
      result.has(word)
        == (place.entry.word_exceptions.any(it => it.word == word)
          and db.triggers.row(word) is none)
    }
  }

  entry = access.entry_to_put_back(db, tx.role, id, removal_id)
  refused = "{entry.spelling} can't be put back."

  // `check_can_list` refuses this too, but it asks for another area, which she can't give here.
  if db.places.count_by(it => it.place, entry.place_key()) > 0 {
    fail calls.invalid(
      "{refused} Another entry has its name and area. Change or remove that first."
    )
  }

  check_can_list(db, id, entry) catch refusal { fail calls.invalid("{refused} {refusal.message}") }
  history.record(edit db, edit tx, id, entry)
  entry.word_exceptions.map(it => Text(it.word)).filter(word => not db.triggers.has(word))
}

// Gives the entry as it should be saved under this id, or refuses it.
pub fn checked(db: State, id: Str, typed: Entry) -> Entry {
  entry = typed.tidied() else fail calls.invalid("Part of this entry is too long.")
  check_can_list(db, id, entry)
  entry
}

pub fn check_can_list(db: State, id: Str, entry: Entry) {
  if db.places.find(it => it.place, entry.place_key()) is some((other_id, other))
      and other_id != id {
    fail calls.invalid(
      "{other.entry.spelling} is already listed. If this is another place, say where it is.",
      field: "spelling",
    )
  }

  if objection_to(entry.avoided, entry.spelling) is some(reason) { fail calls.invalid(reason) }
  check_exceptions(db, entry)
}

fn check_exceptions(db: State, entry: Entry) {
  table_ids = entry.table_exceptions.map(it => it.table_id)
  words = entry.word_exceptions.map(it => Text(it.word))
  if not table_ids.all(id => db.tables.has(id)) {
    fail calls.invalid("An exception is for a table that has been removed.")
  }

  if Set.of(table_ids).size < table_ids.size or Set.of(words).size < words.size {
    fail calls.invalid("A name can have only one exception for each table or word.")
  }

  if words.size > max_word_exceptions {
    fail calls.invalid("A name can have exceptions for up to {max_word_exceptions} words.")
  }
}

// What the server saves, and the rules that it follows. Rows are held in memory, and each change is
// synced to a log on disk before the reply is sent.
part rules

import server/members
import server/private_rows { Private }
import server/saved_state
import server/store
import ../share/entries { Entry, Note, objection_to }
import ../share/letters { Change, LetterTable, TableName }
import ../share/spelling { name_keys }
import ../share/triggers { Trigger }
import ./merging { merge }
import ./roles { Role }

pub type UserName = Text
  where not it.is_blank() and it.char_count() <= 100, "Enter a name of up to 100 characters."

pub data SavedTable { name: TableName, changes: List<Change> }

pub fn SavedTable.with_id(self, id: Str) -> LetterTable {
  LetterTable { id, name: @name, changes: @changes }
}

pub data SavedWord { trigger: Trigger }
pub data WordIndexes { table: store.Index<Text> }

pub WordIndexes is store.Indexes<Text, SavedWord> {
  fn add_keys(edit self, _word: Text, saved: SavedWord) {
    if saved.trigger.table_id is some(id) { @table.add(id) }
  }
}

pub data Place { entry: Entry }

pub data PlaceIndexes {
  place: store.Index<(Text, Text)>,
  name: store.Index<Text>,
  other_name: store.Index<Text>,
  table: store.Index<Text>,
  word: store.Index<Text>,
}

pub PlaceIndexes is store.Indexes<Text, Place> {
  fn add_keys(edit self, _id: Text, place: Place) {
    @place.add_unique(place.entry.place_key())  // No name is listed twice for the same place.
    for key in name_keys(place.entry.spelling) { @name.add(key) }
    for other in place.entry.other_names() {
      for key in name_keys(other.text) { @other_name.add(key) }
    }

    for exception in place.entry.table_exceptions { @table.add(exception.table_id) }
    for exception in place.entry.word_exceptions { @word.add(exception.word) }
  }
}

// One change to the list. `was` is none for a name that's added or put back, and `now` for one
// that's removed.
pub data Event { by_id: Text, proposer_id: Text?, at: Moment, was: Entry?, now: Entry? }
pub data EventIndexes { order: store.Index<Text>, listed_as: store.Index<(Text, Text)> }

// An event's key is its place's id and its own, which sorts after those of earlier events.
pub EventIndexes is store.Indexes<(Text, Text), Event> {
  fn add_keys(edit self, key: (Text, Text), event: Event) {
    @order.add(key.1)
    if event.now is some(entry) { @listed_as.add(entry.place_key()) }
  }
}

// What a volunteer asks for. `was` is the entry that they saw, and `wanted` is none for a removal.
// For a new entry `was` is none, and `place_id` is the id that it would be listed under.
pub data Correction { place_id: Text, was: Entry?, wanted: Entry?, reason: Note, at: Moment }

pub type Status = accepted | declined | withdrawn
pub data Settlement { status: Status, by_id: Text, at: Moment, reply: Note }

// It's waiting until it has a settlement. It's saved as a private row, whose owner is its author.
pub data Proposal { correction: Correction, settlement: Settlement? = none }
pub data ProposalIndexes { waiting: store.Index<Text>, settled: store.Index<Moment> }

pub ProposalIndexes is store.Indexes<Text, Private<Proposal>> {
  fn add_keys(edit self, id: Text, stored: Private<Proposal>) {
    match stored.read_for_index(@waiting).settlement?.at {
      some(at) => @settled.add(at)
      none => @waiting.add(id)
    }
  }
}

pub type State {
  // People's names, by user id. Others are shown these, and not email addresses.
  pub names: store.Table<Text, UserName> = store.Table(),
  pub tables: store.Table<Text, SavedTable> = store.Table(),

  // Each is saved under its word, so a word can't trigger two tables.
  pub triggers: store.Table<Text, SavedWord, store.InMemory, WordIndexes> = store.Table(),
  pub places: store.Table<Text, Place, store.InMemory, PlaceIndexes> = store.Table(),
  pub history: store.Table<(Text, Text), Event, store.InMemory, EventIndexes> = store.Table(),
  pub proposals: store.Table<Text, Private<Proposal>, store.InMemory, ProposalIndexes> =
    store.Table(),
}

pub State is store.Tables

// The changes to a place that came after a proposal. Ids sort in the order that they were made,
// even if the clock has gone back.
pub fn State.changes_since(self, place_id: Str, proposal_id: Str) -> List<Event> {
  claim every event_id: Text {
    if event_id > proposal_id and @history.row((place_id, event_id)) is some(event) {
      result.has(event)
    }
  }

  @history.all().under(place_id).after((place_id, proposal_id)).values()
}

// The newest line of a place's history, and its id. For a name that's off the list, that's its
// latest removal.
pub fn State.last_change(self, place_id: Str) -> (Text, Event)? {
  claim if result is some((id, event)) { @history.row((place_id, id)) == event }
  claim every event_id: Text {
    if @history.row((place_id, event_id)) is not none { result is some((id, _)) and event_id <= id }
  }

  (key, event) = try @history.all().under(place_id).reversed().limit(1).to_list().first()
  (key.1, event)
}

// It was on the list once, and isn't now. So to list anything under this id is to put it back.
pub fn State.is_removed(self, place_id: Str) -> Bool {
  not @places.has(place_id) and @history.count_under(place_id) > 0
}

pub const database = saved_state.Database<State>.new()

// Users sign in with an email address that they've shown is theirs. Their session is in a cookie.
pub const store_options: saved_state.Options = saved_state.Options {
  members: members.Options {
    token_transport: :cookie,
    names: :confirmed_emails,
    top_role: Role.editor.rank(),  // An editor who leaves can be removed by the next one.
  },
}

pub State is saved_state.Stored {
  keeps_members = true
  keeps_jobs = true
  staff_role = Role.editor.rank()

  // This runs after every change, whatever made it. If a rule is broken, nothing is saved. Each
  // `proved require` has `stet prove` show that no mutation can break its rule. rules.stet has the
  // conditions.
  fn rules(before: State, after: State, edit tx: saved_state.Tx) {
    // A new table won't compile until it's listed here, so that its rules aren't forgotten.
    State { names: _, tables: _, triggers: _, places: _, history: _, proposals: _ } = after

    is_editor = tx.role >= Role.editor.rank()
    is_volunteer = tx.role >= Role.volunteer.rank()

    // ## People
    tx.guard_rule(
      "only the editor can set someone else's name",
      is_editor or sets_only_own_name(before, after, tx.user_id),
    )

    // ## The tables
    kept_tables =
      tx.keeps_rule("only the editor changes the tables", is_editor or same_tables(before, after))
    proved require kept_tables

    kept_excepted_words = tx.keeps_rule(
      "a word isn't respelled while a name has an exception for it",
      excepted_words_stay(before, after),
    )
    proved require kept_excepted_words

    // ## The list
    kept_writers_out =
      tx.keeps_rule("a writer can't change the list", is_volunteer or same_places(before, after))
    proved require kept_writers_out

    kept_listed_names = tx.keeps_rule(
      "only the editor changes or removes a listed name",
      is_editor or only_adds_places(before, after),
    )
    proved require kept_listed_names

    kept_second_entries = tx.keeps_rule(
      "only the editor lists a second entry for a name",
      is_editor or lists_only_new_names(before, after),
    )
    proved require kept_second_entries

    kept_other_names = tx.keeps_rule(
      "only the editor lists a place's other name as a name",
      is_editor or lists_no_other_name(before, after),
    )
    proved require kept_other_names

    // ## Putting a name back
    kept_removed_names =
      tx.keeps_rule("only the editor puts a name back", is_editor or puts_none_back(before, after))
    proved require kept_removed_names

    kept_as_removed = tx.keeps_rule(
      "a name is put back as it was when removed",
      puts_back_as_removed(before, after),
    )
    proved require kept_as_removed

    kept_put_back_alone = tx.keeps_rule(
      "putting a name back changes no other name, and no proposal",
      puts_back_alone(before, after),
    )
    proved require kept_put_back_alone

    // ## The history
    kept_recorded =
      tx.keeps_rule("every change to a name is in its history", is_recorded(before, after))
    proved require kept_recorded

    kept_history = tx.keeps_rule(
      "the history is never rewritten or forged",
      only_adds_own_lines(before, after, tx.user_id),
    )
    proved require kept_history

    kept_truthful = tx.keeps_rule(
      "a line of the history says what changed, and when",
      lines_are_truthful(before, after, tx.now),
    )
    proved require kept_truthful

    kept_credited = tx.keeps_rule(
      "the history names whoever proposed a change",
      proposer_is_credited(before, after),
    )
    proved require kept_credited

    // ## Proposals
    kept_proposals = tx.keeps_rule(
      "a volunteer's proposal is settled once, by the editor or by its author's withdrawing it",
      proposals_go_in_order(before, after, tx.user_id, tx.role),
    )
    proved require kept_proposals

    kept_carried_out = tx.keeps_rule(
      "a proposal changes the list only when it's accepted, and then as it asks",
      is_carried_out(before, after),
    )
    proved require kept_carried_out

    kept_later_changes =
      tx.keeps_rule("a proposal never undoes a later change", undoes_nothing(before, after))
    proved require kept_later_changes
  }

  // These hold for all the rows, so a new release tests them as it starts.
  fn invariants(before: State, after: State, edit checks: saved_state.Checks) {
    State { tables, triggers, places, .. } = after

    is_under_its_word = triggers.all_changes(before.triggers, (word, _, saved) => {
      saved is none or saved?.trigger.word == word
    })

    kept_one_table =
      checks.keeps_rule("a word is entered once, so it triggers one table", is_under_its_word)
    proved require kept_one_table

    words_have_tables = triggers.all_new_values(
      before.triggers,
      saved => saved.trigger.table_id,
      table_id => tables.has(table_id else return true),
    )
    kept_words_tables = checks.keeps_rule("a word's table exists", words_have_tables)
    proved require kept_words_tables

    exceptions_have_tables = places.all_new_values(
      before.places,
      place => place.entry.table_exceptions,
      exceptions => exceptions.all(exception => tables.has(exception.table_id)),
    )
    kept_exceptions_tables =
      checks.keeps_rule("an exception's table exists", exceptions_have_tables)
    proved require kept_exceptions_tables

    avoided_are_apart = places.all_new_values(
      before.places,
      place => place.entry,
      entry => objection_to(entry.avoided, entry.spelling) is none,
    )
    kept_avoided = checks.keeps_rule(
      "a name avoids up to 20 different spellings, and not its own",
      avoided_are_apart,
    )
    proved require kept_avoided

    used_tables_stay = tables.all_changes(before.tables, (id, _, _) => {
      tables.has(id)
        or (triggers.count_by(it => it.table, id) == 0 and places.count_by(it => it.table, id) == 0)
    })

    kept_used_tables = checks.keeps_rule("a table that's in use isn't removed", used_tables_stay)
    proved require kept_used_tables
  }
}

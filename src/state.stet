// What the server saves, and the rules that it follows. Rows are held in memory, and each change is
// synced to a log on disk before the reply is sent.
import server/members
import server/saved_state
import server/store
import ../share/entries { Entry }
import ./roles { Role }

pub type UserName = Text
  where not it.is_blank() and it.char_count() <= 100, "Enter a name of up to 100 characters."

pub data Place { entry: Entry }
pub data PlaceIndexes { place: store.Index<(Text, Text)> }

pub PlaceIndexes is store.Indexes<Text, Place> {
  // No name is listed twice for the same place.
  fn add_keys(edit self, _id: Text, place: Place) { @place.add_unique(place.entry.place_key()) }
}

pub type State {
  // People's names, by user id. Others are shown these, and not email addresses.
  pub names: store.Table<Text, UserName> = store.Table(),
  pub places: store.Table<Text, Place, store.InMemory, PlaceIndexes> = store.Table(),
}

pub State is store.Tables

pub const database = saved_state.Database<State>.new()

// Users sign in with an email address that they've shown is theirs. Their session is in a cookie.
pub const store_options: saved_state.Options = saved_state.Options {
  members: members.Options {
    token_transport: :cookie,
    names: :confirmed_emails,
    top_role: Role.editor.rank(),  // An editor who leaves can be removed by the next one.
  },
}

pub State is saved_state.Stored {
  keeps_members = true
  keeps_jobs = true
  staff_role = Role.editor.rank()

  // This runs after every change, whatever made it. If a rule is broken, nothing is saved. Each
  // `proved require` has `stet prove` show that no mutation can break its rule.
  fn rules(before: State, after: State, edit tx: saved_state.Tx) {
    State { names, places } = after
    is_editor = tx.role >= Role.editor.rank()
    is_volunteer = tx.role >= Role.volunteer.rank()

    only_own_name = names.all_changes(before.names, (member_id, _, _) => member_id == tx.user_id)
    tx.guard_rule("only the editor can set someone else's name", is_editor or only_own_name)

    same_places = places.all_changes(before.places, (_, _, _) => false)
    kept_writers_out = tx.keeps_rule("a writer can't change the list", is_volunteer or same_places)
    proved require kept_writers_out

    only_additions = places.all_old_rows(before.places, _ => false)
    kept_listed_names =
      tx.keeps_rule("only the editor changes or removes a listed name", is_editor or only_additions)
    proved require kept_listed_names
  }
}

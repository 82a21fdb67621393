// What a writer asks of the list.
import server/backend { User }
import ../share/spelling { search_key, sort_key }
import ./access
import ./places { Listed }
import ./state { State }

const max_suggestions = 10

// The names to offer for what has been typed so far, best first.
export query suggest(user: User, db: State, typed: Text) -> List<Listed> {
  key = search_key(typed)
  var ranked = List<(Int, Text, Listed)>()
  for listed in places.everything(db, user) {
    rank = listed.entry.closeness(key) else continue
    ranked.push((rank, sort_key(listed.entry.spelling), listed))
  }

  ranked.sort_by(it => (it.0, it.1[..]))
  ranked.truncate(max_suggestions)
  ranked.map(it => it.2)
}

// The name that the writer has picked. It's none before they have, or if it has been removed.
export query picked(user: User, db: State, id: Text) -> Listed? {
  Listed { id, entry: (try access.find_place(db, user, id)).entry }
}

// What a writer asks of the list.
import server/backend { User }
import ../share/spelling { search_key, search_texts, sort_key }
import ./access
import ./places { Listed }
import ./state { State }

const max_suggestions = 10

// The names to offer for what has been typed so far, best first. Pentre'r is likelier to be the
// start of Pentre'r Felin than Pentre with an ending, so the whole text goes first.
export query suggest(user: User, db: State, typed: Text) -> List<Listed> {
  list = places.everything(db, user)
  var offered = List<Listed>()
  for text in reverse search_texts(typed) {
    offered.append(closest(list, search_key(text)).filter(listed => not offered.has(listed)))
  }

  offered
}

// However many places share a name, typing it in full offers each of them.
pub proof fn every_namesake_is_offered(user: User, db: State, listed: Listed, typed: Text) {
  require db.places.row(listed.id)?.entry == listed.entry
  require search_key(listed.entry.spelling) == search_key(typed)
  claim suggest(user, db, typed).has(listed)
}

// Typing more can't narrow down places that have the very name, so none of them is left out.
fn closest(list: [Listed], key: Str) -> List<Listed> {
  claim every listed in list {
    if listed.entry.closeness(key) == 0 { result.has(listed) }
  }

  namesakes = list.filter(it => it.entry.closeness(key) == 0)
  var ranked = List<(Int, Text, Listed)>()
  for listed in list {
    rank = listed.entry.closeness(key) else continue
    if rank > 0 { ranked.push((rank, sort_key(listed.entry.spelling), listed)) }
  }

  ranked.sort_by(it => (it.0, it.1[..]))
  ranked.truncate(max(0, max_suggestions - namesakes.size))
  namesakes.sorted_by(it => sort_key(it.entry.area)) + ranked.map(it => it.2)
}

// The name that the writer has picked. It's none before they have, or if it has been removed.
export query picked(user: User, db: State, id: Text) -> Listed? {
  Listed { id, entry: (try access.find_place(db, user, id)).entry }
}

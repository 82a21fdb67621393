// Who added, changed, removed or put back a name. Every change to the list goes through `record`.
import server/backend { Tx, User }
import ../share/entries { Entry }
import ./access
import ./account
import ./state { Event, Place, State }

// Lists the entry under this id, or takes the name off the list if it's none.
pub fn record(edit db: State, edit tx: Tx, id: Str, entry: Entry?, proposer_id: Text? = none) {
  was = db.places.get(id)?.entry
  if was == entry { return }
  match entry {
    some(listed) => db.places.put(id, Place { entry: listed })
    none => db.places.remove(id)
  }

  event = Event { by_id: tx.user_id, proposer_id, at: tx.now, was, now: entry }
  db.history.insert((id, tx.new_id()), event)
}

pub data ShownEvent {
  key id: Text,
  place_id: Text,
  is_listed: Bool,
  is_put_back: Bool,
  by: Text,
  proposer: Text?,
  at: Moment,
  was: Entry?,
  now: Entry?,
  may_put_back: Bool,
}

// `next` is what to pass as `before` for the older events, if there are any.
pub data EventPage { events: List<ShownEvent>, next: Text? }

const page_size = 30

// Both queries give the newest events first.
export query of_place(user: User, db: State, id: Text) -> List<ShownEvent> {
  access.history_of(db, user, id).reversed().map(((key, event)) => shown(db, user, key, event))
}

export query recent(user: User, db: State, before: Text?) -> EventPage {
  page = access.recent_history(db, user, before else "", page_size)
  events = page.items.map(((key, event)) => shown(db, user, key, event))
  EventPage { events, next: page.next }
}

fn shown(db: State, user: User, key: (Text, Text), event: Event) -> ShownEvent {
  ShownEvent {
    id: key.1,
    place_id: key.0,
    is_listed: db.places.has(key.0),
    is_put_back: event.was is none and not is_first(db, key),
    by: account.name_of(db, event.by_id),
    proposer: event.proposer_id.map(id => account.name_of(db, id)),
    at: event.at,
    was: event.was,
    now: event.now,
    may_put_back: event.now is none
      and access.may(user.role, :put_back)
      and db.last_change(key.0)?.0 == key.1,
  }
}

fn is_first(db: State, key: (Text, Text)) -> Bool {
  db.history.all().under(key.0).limit(1).keys().has(key)
}

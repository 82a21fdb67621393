// What has been added, changed, removed and put back lately.
import widgets/relative_time { RelativeTime }
import ../../share/entries { Entry }
import ../../share/forms { Rulebook }
import ../../src/history { ShownEvent }
import ../../src/tables
import ./differences { Differences }
import ./layout { Shell }
import ./put_back { Notice, PutBack, Warning }

view HistoryScreen(before: Text? = none) at "/names/history" in Shell {
  live page = await Server.history.recent(before)
  live rulebook = await Server.tables.rulebook()
  var warnings = List<Warning>()

  <title>"Recent changes"</title>
  <h1>"Recent changes"</h1>
  if @page.events.is_empty() { <p class="empty">"No names have been added yet."</p> }
  <Events
    events={@page.events}
    rulebook={@rulebook}
    has_links={true}
    on.warn={@warnings.push(value)}
  />
  for i, warning in @warnings key i { <Notice warning={warning}/> }
  <nav class="row">
    if before is not none { <a href="/names/history">"Newest changes"</a> }
    if @page.next is some(next) {
      <a href="/names/history?before={next}" class="end">"Older changes"</a>
    }
  </nav>
}

// A name's own page has no `on.warn`, since a name that has a page has no removal to undo.
pub view Events(
  events: List<ShownEvent>,
  rulebook: Rulebook,
  has_links: Bool = false,
  on.warn: Warning,
) {
  <ul class="events">
    for event in events {
      kind = kind_of(event)
      name = event.now?.spelling else event.was?.spelling else ""
      <li>
        <div class="row">
          <p>
            "{event.by} {kind.verb} "
            if has_links and event.is_listed {
              <a lang="cy" href="/names/{event.place_id}">{name}</a>
            } else {
              <b lang="cy">{name}</b>
            }
            if event.proposer is some(proposer) { ", as {proposer} proposed" }
          </p>
          if event.may_put_back {
            <PutBack removal={event} name={name} on.warn={await on.warn(value)}/>
          }
          <small class="muted end"><RelativeTime at={event.at} is_past={true}/></small>
        </div>
        match (kind, event.now) {
          (:changed, some(now)) => <Differences was={event.was} now={now} rulebook={rulebook}/>
          (:added, some(now)) => <AddedToAvoid entry={now} rulebook={rulebook}/>
          else => {}
        }
      </li>
    }
  </ul>
}

table LineKind | verb: Str {
  added        | "added"
  changed      | "changed"
  removed      | "removed"
  put_back     | "put back"
}

fn kind_of(event: ShownEvent) -> LineKind {
  if event.is_put_back { return :put_back }
  if event.was is none { return :added }
  if event.now is none { :removed } else { :changed }
}

// Of a new entry's parts, the history shows only its spellings to avoid. Comparing the entry with a
// copy that has none leaves just that one row.
view AddedToAvoid(entry: Entry, rulebook: Rulebook) {
  if not entry.avoided.is_empty() {
    <Differences was={Entry { ..entry, avoided: [] }} now={entry} rulebook={rulebook}/>
  }
}

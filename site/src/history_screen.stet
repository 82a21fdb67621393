// What has been added, changed, removed and put back lately.
import router
import widgets/relative_time { RelativeTime }
import widgets/toasts
import ../../share/entries { Entry }
import ../../share/forms { Rulebook }
import ../../src/history { ShownEvent }
import ../../src/places
import ../../src/tables
import ./differences { Differences }
import ./layout { Shell }

view HistoryScreen(before: Text? = none) at "/names/history" in Shell {
  live page = await Server.history.recent(before)
  live rulebook = await Server.tables.rulebook()

  <title>"Recent changes"</title>
  <h1>"Recent changes"</h1>
  if @page.events.is_empty() { <p class="empty">"No names have been added yet."</p> }
  <Events events={@page.events} rulebook={@rulebook} has_links={true}/>
  <nav class="row">
    if before is not none { <a href="/names/history">"Newest changes"</a> }
    if @page.next is some(next) {
      <a href="/names/history?before={next}" class="end">"Older changes"</a>
    }
  </nav>
}

pub view Events(events: List<ShownEvent>, rulebook: Rulebook, has_links: Bool = false) {
  var warnings = List<Warning>()

  for i, warning in @warnings key i { <Notice warning={warning}/> }
  <ul class="events">
    for event in events {
      name = event.now?.spelling else event.was?.spelling else ""
      verb = if event.is_put_back {
        "put back"
      } else if event.was is none {
        "added"
      } else if event.now is none {
        "removed"
      } else {
        "changed"
      }
      <li>
        <div class="row">
          <p>
            "{event.by} {verb} "
            if has_links and event.is_listed {
              <a lang="cy" href="/names/{event.place_id}">{name}</a>
            } else {
              <b lang="cy">{name}</b>
            }
            if event.proposer is some(proposer) { ", as {proposer} proposed" }
          </p>
          if event.may_put_back {
            <PutBack removal={event} name={name} on.warn={@warnings.push(value)}/>
          }
          <small class="muted end"><RelativeTime at={event.at} is_past={true}/></small>
        </div>
        if event.was is not none and event.now is some(now) {
          <Differences was={event.was} now={now} rulebook={rulebook}/>
        } else if event.now is some(added)
            and not event.is_put_back
            and not added.avoided.is_empty() {
          <Differences was={Entry { ..added, avoided: [] }} now={added} rulebook={rulebook}/>
        }
      </li>
    }
  </ul>
}

data Warning { place_id: Text, text: Text }

// A task stops when its view goes, so leaving the screen takes the toast away.
view Notice(warning: Warning) {
  task show {
    if await toasts.show_with_button(warning.text, "Edit", kind: :warning, duration: 0s) {
      router.push("/names/{warning.place_id}/edit")
    }
  }
}

view PutBack(removal: ShownEvent, name: Str, on.warn: Warning) {
  <button
    class="small"
    aria-label="Put back {name}"
    on.click={
      (place_id, spelling) = (copy removal.place_id, Text(name))
      unknown_words = await Server.places.put_back(place_id, removal.id)
      toasts.show("{spelling} is back on the list.", kind: :success)
      if not unknown_words.is_empty() {
        await on.warn(Warning { place_id, text: about_exceptions(spelling, unknown_words) })
      }
    }
  >
    "Put back"
  </button>
}

fn about_exceptions(name: Str, unknown_words: [Text]) -> Text {
  words = unknown_words.map(word => "“{word}”").join(", ")
  if unknown_words.size == 1 {
    "{name} has an exception for {words}, which isn't in the tables."
  } else {
    "{name} has exceptions for {words}, which aren't in the tables."
  }
}

// Where a volunteer adds a name, and where the editor changes or removes one.
import calls
import editing { Draft }
import router
import widgets/dialog
import widgets/toasts
import ../../share/entries { Entry }
import ../../src/account
import ../../src/places { Listed, Namesake }
import ../../src/tables
import ./entry_fields { EntryFields, EntryPreview }
import ./layout { Shell }

view AddName() at "/names/new" in Shell {
  live _allowed = await Server.account.check(:add_name)
  live rulebook = await Server.tables.rulebook()
  var draft = Draft<Entry>.blank()

  <title>"Add a name"</title>
  <hgroup>
    <h1>"Add a name"</h1>
    <p>
      "A new name is listed at once, so check its forms. "
      "Later corrections go through the editor, and so does a name that a listed place has, "
      "even as a spelling to avoid or in English."
    </p>
  </hgroup>
  <div class="form-and-preview">
    <form
      class="card"
      edits={edit @draft}
      key={1}
      on.submit={
        added = await Server.places.add(form)
        form.reset()
        if added.is_waiting {
          notice = "{why_waiting(added.namesakes)}, so your entry is waiting for the editor."
          toasts.show(notice, duration: 15s)
          router.push("/proposals")
        } else {
          router.push("/names/{added.id}")
        }
      }
    >
      <EntryFields entry={edit @draft} rulebook={@rulebook}/>
      <footer>
        <button class="primary">"Add to the list"</button>
        <button type="button" on.click={router.push("/names")}>"Cancel"</button>
      </footer>
    </form>
    <EntryPreview typed={@draft.value()} rulebook={@rulebook}/>
  </div>
}

fn why_waiting(namesakes: [Namesake]) -> Text {
  if namesakes.first() is some(place) and place.other_name is some(other) {
    return "{other.text} is {other.kind.phrase} for {place.spelling}"
  }

  "That name is already listed"
}

view EditName(id: Text) at "/names/{id}/edit" in Shell {
  live _allowed = await Server.account.check(:change_name)
  live place = await Server.places.one(id)
  live rulebook = await Server.tables.rulebook()
  var draft = Draft.of(@place.entry)

  <title>"Edit {@place.entry.spelling}"</title>
  <header>
    <h1>"Edit {@place.entry.spelling}"</h1>
    <RemoveName place={@place}/>
  </header>
  <div class="form-and-preview">
    <form
      class="card"
      edits={edit @draft}
      key={id}
      on.submit={
        await Server.places.update(id, form)
        router.push("/names/{id}")
      }
    >
      <EntryFields entry={edit @draft} rulebook={@rulebook} listed_as={@place.entry.spelling}/>
      <footer>
        <button class="primary">"Save"</button>
        <button type="button" on.click={router.push("/names/{id}")}>"Cancel"</button>
      </footer>
    </form>
    <EntryPreview typed={@draft.value()} rulebook={@rulebook}/>
  </div>
}

view RemoveName(place: Listed) {
  live decision = calls.deciding_on(place)

  <button
    class="ghost danger"
    on.click={
      question = "Remove {place.entry.spelling} from the list?"
      if await dialog.confirm(question, accept: "Remove", is_destructive: true) {
        await Server.places.remove(@decision.seen)
        router.push("/names")
      }
    }
  >
    "Remove this name"
  </button>
}

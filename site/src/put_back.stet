// The button that puts a removed name back, and the notice that may follow.
import router
import widgets/toasts
import ../../src/history { ShownEvent }
import ../../src/places

// Says that a name has come back with an exception for a word that isn't in the tables.
pub data Warning { place_id: Text, text: Text }

// The button goes once it has worked, so whoever draws it has to show the warning.
pub view PutBack(removal: ShownEvent, name: Str, on.warn: Warning) {
  <button
    class="small"
    aria-label="Put back {name}"
    on.click={
      (place_id, spelling) = (copy removal.place_id, Text(name))
      unknown_words = await Server.places.put_back(place_id, removal.id)
      toasts.show("{spelling} is back on the list.", kind: :success)
      if not unknown_words.is_empty() {
        await on.warn(Warning { place_id, text: about_exceptions(spelling, unknown_words) })
      }
    }
  >
    "Put back"
  </button>
}

fn about_exceptions(name: Str, unknown_words: [Text]) -> Text {
  words = unknown_words.map(word => "“{word}”").join(", ")
  if unknown_words.size == 1 {
    "{name} has an exception for {words}, which isn't in the tables."
  } else {
    "{name} has exceptions for {words}, which aren't in the tables."
  }
}

// A task stops when its view goes, so leaving the screen takes the toast away.
pub view Notice(warning: Warning) {
  task show {
    if await toasts.show_with_button(warning.text, "Edit", kind: :warning, duration: 0s) {
      router.push("/names/{warning.place_id}/edit")
    }
  }
}

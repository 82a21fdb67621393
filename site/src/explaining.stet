// Says in words why a name takes the form that it does.
import ../../share/entries { Entry }
import ../../share/forms { Reason, Rulebook }
import ../../share/letters { capitalized, Change }

pub fn reason_after(reason: Reason, word: Str, entry: Entry, rulebook: Rulebook) -> Text {
  triggers = "“{word}” triggers the {rulebook.table_after(word)?.name else ""} table"
  match reason {
    :word_exception => "{entry.spelling} has its own exception after “{word}”."
    :table_exception => "{triggers}, but {entry.spelling} has its own exception to that."
    :never_changes => "{triggers}, but {entry.spelling} is listed as never changing."
    :row(change) => "{triggers}, where {what_happens(change)}."
    :no_row => "{triggers}, which doesn't change this beginning."
    :word_changes_nothing => "“{word}” changes nothing."
    :unknown_word => "“{word}” isn't in the paper's tables, so the name is shown as it's listed."
  }
}

// The same in a few words, for where the table is already named.
pub fn short_reason(reason: Reason) -> Text {
  match reason {
    :word_exception | :table_exception => "Its own exception"
    :never_changes => "It never changes"
    :row(change) => what_happens(change)
    :no_row | :word_changes_nothing | :unknown_word => "No change"
  }
}

fn what_happens(change: Change) -> Text {
  from = capitalized(change.from)
  if change.stays() { return "{from} stays" }
  if change.to.is_empty() { "{from} is dropped" } else { "{from} becomes {capitalized(change.to)}" }
}

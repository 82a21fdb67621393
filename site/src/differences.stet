// What differs between two versions of an entry, a line for each part.
import ../../share/entries { Entry }
import ../../share/forms { Rulebook }

// Removed tables all have the same label, so a table's exception is told apart by `table_id`.
data Part { label: Text, table_id: Text = "", text: Text }
data Difference { label: Text, was: Text, now: Text }

fn parts_of(entry: Entry, rulebook: Rulebook) -> List<Part> {
  var parts: List<Part> = [
    Part { label: "Spelling", text: entry.spelling },
    Part { label: "Where", text: entry.area },
    Part { label: "English name", text: entry.english },
    Part { label: "To avoid", text: entry.avoided_text() },
    Part { label: "Note", text: entry.note },
    Part { label: "Exception", text: if entry.never_changes { "Never changes" } else { "" } },
  ]

  for exception in entry.table_exceptions {
    name = rulebook.table_with(exception.table_id)?.name else "A removed table's"
    parts.push(Part { label: "{name} form", table_id: exception.table_id, text: exception.form })
  }

  for exception in entry.word_exceptions {
    parts.push(Part {
      label: "After “{exception.word}”",
      text: "{exception.lead} {exception.form}",
    })
  }

  parts
}

// With no earlier version, it's every part that has been filled in.
fn differences(was: Entry?, now: Entry, rulebook: Rulebook) -> List<Difference> {
  var by_part = Map<(Text, Text), Difference>()
  for part in was.map(it => parts_of(it, rulebook)) else [] {
    by_part[(part.label, part.table_id)] = Difference { label: part.label, was: part.text, now: "" }
  }

  for part in parts_of(now, rulebook) {
    blank = Difference { label: part.label, was: "", now: "" }
    by_part.get_or_insert((part.label, part.table_id), blank).now = part.text
  }

  by_part.values().filter(it => it.was != it.now)
}

pub view Differences(was: Entry?, now: Entry, rulebook: Rulebook) {
  <dl class="differences">
    for i, difference in differences(was, now, rulebook) key i {
      <div>
        <dt>{difference.label}</dt>
        <dd>
          if not difference.was.is_empty() { <del>{difference.was}</del> " " }
          if not difference.now.is_empty() { <ins>{difference.now}</ins> }
        </dd>
      </div>
    }
  </dl>
}

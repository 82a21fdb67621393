// Applies a proposed correction to an entry that may have changed since it was proposed.
import ../share/entries { Entry }
import ./state { Event }

pub table Clash | reason: Str {
  changed       | "The same part of this name has been changed since this was proposed."
  changed_back  | "The same part of this name has been changed and changed back since this was proposed."
  respelled     | "The name has been respelled since these exceptions were proposed."
}

// Which of an entry's parts have been changed at some time, even if they were then changed back.
data Touched {
  spelling: Bool,
  area: Bool,
  english: Bool,
  note: Bool,
  avoided: Bool,
  exceptions: Bool,
}

fn touched_by(events: [Event]) -> Touched {
  Touched {
    spelling: events.any(it => it.was?.spelling != it.now?.spelling),
    area: events.any(it => it.was?.area != it.now?.area),
    english: events.any(it => it.was?.english != it.now?.english),
    note: events.any(it => it.was?.note != it.now?.note),
    avoided: events.any(it => it.was?.avoided != it.now?.avoided),
    exceptions: events.any(it => it.was?.exceptions() != it.now?.exceptions()),
  }
}

// Both the volunteer and someone else have changed a part, and it hasn't ended up as she asked.
spec fn clashes<T: Equal>(was: T, wanted: T, current: T, is_touched: Bool) -> Bool {
  wanted != was and (current != was or is_touched) and current != wanted
}

// The part has what the volunteer asked for, and nothing that they left alone has been touched.
spec fn is_fair<T: Equal>(was: T, wanted: T, current: T, merged: T) -> Bool {
  (current == was or merged == current) and merged == if wanted == was { current } else { wanted }
}

// `was` is what the volunteer saw, `wanted` is what they made of it, and `later` is each change
// since.
pub fn merge(was: Entry, wanted: Entry, current: Entry, later: [Event]) -> Entry {
  spec since = touched_by(later)

  claim if current == was and later.is_empty() { succeeds and result == wanted }
  claim if succeeds {
    is_fair(was.spelling, wanted.spelling, current.spelling, result.spelling)
      and is_fair(was.area, wanted.area, current.area, result.area)
      and is_fair(was.english, wanted.english, current.english, result.english)
      and is_fair(was.note, wanted.note, current.note, result.note)
      and is_fair(was.avoided, wanted.avoided, current.avoided, result.avoided)
      and is_fair(was.exceptions(), wanted.exceptions(), current.exceptions(), result.exceptions())
  }

  // A proposal's exceptions are only saved beside the spelling that they were written for.
  claim if succeeds and result.exceptions() != current.exceptions() {
    result.spelling == wanted.spelling
  }

  claim fails
    == (clashes(was.spelling, wanted.spelling, current.spelling, since.spelling)
      or clashes(was.area, wanted.area, current.area, since.area)
      or clashes(was.english, wanted.english, current.english, since.english)
      or clashes(was.note, wanted.note, current.note, since.note)
      or clashes(was.avoided, wanted.avoided, current.avoided, since.avoided)
      or clashes(was.exceptions(), wanted.exceptions(), current.exceptions(), since.exceptions)
      or (wanted.exceptions() != was.exceptions()
        and wanted.spelling == was.spelling
        and current.spelling != was.spelling))

  touched = touched_by(later)

  // The exceptions count as one part, since each kind affects what the others mean.
  (never_changes, table_exceptions, word_exceptions) =
    merge_part(was.exceptions(), wanted.exceptions(), current.exceptions(), touched.exceptions)
  merged = Entry {
    spelling: merge_part(was.spelling, wanted.spelling, current.spelling, touched.spelling),
    area: merge_part(was.area, wanted.area, current.area, touched.area),
    english: merge_part(was.english, wanted.english, current.english, touched.english),
    note: merge_part(was.note, wanted.note, current.note, touched.note),
    avoided: merge_part(was.avoided, wanted.avoided, current.avoided, touched.avoided),
    never_changes,
    table_exceptions,
    word_exceptions,
  }

  if wanted.exceptions() != was.exceptions() and merged.spelling != wanted.spelling {
    fail Clash.respelled
  }

  merged
}

fn merge_part<T: Equal + Copy>(was: T, wanted: T, current: T, is_touched: Bool) -> T {
  if wanted == was or wanted == current { return copy current }
  if current != was { fail Clash.changed }
  if is_touched { fail Clash.changed_back }
  copy wanted
}

test "corrections to different parts are both kept, and two to the same part clash" {
  was = Entry { spelling: "Conway" }
  (respelled, placed) = (Entry { spelling: "Conwy" }, Entry { spelling: "Conway", area: "Arfon" })
  expect merge(was, respelled, placed, []) == Entry { spelling: "Conwy", area: "Arfon" }
  expect merge(was, respelled, respelled, []) == respelled
  expect merge(was, respelled, Entry { spelling: "Aberconwy" }, []) fails Clash.changed
}

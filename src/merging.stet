// Applies a proposed correction to an entry that may have changed since it was proposed.
import ../share/entries { Entry }

// Both the volunteer and someone else have changed a part, and in different ways.
spec fn clashes<T: Equal>(was: T, wanted: T, current: T) -> Bool {
  wanted != was and current != was and current != wanted
}

// The part has what the volunteer asked for, and nothing that they left alone has been touched.
spec fn is_fair<T: Equal>(was: T, wanted: T, current: T, merged: T) -> Bool {
  (current == was or merged == current) and merged == if wanted == was { current } else { wanted }
}

// `was` is what the volunteer saw, and `wanted` is what they made of it. It's none after a clash.
pub fn merge(was: Entry, wanted: Entry, current: Entry) -> Entry? {
  claim if current == was { result == wanted }
  claim if result is some(merged) {
    is_fair(was.spelling, wanted.spelling, current.spelling, merged.spelling)
      and is_fair(was.area, wanted.area, current.area, merged.area)
      and is_fair(was.english, wanted.english, current.english, merged.english)
      and is_fair(was.note, wanted.note, current.note, merged.note)
      and is_fair(was.exceptions(), wanted.exceptions(), current.exceptions(), merged.exceptions())
  }

  // A proposal's exceptions are only saved beside the spelling that they were written for.
  claim if result is some(merged) and merged.exceptions() != current.exceptions() {
    merged.spelling == wanted.spelling
  }

  claim (result is none)
    == (clashes(was.spelling, wanted.spelling, current.spelling)
      or clashes(was.area, wanted.area, current.area)
      or clashes(was.english, wanted.english, current.english)
      or clashes(was.note, wanted.note, current.note)
      or clashes(was.exceptions(), wanted.exceptions(), current.exceptions()))

  // The exceptions count as one part, since each kind affects what the others mean.
  (never_changes, table_exceptions, word_exceptions) =
    try merge_part(was.exceptions(), wanted.exceptions(), current.exceptions())
  Entry {
    spelling: try merge_part(was.spelling, wanted.spelling, current.spelling),
    area: try merge_part(was.area, wanted.area, current.area),
    english: try merge_part(was.english, wanted.english, current.english),
    note: try merge_part(was.note, wanted.note, current.note),
    never_changes,
    table_exceptions,
    word_exceptions,
  }
}

fn merge_part<T: Equal + Copy>(was: T, wanted: T, current: T) -> T? {
  if wanted == was { return copy current }
  if current == was or current == wanted { copy wanted } else { none }
}

test "corrections to different parts are both kept, and two to the same part clash" {
  was = Entry { spelling: "Conway" }
  (respelled, placed) = (Entry { spelling: "Conwy" }, Entry { spelling: "Conway", area: "Arfon" })
  expect merge(was, respelled, placed) == Entry { spelling: "Conwy", area: "Arfon" }
  expect merge(was, respelled, respelled) == respelled
  expect merge(was, respelled, Entry { spelling: "Aberconwy" }) is none
}

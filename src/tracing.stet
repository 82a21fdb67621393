// Goes from a form back to the names that could have produced it. Nothing here undoes a change.
// Each name's forms are worked out forwards and compared, so the two directions can't disagree.
import ../share/entries { Entry }
import ../share/forms { forms_of, Produced, Rulebook }
import ./keys { plain_keys }
import ./leads { Reading }
import ./places { Listed }

pub fn forms_matching(entry: Entry, rulebook: Rulebook, readings: [Reading]) -> List<Produced> {
  claim result.is_empty() == readings.all(reading => not reading.is_of(entry, rulebook))

  forms_of(entry, rulebook).filter(form => {
    keys = plain_keys(form.text)
    readings.any(reading => reading.fits(keys, entry, rulebook))
  })
}

// The names that could have produced a text with these readings.
pub fn sources(list: [Listed], rulebook: Rulebook, readings: [Reading]) -> List<Listed> {
  list.filter(listed => not forms_matching(listed.entry, rulebook, readings).is_empty())
}

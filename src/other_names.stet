// The texts that a place's spellings to avoid and its English name are found as, and what the paper
// writes instead.
import ../share/entries { Entry, OtherName }
import ../share/forms { advise, form_under, regular_form, Rulebook }
import ../share/letters { LetterTable }
import ../share/spelling { split_y_or_yr }
import ../share/triggers { Phrase }

// `table_id` is the table that has changed it, and is none if it's as entered.
pub data OtherForm { text: Text, name: OtherName, table_id: Text? = none }

// Those as entered come first, and then each table's in turn. A text is taken for the first it
// fits.
pub fn other_forms(entry: Entry, rulebook: Rulebook) -> List<OtherForm> {
  claim every name in entry.other_names() { result.any(it => it.text == name.text) }
  claim every name in entry.other_names() {
    every letters in rulebook.tables {
      name.kind is :english or result.any(it => it.text == regular_form(name.text, letters).text)
    }
  }

  claim every form in result {
    entry.other_names().has(form.name)
      and (form.name.kind is :avoided or form.text == form.name.text)
  }

  names = entry.other_names()
  var forms = names.map(name => OtherForm { text: name.text, name })
  for at, letters in rulebook.tables {
    invariant every name in names { forms.any(it => it.text == name.text) }
    invariant every name in names {
      every done in rulebook.tables[..at] {
        name.kind is :english or forms.any(it => it.text == regular_form(name.text, done).text)
      }
    }

    forms.append(changed_by(letters, names))
  }

  forms
}

fn changed_by(letters: LetterTable, names: [OtherName]) -> List<OtherForm> {
  claim every name in names {
    name.kind is :english
      or regular_form(name.text, letters).text == name.text
      or result.any(it => it.text == regular_form(name.text, letters).text)
  }

  claim every form in result { names.has(form.name) and form.name.kind is :avoided }

  names
    .filter(it => it.kind is :avoided)
    .map(name => OtherForm {
      text: regular_form(name.text, letters).text,
      name,
      table_id: letters.id,
    })
    .filter(it => it.text != it.name.text)
}

// The Write screen's phrase. It's none if there's no word in front.
pub fn phrase_instead(lead: Str, entry: Entry, rulebook: Rulebook) -> Phrase? {
  if lead.is_empty() { return none }
  advise(entry, rulebook, rulebook.base_word(lead, entry)).phrase
}

// What to write where there's no known word in front. `follows_y_or_yr` says that the text has a y,
// yr or 'r there already.
pub fn OtherForm.name_instead(
  self,
  entry: Entry,
  rulebook: Rulebook,
  follows_y_or_yr: Bool,
) -> Text {
  var name = Text(entry.spelling)
  if @table_id is some(id) {
    form = form_under(entry, rulebook.table_with(id) else panic("it came from that table"))

    // What a row has made is never a Y or Yr, though Gyr Ddu becomes Yr Ddu.
    if form.reason is :row(_) { return form.text }
    name = form.text
  }

  if follows_y_or_yr and split_y_or_yr(name) is some((_, rest)) { rest } else { name }
}

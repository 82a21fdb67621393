// Generated endings, and phrases from the standard tables to join them to.
import unicode
import ../../share/forms { forms_of, regular_form }
import ../../share/spelling { split_y_or_yr }
import ../places { Listed }
import ../standard
import ./samples { as_list, list_of, varied_places }

// These are written out from the rule, apart from the code's list.
pub type Joined = r | n | i | u | m | w | ch | th
pub data Ending { joined: Joined, is_curly: Bool, capitals: Int where 0 <= it <= 2 }

pub fn Ending.text(self) -> Text {
  capitals = @joined.name.first_chars(@capitals)
  (if @is_curly { "’" } else { "'" }) + capitals.upper_ascii() + @joined.name.trim_prefix(capitals)
}

// The varied places, and names that have an apostrophe of their own.
pub fn list_with_apostrophes() -> List<Listed> {
  as_list(varied_places)
    + list_of(["Pentre", "Pentre'r Felin", "Tre'r-ddôl", "Tŷ'n Lôn", "Hendre'r"])
}

// Any form of any of those names, right or wrong, after one of the paper's words or by itself.
pub data DrawnPhrase { name: u8, form: u8, lead: u8, is_headline: Bool }

const leads = ["", "i ", "o ", "Yn ", "ym ", "yng ", "a ", "i’r ", "yn y ", "ger "]

pub fn DrawnPhrase.text(self) -> Text {
  list = list_with_apostrophes()
  entry = list[Int(@name) % list.size].entry
  regular = standard.rulebook().tables.map(letters => regular_form(entry.spelling, letters).text)
  forms = forms_of(entry, standard.rulebook()).map(form => form.text) + regular
  form = forms[Int(@form) % forms.size]
  phrase = leads[Int(@lead) % leads.size] + (split_y_or_yr(form)?.1 else form)
  if @is_headline { unicode.upper(phrase) } else { phrase }
}

import ../share/entries { TableException, WordException }
import ../share/forms { regular_form }
import ./helpers/samples { as_list, list_of, varied_places }
import ./standard

fn traced(typed: Str) -> Text {
  sources(as_list(varied_places), standard.rulebook(), typed).map(it => it.id).join(", ")
}

expect traced("Nghaernarfon") == "Caernarfon"
expect traced("Lanaber") == "Glanaber, Llanaber"
expect traced("Borth") == "Borth, Porth"
expect traced(each("MHENYGROES", "ym Mhen y groes", "“Ben-y-grôes”,")) == "Pen-y-groes"
expect traced(each("Bala", "y Bala", "I’r Bala", "yn y Bala")) == "Y Bala"
expect traced(each("Besda", "o Besda", "Fethesda")) == "Bethesda"

test "a form that no name could have produced finds nothing" {
  expect traced(each("", " - ", "Ghwilog", "Farchlyn", "Dalysarn Halt", "Ffestiniog")) == ""
  expect traced("Ysgol Bangor") == ""
}

type Start = p | t | c | b | d | g | m | ll | rh | ch | dd | ng | a | y
type Oddity = regular | article | never_changes | soft_exception | word_exception

fn made_up(start: Start, oddity: Oddity) -> Entry {
  name = capitalized("{start.name}ŵr-y-nant Isaf")
  match oddity {
    :regular => Entry { spelling: name }
    :article => Entry { spelling: "Y {name}" }
    :never_changes => Entry { spelling: name, never_changes: true }
    :soft_exception => Entry {
      spelling: name,
      table_exceptions: [TableException { table_id: "soft", form: "Yr Odd" }],
    }
    :word_exception => Entry {
      spelling: name,
      word_exceptions: [WordException { word: "o", lead: "oddi wrth y", form: "Odd" }],
    }
  }
}

// The proof covers a form by itself, and this covers the whole phrase.
test "every phrase that a writer is given is traced to its name, and is found to be right" {
  entry = made_up(each(Start.all), each(Oddity.all))
  for word in standard.rulebook().words_for(entry) {
    phrase = advise(entry, standard.rulebook(), word).phrase
    expect sources([Listed { id: "1", entry }], standard.rulebook(), phrase.text()).size == 1
    expect phrases_after(phrase.lead, entry, standard.rulebook()).has(phrase)
  }
}

expect is_written_as(each("ym Mangor", "Ym  Mangor", "YM MANGOR", "ym mangor"), "ym Mangor")
expect not is_written_as(each("yn Mangor", "ym Mangôr", "ym ManGor"), "ym Mangor")

// A name may have been saved before its hyphens were tidied.
expect is_written_as(each("Tan-lan", "Tan\u{2011}lan"), "Tan\u{2011}lan")

// The rest is for tests of endings. These are written out from the rule, apart from the code's
// list.
pub type Joined = r | n | i | u | m | w | ch | th
pub data Ending { joined: Joined, is_curly: Bool, capitals: Int where 0 <= it <= 2 }

pub fn Ending.text(self) -> Text {
  capitals = @joined.name.first_chars(@capitals)
  (if @is_curly { "’" } else { "'" }) + capitals.upper_ascii() + @joined.name.trim_prefix(capitals)
}

// The sample list, and names that have an apostrophe of their own.
pub fn list_with_apostrophes() -> List<Listed> {
  as_list(varied_places)
    + list_of(["Pentre", "Pentre'r Felin", "Tre'r-ddôl", "Tŷ'n Lôn", "Hendre'r"])
}

// Any form of any of those names, right or wrong, after one of the paper's words or by itself.
pub data DrawnPhrase { name: u8, form: u8, lead: u8, is_headline: Bool }

const leads = ["", "i ", "o ", "Yn ", "ym ", "yng ", "a ", "i’r ", "yn y ", "ger "]

pub fn DrawnPhrase.text(self) -> Text {
  list = list_with_apostrophes()
  entry = list[Int(@name) % list.size].entry
  regular = standard.rulebook().tables.map(letters => regular_form(entry.spelling, letters).text)
  forms = forms_of(entry, standard.rulebook()).map(form => form.text) + regular
  form = forms[Int(@form) % forms.size]
  phrase = leads[Int(@lead) % leads.size] + (split_article(form)?.1 else form)
  if @is_headline { unicode.upper(phrase) } else { phrase }
}

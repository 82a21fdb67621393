import ../share/entries { TableException, WordException }
import ../share/forms { advise }
import ../share/letters { capitalized }
import ./helpers/samples { as_list, varied_places }
import ./leads { phrases_after, readings_of_search }
import ./standard

fn traced(typed: Str) -> Text {
  found = sources(as_list(varied_places), standard.rulebook(), readings_of_search(typed))
  found.map(it => it.id).join(", ")
}

expect traced("Nghaernarfon") == "Caernarfon"
expect traced("Lanaber") == "Glanaber, Llanaber"
expect traced("Borth") == "Borth, Porth"
expect traced(each("MHENYGROES", "ym Mhen y groes", "“Ben-y-grôes”,")) == "Pen-y-groes"
expect traced(each("Bala", "y Bala", "I’r Bala", "yn y Bala")) == "Y Bala"
expect traced(each("Besda", "o Besda", "Fethesda")) == "Bethesda"

test "a form that no name could have produced finds nothing" {
  expect traced(each("", " - ", "Ghwilog", "Farchlyn", "Dalysarn Halt", "Ffestiniog")) == ""
  expect traced("Ysgol Bangor") == ""
}

type Start = p | t | c | b | d | g | m | ll | rh | ch | dd | ng | a | y
type Oddity = regular | article | never_changes | soft_exception | word_exception

fn made_up(start: Start, oddity: Oddity) -> Entry {
  name = capitalized("{start.name}ŵr-y-nant Isaf")
  match oddity {
    :regular => Entry { spelling: name }
    :article => Entry { spelling: "Y {name}" }
    :never_changes => Entry { spelling: name, never_changes: true }
    :soft_exception => Entry {
      spelling: name,
      table_exceptions: [TableException { table_id: "soft", form: "Yr Odd" }],
    }
    :word_exception => Entry {
      spelling: name,
      word_exceptions: [WordException { word: "o", lead: "oddi wrth y", form: "Odd" }],
    }
  }
}

// `every_phrase_is_traced` proves that a phrase finds its name. That the phrase is then among
// those that are right after its word is only tested.
test "every phrase that a writer is given is traced to its name, and is found to be right" {
  entry = made_up(each(Start.all), each(Oddity.all))
  for word in standard.rulebook().words_for(entry) {
    phrase = advise(entry, standard.rulebook(), word).phrase
    readings = readings_of_search(phrase.text())
    expect sources([Listed { id: "1", entry }], standard.rulebook(), readings).size == 1
    expect phrases_after(phrase.lead, entry, standard.rulebook()).has(phrase)
  }
}

// Spellings to avoid and English names in an article.
import ../share/entries { TableException, WordException }
import ./paper { renamed_entries }
import ./places { Listed }
import ./proofreading { all_corrected, marked_with }

pub fn renamed_list(more: List<Entry> = []) -> List<Listed> {
  entries = renamed_entries() + more
  List.filled_by(entries.size, i => Listed { id: "{i}", entry: entries[i] })
}

fn marked(article: Str, more: List<Entry> = []) -> Text { marked_with(article, renamed_list(more)) }

fn corrected(article: Str, more: List<Entry> = []) -> Text {
  all_corrected(article, renamed_list(more))
}

test "a spelling to avoid is wrong, as entered or as a table would change it" {
  article = "Yn Caernarvon, o Conway, trwy Fethesta, Sir Gaernarvon, i Bethesta'r wythnos nesaf"
  expect marked(article)
    == "Yn Caernarvon → Yng Nghaernarfon; o Conway → o Gonwy; trwy Fethesta → trwy Besda; "
      + "Gaernarvon → Gaernarfon; i Bethesta → i Fethesda"
  expect corrected(article)
    == "Yng Nghaernarfon, o Gonwy, trwy Besda, Sir Gaernarfon, i Fethesda'r wythnos nesaf"
  expect marked(corrected(article))
    == "Yng Nghaernarfon ✓; o Gonwy ✓; trwy Besda ✓; Gaernarfon ? Caernarfon; i Fethesda ✓"
}

test "an English name is doubtful, and is only looked for as entered" {
  expect marked("i Holyhead") == "i Holyhead ? i Gaergybi"
  expect marked("yn Mold") == "yn Mold ? yn yr Wyddgrug"
  expect marked("yn Newport") == "yn Newport ? yng Nghasnewydd or yn Nhrefdraeth"
  expect corrected("Holyhead Hotspur") == "Caergybi Hotspur"
  expect marked(each("i Fold", "i holyhead")) == ""
  expect marked("i'r Bala") == "i'r Bala ✓"
}

test "past an opening mark, an other name is doubtful and has no correction to take" {
  expect marked("i “Caernarvon”") == "i “Caernarvon ? i Gaernarfon"
  expect corrected("i “Caernarvon”, “Caernarvon”") == "i “Caernarvon”, “Caernarfon”"
}

test "a shared other name is wrong only if it's wrong for each place" {
  avoiding = Entry { spelling: "Tref", avoided: ["Holyhead", "Carnarvon"] }
  expect marked("i Holyhead", [avoiding]) == "i Holyhead ? i Gaergybi or i Dref"
  expect marked("i Carnarvon", [avoiding]) == "i Carnarvon → i Gaernarfon or i Dref"
}

test "the longest name is taken, and a listed one where they're the same text" {
  expect marked("ger Menai Bridge") == "ger Menai Bridge ? ger Porthaethwy"
  expect marked("ger Menai") == "ger Menai ✓"
  expect marked("i Gonway, i Conway", [Entry { spelling: "Conway", area: "Llŷn" }])
    == "i Gonway ✓; i Conway → i Gonway"
  expect marked("i Mold Isaf", [Entry { spelling: "Mold Isaf" }]) == "i Mold Isaf → i Fold Isaf"

  // The checker takes this for Conway too, though only its exception rules it out.
  expect marked("i Gonway", [Entry { spelling: "Conway", never_changes: true }])
    == "i Gonway → i Conway"
}

test "with no word in front, the correction is the name's own form under the first such table" {
  soft = TableException { table_id: "soft", form: "Dwyn" }
  tywyn = Entry { spelling: "Tywyn", avoided: ["Towyn"], table_exceptions: [soft] }
  expect corrected("Towyn, Dowyn, Nhowyn", [tywyn]) == "Tywyn, Dwyn, Nhywyn"
  expect corrected("Dowyn", [Entry { ..tywyn, never_changes: true, table_exceptions: [] }])
    == "Tywyn"

  // Nolau is Dolau under the second table, and Gnolau under the first.
  expect corrected("Nolau", [Entry { spelling: "Pant", avoided: ["Dolau", "Gnolau"] }]) == "Bant"
  expect marked("Nolau", [Entry { spelling: "Pant", avoided: ["Dolau"], english: "Nolau" }])
    == "Nolau ? Pant"
}

test "a correction adds no Y or Yr after y, yr or 'r" {
  front =
    each("Mae'r ", "Mae’r\n", "y ", "Yr ", "Menai'r ", "mae 'r ", "'y ", "Mae'r “", "y\u{a0}(")
  expect corrected("{front}Mold") == "{front}Wyddgrug"
  expect corrected("MAE'R MOLD, i'r Mold, yn y Mold")
    == "MAE'R WYDDGRUG, i'r Wyddgrug, yn yr Wyddgrug"
}

test "anywhere else, a correction has the name's Y or Yr" {
  front = each("", "Clwb ", "y. ", "y\n\n", "Gwy ", "Gw\u{ad}y ", "Côr ")
  expect corrected("{front}Mold") == "{front}Yr Wyddgrug"
  expect corrected("y Waen, Y Waen, Waen", [Entry { spelling: "Y Waun", avoided: ["Y Waen"] }])
    == "y Waun, Y Waun, Y Waun"
}

test "capitals, endings and punctuation work as for any name" {
  more: List<Entry> = [
    Entry { spelling: "Llanelwy", english: "St. Asaph" },
    Entry { spelling: "Yr Allt", avoided: ["'Rallt", "Gaer"] },
    Entry { spelling: "Trelái", english: "Ely (Cardiff)" },
  ]

  expect corrected("YN CAERNARVON, o Holy-head’n", more) == "YNG NGHAERNARFON, o Gaergybi’n"
  expect corrected("i St. Asaph, i St Asaph, i\tMold", more)
    == "i Lanelwy, i Lanelwy, i'r\tWyddgrug"
  expect corrected("yn 'Rallt, i Ely (Cardiff), (i Mold)", more)
    == "yn yr Allt, i Drelái, (i'r Wyddgrug)"
  expect marked(each("i Holy. Head", "i Holy\n\nHead", "i Gae'r", "i Mold's"), more) == ""
}

test "the correction is the Write screen's, where an exception has another word's spelling" {
  odd = WordException { word: "drwy", lead: "trwy", form: "Dwyn" }
  tywyn = Entry { spelling: "Tywyn", avoided: ["Towyn"], word_exceptions: [odd] }
  expect corrected("trwy Towyn, drwy Towyn", [tywyn]) == "trwy Dywyn, trwy Dwyn"
}

// Spellings to avoid and English names in an article.
import unicode
import ../share/entries { Spelling, TableException, WordException }
import ../share/letters { capitalized }
import ./helpers/drawn_paper { DrawnPaper, DrawnUse }
import ./helpers/samples { as_list, numbered_places, other_named_places }
import ./places { Listed }
import ./proofreading { all_corrected, marked_with, report_on }

fn marked(article: Str, more: List<Entry> = []) -> Text {
  marked_with(article, as_list(other_named_places + more))
}

fn corrected(article: Str, more: List<Entry> = []) -> Text {
  all_corrected(article, as_list(other_named_places + more))
}

test "a spelling to avoid is wrong, as entered or as a table would change it" {
  article = "Yn Caernarvon, o Conway, trwy Fethesta, Sir Gaernarvon, i Bethesta'r wythnos nesaf"
  expect marked(article)
    == "Yn Caernarvon → Yng Nghaernarfon; o Conway → o Gonwy; trwy Fethesta → trwy Besda; "
      + "Gaernarvon → Gaernarfon; i Bethesta → i Fethesda"
  expect corrected(article)
    == "Yng Nghaernarfon, o Gonwy, trwy Besda, Sir Gaernarfon, i Fethesda'r wythnos nesaf"
  expect marked(corrected(article))
    == "Yng Nghaernarfon ✓; o Gonwy ✓; trwy Besda ✓; Gaernarfon ? Caernarfon; i Fethesda ✓"
}

test "an English name is doubtful, and is only looked for as entered" {
  expect marked("i Holyhead") == "i Holyhead ? i Gaergybi"
  expect marked("yn Mold") == "yn Mold ? yn yr Wyddgrug"
  expect marked("yn Newport") == "yn Newport ? yng Nghasnewydd or yn Nhrefdraeth"
  expect corrected("Holyhead Hotspur") == "Caergybi Hotspur"
  expect marked(each("i Fold", "i holyhead")) == ""
  expect marked("i'r Bala") == "i'r Bala ✓"
}

test "past an opening mark, an other name is doubtful and has no correction to take" {
  expect marked("i “Caernarvon”") == "i “Caernarvon ? i Gaernarfon"
  expect corrected("i “Caernarvon”, “Caernarvon”") == "i “Caernarvon”, “Caernarfon”"
}

test "a shared other name is wrong only if it's wrong for each place" {
  avoiding = Entry { spelling: "Tref", avoided: ["Holyhead", "Carnarvon"] }
  expect marked("i Holyhead", [avoiding]) == "i Holyhead ? i Gaergybi or i Dref"
  expect marked("i Carnarvon", [avoiding]) == "i Carnarvon → i Gaernarfon or i Dref"
}

test "the longest name is taken, and a listed one where they're the same text" {
  expect marked("ger Menai Bridge") == "ger Menai Bridge ? ger Porthaethwy"
  expect marked("ger Menai") == "ger Menai ✓"
  expect marked("i Gonway, i Conway", [Entry { spelling: "Conway", area: "Llŷn" }])
    == "i Gonway ✓; i Conway → i Gonway"
  expect marked("i Mold Isaf", [Entry { spelling: "Mold Isaf" }]) == "i Mold Isaf → i Fold Isaf"

  // The checker takes this for Conway too, though only its exception rules it out.
  expect marked("i Gonway", [Entry { spelling: "Conway", never_changes: true }])
    == "i Gonway → i Conway"
}

test "with no word in front, the correction is the name's own form under the first such table" {
  soft = TableException { table_id: "soft", form: "Dwyn" }
  tywyn = Entry { spelling: "Tywyn", avoided: ["Towyn"], table_exceptions: [soft] }
  expect corrected("Towyn, Dowyn, Nhowyn", [tywyn]) == "Tywyn, Dwyn, Nhywyn"
  expect corrected("Dowyn", [Entry { ..tywyn, never_changes: true, table_exceptions: [] }])
    == "Tywyn"

  // Nolau is Dolau under the second table, and Gnolau under the first.
  expect corrected("Nolau", [Entry { spelling: "Pant", avoided: ["Dolau", "Gnolau"] }]) == "Bant"
  expect marked("Nolau", [Entry { spelling: "Pant", avoided: ["Dolau"], english: "Nolau" }])
    == "Nolau ? Pant"
}

test "a correction adds no Y or Yr after y, yr or 'r" {
  front =
    each("Mae'r ", "Mae’r\n", "y ", "Yr ", "Menai'r ", "mae 'r ", "'y ", "Mae'r “", "y\u{a0}(")
  expect corrected("{front}Mold") == "{front}Wyddgrug"
  expect corrected("MAE'R MOLD, i'r Mold, yn y Mold")
    == "MAE'R WYDDGRUG, i'r Wyddgrug, yn yr Wyddgrug"
}

test "anywhere else, a correction has the name's Y or Yr" {
  front = each("", "Clwb ", "y. ", "y\n\n", "Gwy ", "Gw\u{ad}y ", "Côr ")
  expect corrected("{front}Mold") == "{front}Yr Wyddgrug"
  expect corrected("y Waen, Y Waen, Waen", [Entry { spelling: "Y Waun", avoided: ["Y Waen"] }])
    == "y Waun, Y Waun, Y Waun"
}

test "capitals, endings and punctuation work as for any name" {
  more: List<Entry> = [
    Entry { spelling: "Llanelwy", english: "St. Asaph" },
    Entry { spelling: "Yr Allt", avoided: ["'Rallt", "Gaer"] },
    Entry { spelling: "Trelái", english: "Ely (Cardiff)" },
  ]

  expect corrected("YN CAERNARVON, o Holy-head’n", more) == "YNG NGHAERNARFON, o Gaergybi’n"
  expect corrected("i St. Asaph, i St Asaph, i\tMold", more)
    == "i Lanelwy, i Lanelwy, i'r\tWyddgrug"
  expect corrected("yn 'Rallt, i Ely (Cardiff), (i Mold)", more)
    == "yn yr Allt, i Drelái, (i'r Wyddgrug)"
  expect marked(each("i Holy. Head", "i Holy\n\nHead", "i Gae'r", "i Mold's"), more) == ""
}

test "the correction is the Write screen's, where an exception has another word's spelling" {
  odd = WordException { word: "drwy", lead: "trwy", form: "Dwyn" }
  tywyn = Entry { spelling: "Tywyn", avoided: ["Towyn"], word_exceptions: [odd] }
  expect corrected("trwy Towyn, drwy Towyn", [tywyn]) == "trwy Dywyn, trwy Dwyn"
}

fn avoiding(avoided: List<Spelling>) -> Entry { Entry { spelling: "Tref", avoided } }

test "an other name that's only the word in front of a name is that word" {
  more = [avoiding(["Tros"])]
  expect marked("Dros Gonwy. Dros Conwy. Dros Holyhead", more)
    == "Dros Gonwy ✓; Dros Conwy → Dros Gonwy; Dros Holyhead ? Dros Gaergybi"
  expect marked("Dros. Conwy, i Dros", more) == "Dros → Dref; Conwy ✓; i Dros → i Dref"
}

test "an other name gives way to a right phrase, unless it has its name and more" {
  expect marked("Ar Fenai, Ar Menai", [avoiding(["Ar Fenai", "Ar Menai"])])
    == "Ar Fenai ✓; Ar Menai → Tref"
  expect marked("Pont ar Gonwy, Pont ar", [avoiding(["Pont ar"])]) == "ar Gonwy ✓; Pont ar → Tref"
  expect marked("ger Menai a Chonwy", [avoiding(["Menai a"])]) == "ger Menai ✓; a Chonwy ✓"
  expect marked("Pont ar Gonwy, Ar Gonwy Isaf", [avoiding(["Pont ar Gonwy", "Ar Gonwy Isaf"])])
    == "Pont ar Gonwy → Tref; Ar Gonwy Isaf → Tref"
}

test "the longest name is taken even if a shorter one of the other kind begins first" {
  lake = Entry { spelling: "Llyn Tegid", english: "Bala Lake" }
  expect marked("YN Y BALA LAKE, Y Bala", [lake]) == "YN Y BALA LAKE ? YN LLYN TEGID; Y Bala ✓"
  expect marked("Y Waen Fach, Y Waen", [avoiding(["Y Waen"]), Entry { spelling: "Waen Fach" }])
    == "Waen Fach ✓; Y Waen → Tref"
}

test "among 2,000 names, no number of spellings to avoid alters a text that has none of them" {
  set_time_limit(2m)
  list = as_list(numbered_places(2_000, each(0, 5, 20)))
  expect marked_with("Aeth pawb i Fangor.", list) == "i Fangor ✓"
}

test "the first and the last of 40,000 spellings to avoid are each traced to their own place" {
  set_time_limit(2m)
  list = as_list(numbered_places(2_000, 20))
  article = "i Goed 1999 19, yng Nghoed 0 0'r llynedd, i (Coed 1999 19)"
  expect marked_with(article, list)
    == "i Goed 1999 19 → i Bentref 1999; yng Nghoed 0 0 → ym Mhentref 0; "
      + "i (Coed 1999 19 ? i Bentref 1999"
  expect all_corrected(article, list) == "i Bentref 1999, ym Mhentref 0'r llynedd, i (Coed 1999 19)"
}

// The list, and one more place that has this other name.
fn with_other_name(list: [Listed], text: Str, is_english: Bool) -> List<Listed> {
  var entry = Entry { spelling: "Nefyn" }
  if is_english { entry.english = text } else { entry.avoided.push(text) }
  list + [Listed { id: "other", entry }]
}

test "no other name that's made of its words alters a phrase that the Write screen gives" (
  paper: DrawnPaper,
  name: u8,
  word: u8,
  is_english: Bool,
  is_run_together: Bool,
) {
  set_time_limit(2m)
  (list, rulebook) = (paper.list(), paper.rulebook())
  entry = list[Int(name) % list.size].entry
  known = rulebook.words_for(entry)
  phrase = advise(entry, rulebook, known[Int(word) % known.size]).phrase.text()
  for written in [copy phrase, capitalized(phrase), unicode.upper(phrase)] {
    (article, words) = ("Clwb {written}, wedyn.", "Clwb {written}".words().list())
    expected = report_on(article, list, paper)
    for from in 0..words.size {
      // One that has all of the phrase, and the word before that, is the longer name.
      for to in from + 1..=words.size - if from == 0 { 1 } else { 0 } {
        text = words[from..to].join(if is_run_together { "" } else { " " })
        if text == "Clwb" { continue }
        expect report_on(article, with_other_name(list, text, is_english), paper) == expected
      }
    }
  }
}

test "other names play no part where that very text is taken for a listed name" (
  paper: DrawnPaper,
  use: DrawnUse,
  is_english: Bool,
) {
  list = with_other_name(paper.list(), DrawnUse { ..use, word: none }.text(paper), is_english)
  expect report_on(use.text(paper), list, paper) == report_on(use.text(paper), paper.list(), paper)
}

test "text that's only an other name is never right, and its correction leaves none behind" (
  paper: DrawnPaper,
  use: DrawnUse,
  is_english: Bool,
) {
  // It begins with a listed name's form, which mustn't pass for the whole.
  name = DrawnUse { ..use, word: none }.text(paper)
  list = with_other_name(paper.list(), "{name} Road", is_english)
  report = report_on("{use.text(paper)} Road", list, paper)
  [mention] = report.mentions else never
  [meaning] = mention.meanings else never
  expect meaning.place_id == "other" and report.rest == ""
  expect mention.mark == if is_english { :doubtful } else { :wrong }
  [again] = report_on(report.corrected(0, meaning.wanted), list, paper).mentions else never
  expect again.mark is :right
}

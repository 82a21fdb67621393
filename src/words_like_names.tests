// A word in front of a name, where another listed name has a form like that word.
import unicode
import server/scenarios
import ../share/entries { Entry }
import ../share/forms { advise }
import ../share/letters { capitalized }
import ./helpers/drawn_paper { DrawnPaper, DrawnUse }
import ./helpers/paper { paper_with }
import ./helpers/requests { checked_marks, corrections }
import ./helpers/samples { as_list, basic_places, list_of, named }
import ./main { play }
import ./people { volunteer }
import ./places
import ./proofreading { all_corrected, marked_with, report_on }

fn marked(article: Str, more: List<Text> = ["Gam", "Cân", "Tros"]) -> Text {
  marked_with(article, as_list(basic_places + named(more)))
}

test "a word that begins a sentence is checked with the name after it" {
  phrase = each("Am Fangor", "Gan Fangor", "Dros Fangor", "Gan y Bala", "GAN Y BALA", "Am “Fangor")
  expect marked(phrase) == "{phrase} ✓"
  expect marked("Am Bangor") == "Am Bangor → Am Fangor"
  expect marked("Dros Bangor") == "Dros Bangor → Dros Fangor"
  expect marked("Am Holyhead") == "Am Holyhead ? Am Gaergybi"
  expect marked("Am “Bangor”") == "Am “Bangor ? Am Fangor"
  expect all_corrected("Am “Bangor”", as_list(basic_places + named(["Gam"]))) == "Am “Bangor”"
}

test "it stays a name after a known word, or with no name directly after it" {
  expect marked("i Am") == "i Am ✓"
  expect marked("i Am Bangor") == "i Am ✓; Bangor ✓"
  expect marked("Am Gan Bangor") == "Am Gan → Am Gân; Bangor ✓"
  expect marked(each("Dros, Bangor", "Dros\n\nBangor", "Dros ben Bangor"))
    == "Dros ? Tros; Bangor ✓"
}

test "it stays a name if what follows is only the word in front of another" {
  expect marked("Am Ar Fôn", ["Gam", "Arfon", "Môn"]) == "Am ? Gam; Ar Fôn ✓"
}

test "a longer listed name that begins with the word is still taken" {
  expect marked("Tros y Bala, Dros y Bala", ["Tros", "Tros y Bala"])
    == "Tros y Bala ✓; Dros y Bala ? Tros y Bala"
}

test "a name isn't made out of a word and the next name's article" {
  expect marked("Am y Bala. I'r Bala", ["Amy", "I"]) == "Am y Bala ✓; I'r Bala ✓"
}

test "a word is a name after a known word, but begins no name in lower case" with scenarios {
  play(() => {
    editor = paper_with(basic_places + named(["Gam", "Tros y Bala"]))
    after_a_word = editor.send(Server.proofreading.report("i Am Fangor")).mentions
    expect after_a_word.map(it => (it.text, it.mark)) == [("i Am", :right), ("Fangor", :doubtful)]
    expect corrections(editor, "i Am Fangor") == ["Bangor"]

    // In lower case, dros can't begin a name.
    [mention] = editor.send(Server.proofreading.report("Aeth dros y Bala")).mentions else never
    expect mention.text == "dros y Bala" and mention.mark is :right
  })
}

test "a volunteer can't hide a wrong phrase by listing its word" with scenarios {
  play(() => {
    _ = paper_with(basic_places)
    mair = volunteer("mair")
    for spelling in ["Yn", "I"] {
      expect not mair.send(Server.places.add(Entry { spelling })).is_waiting
    }

    expect checked_marks(mair, "Yn Bangor. I Bangor") == [:wrong, :wrong]
    expect corrections(mair, "Yn Bangor. I Bangor") == ["Ym Mangor", "I Fangor"]
    expect checked_marks(mair, "Ym Mangor. I Fangor") == [:right, :right]
  })
}

test "no listed name that's made of its first words alters a phrase that the Write screen gives" (
  paper: DrawnPaper,
  name: u8,
  word: u8,
  is_run_together: Bool,
) {
  set_time_limit(2m)
  (list, rulebook) = (paper.list(), paper.rulebook())
  entry = list[Int(name) % list.size].entry
  known = rulebook.words_for(entry)
  phrase = advise(entry, rulebook, known[Int(word) % known.size]).phrase
  words = phrase.lead.words().list()
  for article in [capitalized(phrase.text()), unicode.upper(phrase.text())] {
    expected = report_on(article, list, paper)
    for from in 0..words.size {
      for to in from + 1..=words.size {
        added = list_of([capitalized(words[from..to].join(if is_run_together { "" } else { " " }))])
        expect report_on(article, list + added, paper) == expected
      }
    }
  }
}

const openings = ["", "“", "(", "Y ", "y “"]

test "a word and any name after it are marked as if no listed name had a form like that word" (
  paper: DrawnPaper,
  use: DrawnUse,
  word: u8,
  opening: u8,
  is_other_name: Bool,
) {
  triggers = paper.rulebook().triggers
  front = capitalized(triggers[Int(word) % triggers.size].word)
  name = if is_other_name { "Holyhead" } else { DrawnUse { ..use, word: none }.text(paper) }

  // A name has one article at most.
  choices = if name.lower_ascii().cut(' ').0 is "y" | "yr" { 3 } else { openings.size }
  article = "{front} {openings[Int(opening) % choices]}{name}"
  list = paper.list() + as_list(basic_places)
  expect report_on(article, list + list_of([front]), paper) == report_on(article, list, paper)
}

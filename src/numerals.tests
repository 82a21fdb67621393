// Numerals such as Ⅱ, and any other letters or digits that stand beside a name in an article.
import unicode
import server/scenarios
import ../share/entries { Entry }
import ../share/triggers { word_key }
import ./finding
import ./helpers/drawn_paper { DrawnPaper, DrawnUse }
import ./helpers/paper { paper_with }
import ./helpers/samples { as_list, basic_places, named }
import ./main { play }
import ./people { volunteer }
import ./places
import ./proofreading { all_corrected, marked_with, report_on }

fn marked(article: Str, names: List<Text> = []) -> Text {
  marked_with(article, as_list(basic_places + named(names)))
}

test "a Roman numeral isn't part of the name in front of it" {
  expect marked("Colli i Fangor Ⅱ ddoe") == "i Fangor ✓"
  expect marked("Colli i Bangor Ⅱ ddoe") == "i Bangor → i Fangor"
  expect all_corrected("Colli i Bangor Ⅱ ddoe", as_list(basic_places)) == "Colli i Fangor Ⅱ ddoe"
}

test "nor is it part of the name after it" {
  expect marked(each("i Ⅱ Bangor", "Pennod Ⅲ\nBangor")) == "Bangor ✓"
}

test "a name's own numeral is part of it, and tells it from other names" {
  names: List<Text> = ["Pont", "Pont Ⅱ"]
  expect marked("i Bont Ⅱ, i Pont Ⅱ, i Pont Ⅲ, i Bont", names)
    == "i Bont Ⅱ ✓; i Pont Ⅱ → i Bont Ⅱ; i Pont → i Bont; i Bont ✓"
}

test "a name with a numeral is a new name, in Find and on the list" with scenarios {
  play(() => {
    _ = paper_with(basic_places + named(["Pont"]))
    mair = volunteer("mair")
    expect not mair.send(Server.places.add(Entry { spelling: "Pont \u{2161}" })).is_waiting
    for (typed, name) in [("i Bont \u{2161}", "Pont \u{2161}"), ("i Bont", "Pont")] {
      found = mair.send(Server.finding.find(typed))
      expect found.sources.map(it => Text(it.listed.entry.spelling)) == [name]
      expect found.renamed.is_empty() and found.near_misses.is_empty()
    }

    expect mair.send(Server.places.add(Entry { spelling: "PONT \u{2171}" })) fails e
      and e.message == "Pont \u{2161} is already listed. If this is another place, say where it is."
  })
}

test "a letter that searches ignore, or a loose accent, is only part of a name that has it" {
  stray = each("\u{2bc}", "\u{640}", "\u{301}")
  expect marked("i Bangor {stray} ddoe") == "i Bangor → i Fangor"
  expect marked("i Bont {stray} Isaf", ["Pont Isaf"]) == ""
  expect marked("i Bont {stray}", ["Pont {stray}"]) == "i Bont {stray} ✓"
  expect marked("i Bentre{stray}", ["Pentre{stray}"]) == "i Bentre{stray} ✓"
}

// Unicode's visible letters, numbers and accents, but for those that are Welsh words.
fn stray_characters() -> List<Char> {
  List.filled_by(0x20000, code => Char.of(code)).filter_map(it => it).filter(c => {
    (unicode.is_word_char(c) or unicode.category(c) is :other_number)
      and not unicode.is_default_ignorable(c)
      and word_key("{c}") is not "a" | "â" | "i" | "o" | "y"
  })
}

test "no correction takes away a letter or a digit that stands beside a name, or inside one" {
  set_time_limit(2m)
  list = as_list(basic_places + named(["Pont Isaf"]))
  for some_of_them in stray_characters().chunks(500) {
    article = some_of_them.map(c => "i Bangor {c}, i {c} Bangor, i Pont {c} Isaf").join(". ")
    expect all_corrected(article, list) == article.replace("i Bangor", "i Fangor")

    // One that's joined on is left too, unless it's an accent on the name's last letter.
    joined = some_of_them.filter(c => unicode.mark_category(c) is none).map(c => "i Bangor{c}")
    expect all_corrected(joined.join(". "), list).replace("Fangor", "Bangor") == joined.join(". ")
  }
}

const strays = ["Ⅱ", "ⅳ", "〇", "²", "\u{2bc}", "\u{640}", "\u{301}", "\u{93e}"]

test "wherever such a character stands in a phrase, the article is marked as it is with II" (
  paper: DrawnPaper,
  use: DrawnUse,
  pick: u8,
) {
  (words, stray) = (use.text(paper).words().list(), strays[Int(pick) % strays.size])
  for at in 0..=words.size {
    article = (words[..at] + ["II"] + words[at..]).join(" ")
    expected = report_on(article, paper.list(), paper).mentions
    mentions = report_on(article.replace("II", stray), paper.list(), paper).mentions
    expect mentions.map(it => (it.text, it.meanings)) == expected.map(it => (it.text, it.meanings))
  }
}

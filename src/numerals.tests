// Numerals such as Ⅱ, and any other letters or digits that stand beside a name in an article.
import ./proofreading { all_corrected, marked_with }
import ./words_like_names { listing }

fn marked(article: Str, names: List<Text> = []) -> Text { marked_with(article, listing(names)) }

test "a Roman numeral isn't part of the name in front of it" {
  expect marked("Colli i Fangor Ⅱ ddoe") == "i Fangor ✓"
  expect marked("Colli i Bangor Ⅱ ddoe") == "i Bangor → i Fangor"
  expect all_corrected("Colli i Bangor Ⅱ ddoe", listing([])) == "Colli i Fangor Ⅱ ddoe"
}

test "nor is it part of the name after it" {
  expect marked(each("i Ⅱ Bangor", "Pennod Ⅲ\nBangor")) == "Bangor ✓"
}

test "a name's own numeral is part of it, and tells it from other names" {
  names: List<Text> = ["Pont", "Pont Ⅱ"]
  expect marked("i Bont Ⅱ, i Pont Ⅱ, i Pont Ⅲ, i Bont", names)
    == "i Bont Ⅱ ✓; i Pont Ⅱ → i Bont Ⅱ; i Pont → i Bont; i Bont ✓"
}

test "a letter that searches ignore, or a loose accent, is only part of a name that has it" {
  stray = each("\u{2bc}", "\u{640}", "\u{301}")
  expect marked("i Bangor {stray} ddoe") == "i Bangor → i Fangor"
  expect marked("i Bont {stray} Isaf", ["Pont Isaf"]) == ""
  expect marked("i Bont {stray}", ["Pont {stray}"]) == "i Bont {stray} ✓"
  expect marked("i Bentre{stray}", ["Pentre{stray}"]) == "i Bentre{stray} ✓"
}

expect tidy("  Pen\u{ad}rhyn \u{a0} Llŷn\n") == "Penrhyn Llŷn"
expect tidy("Ty\u{302}’n Lôn") == "Tŷ'n Lôn"

expect search_key("Pen-y-groes") == "penygroes"
expect search_key("TŶ’N LÔN") == "tynlon"
expect search_key("Ty\u{302}") == "ty"
expect search_key("Pont Ⅱ") == "pontⅱ"

expect split_y_or_yr("Yr Wyddgrug") == ("yr", "Wyddgrug")
expect split_y_or_yr(each("Ynys Môn", "Y")) is none

test "names sort in the order of the Welsh alphabet" {
  names: List<Text> = [
    "Y Bala",
    "Bangor",
    "Banwy",
    "Cricieth",
    "Chwilog",
    "Y Felinheli",
    "Ffestiniog",
    "Login",
    "Llanberis",
    "Ynys Môn",
  ]

  expect names.reversed().sorted_by(sort_key) == names
}

test "the last letter of one word and the first of the next aren't a double letter" {
  names: List<Text> = ["Pant Hir", "Pant Teg", "Tir-hen", "Tir Isaf"]
  expect names.reversed().sorted_by(sort_key) == names
}

// Some of the Welsh alphabet, in its order.
type Letter = a | c | ch | d | dd | e | f | ff | h | l | ll | m | p | ph | r | rh | s | t | th | u

// Each letter is a word of its own, so there's no doubt which are double.
data Spelled { letters: List<Letter>, has_hyphens: Bool }

fn Spelled.text(self) -> Text {
  @letters.map(letter => Text(letter.name)).join(if @has_hyphens { "-" } else { " " })
}

fn Spelled.positions(self) -> List<Int> { @letters.map(letter => Int(letter)) }

test "names sort letter by letter, as the alphabet has them" (one: Spelled, next: Letter) {
  other = Spelled { ..one, letters: one.letters[..one.letters.size / 2] + [next] }
  expect (sort_key(one.text()) < sort_key(other.text())) == (one.positions() < other.positions())
}

expect before_ending(each("Bala'n", "Bala’R", "Bala'Ch", "Bala’th")) == "Bala"
expect before_ending(each("Tre'r-ddôl’i", "Tre'r-ddôl'i")) == "Tre'r-ddôl"
expect before_ending("Tre’r-ddôl'i") == "Tre’r-ddôl"

expect before_ending(each("", "Balan", "Bala'", "Bala's", "Bala'nh", "Bala'ŵ", "Tre'r-ddôl"))
  is none

expect search_texts("“i Gaergybi'n.”") == ["“i Gaergybi", "“i Gaergybi'n.”"]
expect search_texts("Pentre'r Felin") == ["Pentre'r Felin"]

test "a name is known with and without its Y or Yr, which has to be a word of its own" {
  expect name_keys(each("Y Bala", "y-bala", "“Ŷ” BALA")) == ["ybala", "bala"]
  expect name_keys("Yr Hen Dŷ") == ["yrhendy", "hendy"]
  name = each("Ystrad", "Pen-y-groes", "Y", "Yr!")
  expect name_keys(name) == [search_key(name)]
}

expect is_written_as(each("ym Mangor", "Ym  Mangor", "YM MANGOR", "ym mangor"), "ym Mangor")
expect not is_written_as(each("yn Mangor", "ym Mangôr", "ym ManGor"), "ym Mangor")

// A name may have been saved before its hyphens were tidied.
expect is_written_as(each("Tan-lan", "Tan\u{2011}lan"), "Tan\u{2011}lan")

const yn = Trigger {
  word: "yn",
  variants: [Variant { written: "ym", before: "m" }, Variant { written: "yng", before: "NG" }],
}

const a = Trigger {
  word: "a",
  variants: [Variant { written: "ac", before: "a e i o u w y" }],
  with_article: "a'r",
}

test "a word takes the spelling that suits the form after it" {
  expect yn.before("Mhwllheli").text() == "ym Mhwllheli"
  expect yn.before("Nghonwy").text() == "yng Nghonwy"
  expect yn.before("Nefyn").text() == "yn Nefyn"
  expect a.before("Ŵyr").text() == "ac Ŵyr"
}

test "a spelling for one letter isn't used before a double letter" {
  word = Trigger { word: "x", variants: [Variant { written: "xx", before: "l" }] }
  expect word.before("Login").lead == "xx" and word.before("Llanberis").lead == "x"
}

test "a name's article merges with the word, or else loses its capital" {
  expect a.before("Yr Wyddgrug") == Phrase { lead: "a'r", name: "Wyddgrug" }
  expect yn.before("Y Bala") == Phrase { lead: "yn y", name: "Bala" }
}

test "a word that doesn't merge with the article is spelled to suit it" {
  expect Trigger { ..a, with_article: none }.before("Yr Wyddgrug").text() == "ac yr Wyddgrug"
}

expect word_key(" Â ") == "â" and word_key("I’R") == "i'r"
expect Beginnings.of(each("", "m, ng", "ngh")) is none

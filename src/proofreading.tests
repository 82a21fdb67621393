import ../share/forms { advise }
import ../share/spelling { without_punctuation_around }
import ./finding
import ./helpers/drawn_endings { DrawnPhrase, Ending, list_with_apostrophes }
import ./helpers/drawn_paper { agreed_forms, DrawnPaper, DrawnUse, written_forms }
import ./helpers/samples { as_list, list_of, varied_places }
import ./leads
import ./standard

// Other tests use these three too. They're here since `proofread` is private to this module.

// Each mention, with a tick if it's right, a question mark if it's doubtful, and its corrections.
pub fn marked_with(article: Str, list: [Listed]) -> Text {
  mentions = proofread(article, list, standard.rulebook()).mentions
  mentions
    .map(mention => {
      fixes = mention.meanings.filter(it => it.mark is not :right).map(it => it.wanted).join(" or ")
      match mention.mark {
        :right => "{mention.text} ✓"
        :doubtful => "{mention.text} ? {fixes}"
        :wrong => "{mention.text} → {fixes}"
      }
    })
    .join("; ")
}

// The article with each name's first correction taken.
pub fn all_corrected(article: Str, list: [Listed]) -> Text {
  report = proofread(article, list, standard.rulebook())
  pieces = report.mentions.map(it => {
    it.before + if it.meanings[0].has_correction() { it.meanings[0].wanted } else { it.text }
  })

  pieces.join("") + report.rest
}

pub fn report_on(article: Str, list: [Listed], paper: DrawnPaper) -> Report {
  proofread(article, list, paper.rulebook())
}

fn marked(article: Str) -> Text { marked_with(article, as_list(varied_places)) }

test "a name is checked against the word in front of it" {
  expect marked("Aeth o Gaernarfon i Bangor.") == "o Gaernarfon ✓; i Bangor → i Fangor"
  expect marked("Yn Mangor a Caergybi") == "Yn Mangor → Ym Mangor; a Caergybi → a Chaergybi"
  expect marked("SIOE YN CAERNARFON") == "YN CAERNARFON → YNG NGHAERNARFON"
  expect marked("ym Mlaenau\nFfestiniog") == "ym Mlaenau\nFfestiniog ✓"
}

test "exceptions, articles and agreed spellings are checked too" {
  expect marked("i Farchlyn o Fethesda") == "i Farchlyn → i Marchlyn; o Fethesda → o Besda"
  expect marked("i’r Bala, yn y Bala, i Y Bala") == "i’r Bala ✓; yn y Bala ✓; i Y Bala → i'r Bala"
  expect marked("Mae'r Bala ger Penygroes") == "Bala ✓; ger Penygroes → ger Pen-y-groes"
  expect marked("Ysgol Pen y Groes") == "Pen y Groes → Pen-y-groes"
}

test "a word is checked in any of its spellings before a name's article" {
  expect marked("ac y Bala, ym y Bala, i'r y Bala")
    == "ac y Bala → a'r Bala; ym y Bala → yn y Bala; i'r y Bala → i'r Bala"
}

test "a typesetter's hyphen is a hyphen" {
  hyphen = each("\u{2010}", "\u{2011}", "-\u{200b}")
  name = "en{hyphen}y{hyphen}groes"
  expect marked("yn P{name}, i B{name}") == "yn P{name} → ym Mhen-y-groes; i B{name} ✓"
}

test "what the tables can't settle is only doubtful" {
  expect marked("i Borth") == "i Borth ? i Forth"
  expect marked("Gwelais Fangor a Borth") == "Fangor ? Bangor; a Borth ? a Phorth"
  expect marked("Traeth Borth") == "Borth ✓"
}

test "a word doesn't reach over punctuation or a paragraph, and a common noun isn't a name" {
  expect marked("Ie, i. Bangor yw'r lle i\n\nCaergybi") == "Bangor ✓; Caergybi ✓"
  expect marked(each("", "wrth y porth", "Porth-cawl")) == ""
}

test "a right phrase is still right with a quotation or a bracket opened in it" {
  expect marked("i “Fangor”, yng 'Nghaernarfon'") == "i “Fangor ✓; yng 'Nghaernarfon ✓"
  expect marked(`i'r "Bala", yn [‘y Bala’]`) == `i'r "Bala ✓; yn [‘y Bala ✓`
}

test "a wrong phrase is doubtful with a quotation or a bracket opened in it" {
  expect marked("i “Bangor”") == "i “Bangor ? i Fangor"
  expect marked("yn (Caernarfon)") == "yn (Caernarfon ? yng Nghaernarfon"
  expect marked(`i "Y Bala", I "Y BALA"`) == `i "Y Bala ? i'r Bala; I "Y BALA ? I'R BALA`
}

test "any other punctuation, or a mark that isn't directly before the name, hides the word" {
  expect marked("meddai o. “Bangor amdani!”") == "Bangor ✓"
  gap = each("\n\n“", " “\n\n", ", (", " (…", "” ", `" `, `" "`, " ( ", " - ", " «")
  expect marked("i{gap}Bangor") == "Bangor ✓"
}

test "the checker has the limits that README.md gives" {
  expect marked(each("i bangor", "i Bangor-Caernarfon", "i Pen-y-\ngroes")) == ""
}

const scraps = [
  "i", "yn y", "Bala", "Y", "Fangor", "Blaenau", "Ffestiniog", "ŵ", "’r", "-", " ", "\n",
]

test "the report has all of the article, in order" (picks: List<(u8, Bool)>, noise: Text) {
  words = picks.map(
    ((
      pick,
      is_spaced,
    )) => "{scraps[Int(pick) % scraps.size]}{" ".repeat(if is_spaced { 1 } else { 0 })}"
  )
  article = words.join("") + noise
  report = proofread(article, as_list(varied_places), standard.rulebook())
  expect report.mentions.map(it => it.before + it.text).join("") + report.rest == article
}

test "only an ending is cut off, and only from a name's last word" {
  expect marked(each("i Caergybi's", "i Caergybi'r-ddôl", "i Caergybir", "i caergybi'r")) == ""
  expect marked("i Blaenau'r Ffestiniog") == ""
  expect marked("Caergybi'i Bangor") == "Caergybi ✓; Bangor ✓"
}

test "a longer name is taken where what could be an ending is listed as its own" {
  list = list_of(["Hendre", "Hendre'r", "Cae", "Caer"])
  mentions = proofread("i Hendre'r, i Hendre'n, i Gae'r", list, standard.rulebook()).mentions
  expect mentions.flat_map(it => it.meanings).map(it => it.spelling)
    == ["Hendre'r", "Hendre", "Cae"]
}

test "a right phrase isn't taken for another name that has the same letters" {
  expect all_corrected("Ar Fôn, AR FÔN", list_of(["Môn", "Arfon"])) == "Ar Fôn, AR FÔN"
  expect all_corrected("Ar Fon", list_of(["Môn", "Arfon"])) == "Arfon"
  expect all_corrected("Ar Fôn", list_of(["Arfon"])) == "Arfon"
  expect all_corrected("Ar y Bryn", list_of(["Bryn", "Ar-y-bryn"])) == "Ar-y-bryn"

  mentions = proofread("Ar y Bryn", list_of(["Y Bryn", "Ar y Bryn"]), standard.rulebook()).mentions
  expect mentions.flat_map(it => it.meanings).map(it => it.spelling) == ["Ar y Bryn"]
}

test "a name doesn't take its last letters from the word after it" {
  list = list_of(["Môn", "Mona", "Caergybi"])
  article = each("Ym Môn a Chaergybi", "YM MÔN A CHAERGYBI", "ym Môn a'r fro")
  expect all_corrected(article, list) == article
  expect all_corrected("Ym Môn a Caergybi", list[1..]) == "Ym Môn a Chaergybi"
}

test "a name doesn't take its last letters from an ending" {
  expect all_corrected("i Cae'r wythnos hon", list_of(["Cae", "Caer"])) == "i Gae'r wythnos hon"
  expect all_corrected("Mae'n braf", list_of(["Maen"])) == "Mae'n braf"
}

test "a name's last word may be one of the paper's, if it's listed so" {
  expect all_corrected("i Bont ar", list_of(["Pont", "Pont-ar"])) == "i Bont-ar"
}

test "a name reaches over punctuation that's its own, and over no other" {
  list = list_of(["Capel St. Ioan", "Pentre' Isaf", "Bryn Du"])
  expect all_corrected("yn Capel St. Ioan", list) == "yng Nghapel St. Ioan"
  expect all_corrected("i Pentre’ Isaf, i Pentre Isaf", list) == "i Bentre' Isaf, i Bentre' Isaf"
  article = each("i Pentre, Isaf", "i Bryn. Du", "i Capel St.\n\nIoan", "i “Bryn Du”")
  expect all_corrected(article, list) == article
}

test "a correction for one place keeps a word that only another has an exception for" {
  var list = list_of(["Pen-y-groes", "Penygroes"])
  exception = entries.WordException { word: "heibio", lead: "heibio", form: "Penygroes" }
  list[1].entry.word_exceptions.push(exception)
  mentions = proofread("heibio Pen y Groes", list, standard.rulebook()).mentions
  expect mentions.flat_map(it => it.meanings).map(it => it.wanted)
    == ["heibio Pen-y-groes", "heibio Penygroes"]
}

test "each place is judged by the longest word that's known for it" {
  var list = list_of(["Porth", "Porth"])
  exception = entries.WordException { word: "oddi wrth", lead: "o'r", form: "Porth" }
  list[1].entry.word_exceptions.push(exception)
  mentions = proofread("oddi wrth Porth", list, standard.rulebook()).mentions
  expect mentions.flat_map(it => it.meanings).map(it => it.wanted)
    == ["oddi wrth Borth", "o'r Porth"]
}

const gaps = [" ", ". ", " wedyn ", "’ ", "\n\n", ", mae'r "]

// A correction replaces a mention's text, so that has to be the name and its word, and no more.
test "each name is found, and marked as it is with no ending" (
  parts: List<(DrawnPhrase, Ending?, u8)>,
) {
  (list, rulebook) = (list_with_apostrophes(), standard.rulebook())
  var article = "", expected = List<Mention>(), before = ""
  for (phrase, ending, gap) in parts {
    alone = proofread(phrase.text(), list, rulebook).mentions
    expect alone.map(it => it.text) == [phrase.text()]
    expected.push(Mention { ..alone[0], before })
    before = (ending?.text() else "") + gaps[Int(gap) % gaps.size]
    article.add(phrase.text() + before)
  }

  expect proofread(article, list, rulebook) == Report { mentions: expected, rest: before }
}

test "there's no correction to take past an opening mark, but a name's own apostrophe isn't one" {
  expect all_corrected("o Bangor i “Caernarfon”", as_list(varied_places))
    == "o Fangor i “Caernarfon”"
  expect all_corrected("ym 'Rallt, ym “'Rallt”", list_of(["'Rallt"])) == "yn 'Rallt, ym “'Rallt”"
}

test "an apostrophe that only another form of the name has is a quotation mark" {
  var list = list_of(["Yr Allt"])
  list[0].entry.word_exceptions.push(entries.WordException { word: "i", lead: "i", form: "'Rallt" })
  report = proofread("i 'Rallt, i ('Rallt), yn yr 'Allt', yn 'Allt'", list, standard.rulebook())
  expect report.mentions.map(it => it.mark) == [:right, :right, :right, :doubtful]
}

test "a correction keeps the line break or tab between the word and the name" {
  gap = each("\n", "\r\n", "\t", "\u{a0}", "  ")
  list = list_of(["Bangor", "Y Bala", "'Rallt"])
  expect all_corrected("yn{gap}Bangor, yn{gap}Bala, yn y{gap}'Rallt", list)
    == "ym{gap}Mangor, yn y{gap}Bala, yn{gap}'Rallt"
  expect all_corrected("i{gap}y Bala", list) == "i'r{gap}Bala"
}

test "a correction doesn't double a name's own apostrophe" {
  list = list_of(["Pentre'"])
  expect all_corrected("yn Pentre'r wythnos", list) == "ym Mhentre'r wythnos"
  expect all_corrected("yn Pentre’ heddiw", list) == "ym Mhentre’ heddiw"
  expect all_corrected("yn Pentre heddiw", list) == "ym Mhentre' heddiw"
}

test "a correction adds no punctuation that the article already has at either end of the name" {
  (opening, closing) = (each("", "'"), each("", "'", "!", "."))
  list = list_of(["{opening}Rallt-goch{closing}"])
  (before, after) = (each("Ie, {opening}", "({opening}"), each("{closing} ddoe", "{closing})"))
  apostrophe = each("'", "’")
  written = (before.replace("'", apostrophe), after.replace("'", apostrophe))
  expect all_corrected("{written.0}Ralltgoch{written.1}", list)
    == "{written.0}Rallt-goch{written.1}"
}

// Another place may have the same form and want another phrase, so this asks about one place.
fn Mention.is_right_for(self, id: Str) -> Bool {
  @meanings.any(it => it.place_id == id and it.mark is :right)
}

test "the checker passes each phrase that the Write screen gives" (paper: DrawnPaper) {
  (list, rulebook) = (paper.list(), paper.rulebook())
  for listed in list {
    for word in rulebook.words_for(listed.entry) {
      phrase = advise(listed.entry, rulebook, word).phrase.text()
      for written in [copy phrase, capitalized(phrase), unicode.upper(phrase)] {
        mentions = proofread("Ie, {written}, wedyn.", list, rulebook).mentions
        expect mentions.map(it => it.text) == [without_punctuation_around(written)]
        expect mentions[0].is_right_for(listed.id)
      }
    }
  }
}

// Each name is followed by any ending, and then by text that isn't a name or one of the words.
type DrawnArticle = List<(DrawnUse, Ending?, u8)> where 1 <= it.size <= 4

fn pieces_of(article: DrawnArticle, paper: DrawnPaper) -> List<(Text, Text)> {
  article.map(((use, ending, gap)) => {
    text = use.text(paper)
    joined = if text.bytes.last() is some('\'' | ')') { "" } else { ending?.text() else "" }
    (text, joined + gaps[Int(gap) % gaps.size])
  })
}

fn joined(pieces: [(Text, Text)]) -> Text { pieces.map(((use, gap)) => use + gap).join("") }

test "taking a correction changes only that name and its word" (
  paper: DrawnPaper,
  drawn: DrawnArticle,
) {
  (list, rulebook, pieces) = (paper.list(), paper.rulebook(), pieces_of(drawn, paper))
  report = proofread(joined(pieces), list, rulebook)
  expect report.mentions.size == pieces.size
  for i, mention in report.mentions {
    (earlier, later) = (joined(pieces[..i]), pieces[i].1 + joined(pieces[i + 1..]))
    for meaning in mention.meanings.filter(it => it.has_correction()) {
      corrected = report.corrected(i, meaning.wanted)
      expect corrected.starts_with(earlier) and corrected.ends_with(later)

      // Spaces are ignored, so in a wrong phrase such as "Ar Fon", the word may be part of a name.
      entry = (list.first_where(it => it.id == meaning.place_id) else never).entry
      if written_forms(entry, rulebook).flat_map(plain_keys).has(search_key(mention.text)) {
        continue
      }

      // Otherwise the word stays, or else it or its last part is respelled. It's never lost.
      written = loosely(corrected[earlier.size..corrected.size - later.size])
      word = loosely((drawn[i].0.word else continue).text)
      phrases = rulebook.words_for(entry).map(it => advise(entry, rulebook, it).phrase.text())
      expect written.starts_with(word) or phrases.any(phrase => {
        written.strip_suffix(loosely(phrase)) is some(kept) and word.starts_with(loosely(kept))
      })
    }
  }
}

fn loosely(text: Str) -> Text { unicode.lower(without_punctuation_around(text)) }

test "once a place's corrections are taken, there's nothing more to correct for it" (
  paper: DrawnPaper,
  drawn: DrawnArticle,
  choice: u8,
) {
  (list, rulebook) = (paper.list(), paper.rulebook())
  var report = proofread(joined(pieces_of(drawn, paper)), list, rulebook), meant = List<Text>()
  for i in 0..drawn.size {
    meanings = report.mentions[i].meanings
    id = copy meanings[Int(choice) % meanings.size].place_id
    meant.push(id)

    // With no word in front, a misspelled form is mended first, and is then only doubtful.
    for _ in 0..2 {
      meaning = report.mentions[i].meanings.first_where(it => it.place_id == id) else break
      if meaning.mark is :right { break }
      report = proofread(report.corrected(i, meaning.wanted), list, rulebook)
      expect report.mentions.size == drawn.size and report.mentions[i].mark is not :wrong
    }
  }

  // With no word in front, Borth is Borth, and the checker says no more about Porth.
  for i, mention in report.mentions {
    entry = (list.first_where(it => it.id == meant[i]) else never).entry
    is_alone =
      agreed_forms(entry, rulebook).any(form => plain_keys(form).has(search_key(mention.text)))
    expect mention.is_right_for(meant[i]) or (is_alone and mention.mark is :right)
  }
}

// What comes straight after a name: an ending, or a spelling of one of the paper's words.
type Follower = ending(Ending) | word(u8)

test "listing a name with the letters of another and what follows it changes no report" (
  paper: DrawnPaper,
  first: DrawnUse,
  follower: Follower,
  second: DrawnUse,
) {
  (list, rulebook) = (paper.list(), paper.rulebook())
  leads = rulebook.triggers.flat_map(it => it.leads())
  following = match follower {
    :ending(ending) => ending.text()
    :word(pick) => " {leads[Int(pick) % leads.size]}"
  }

  name = without_punctuation_around(DrawnUse { ..first, word: none }.text(paper))
  letters = search_key(following.trim().cut(' ').0)
  longer = Listed { id: "longer", entry: Entry { spelling: name + letters, never_changes: true } }
  article = "{first.text(paper)}{following} {DrawnUse { ..second, word: none }.text(paper)}"
  expect proofread(article, list + [longer], rulebook) == proofread(article, list, rulebook)
}

// Each is plain text, and something else that looks like it in print.
const lookalikes: List<(Text, Text)> = [
  ("-", "\u{2010}"),
  ("-", "\u{2011}"),
  ("-", "-\u{200b}"),
  ("-", "\u{ad}-"),
  ("'", "’"),
  (" ", "\u{a0}"),
  (" ", "\u{202f}"),
  (" ", "\u{feff} "),
  ("ŵ", "w\u{302}"),
  ("â", "a\u{302}"),
  ("or", "o\u{ad}r"),
  ("en", "e\u{200b}n"),
  ("yn", "y\u{2060}n"),
]

fn marks_in(article: Str, paper: DrawnPaper) -> List<List<(Text, Mark)>> {
  mentions = proofread(article, paper.list(), paper.rulebook()).mentions
  mentions.map(mention => mention.meanings.map(it => (it.place_id, it.mark)))
}

test "articles that look the same are marked the same" (paper: DrawnPaper, drawn: DrawnArticle) {
  article = joined(pieces_of(drawn, paper))
  for (plain, typeset) in lookalikes {
    expect marks_in(article.replace(plain, typeset), paper) == marks_in(article, paper)
  }
}

const blanks = ["\n", "\r\n", "\t", "\u{a0}", "  ", " \n\t"]

test "a correction keeps whatever parts the word from the name" (
  paper: DrawnPaper,
  use: DrawnUse,
  pick: u8,
) {
  (list, rulebook, blank) = (paper.list(), paper.rulebook(), blanks[Int(pick) % blanks.size])
  word = rulebook.triggers[Int(pick) % rulebook.triggers.size].word
  report = proofread(word + blank + DrawnUse { ..use, word: none }.text(paper), list, rulebook)
  for meaning in report.mentions[0].meanings.filter(it => not it.is_quoted) {
    expect report.corrected(0, meaning.wanted).count(blank) == 1
  }
}

test "a phrase that Find calls wrong for a place isn't right for it in an article" (
  paper: DrawnPaper,
  use: DrawnUse,
) {
  written = use.text(paper)
  for text in [copy written, written.replace("Y ", "y ").replace("Yr ", "yr ")] {
    mentions = proofread(text, paper.list(), paper.rulebook()).mentions
    for listed in finding.wrong_for(text, paper) {
      expect not mentions.any(mention => mention.is_right_for(listed.id))
    }
  }
}

table Opener   | text: Str {
  curly_double | "“"
  curly_single | "‘"
  double       | `"`
  single       | "'"
  round        | "("
  square       | "["
}

type Openers = List<Opener> where 1 <= it.size <= 3

test "opening a quotation or a bracket leaves a right phrase right, and makes any other doubtful" (
  paper: DrawnPaper,
  use: DrawnUse,
  pick: u8,
  openers: Openers,
) {
  (list, rulebook) = (paper.list(), paper.rulebook())
  entry = list[Int(use.name) % list.size].entry
  word = rulebook.triggers[Int(pick) % rulebook.triggers.size].word
  (form, agreed) =
    (DrawnUse { ..use, word: none }.text(paper), advise(entry, rulebook, word).phrase)
  var cuts: List<(Text, Text)> = [(word, form), (agreed.lead, agreed.name)]
  if split_y_or_yr(form) is some((y, rest)) {
    cuts.append([(word, "{y} {rest}"), ("{word} {y}", rest)])
  }

  opening = openers.map(it => it.text).join("")
  for (front, name) in cuts {
    [plain] = marks_in("{front} {name}", paper) else never
    [quoted] = marks_in("{front} {opening}{name}", paper) else never
    expect quoted.size == plain.size
    passed = finding.right_for("{front} {opening}{name}", paper)
    for (id, mark) in plain {
      place = (list.first_where(it => it.id == id) else never).entry

      // To 'Porth, an apostrophe before Porth is its own, and no quotation mark.
      forms = agreed_forms(place, rulebook)
      is_own = forms.any(it => it.starts_with("'") and search_key(it) == search_key(name))
      if is_own and opening.ends_with("'") and not name.starts_with("'") { continue }

      // A word that only another place's exception has makes no phrase with this one.
      words = unicode.lower(front).words().list()
      is_phrase = any i in 0..words.size {
        not leads.words_behind(words[i..].join(" "), place, rulebook).is_empty()
      }

      expect quoted.has((id, if is_phrase and mark is :wrong { :doubtful } else { mark }))

      // Find agrees, wherever it's given just a word and a name.
      if leads.words_behind(words.join(" "), place, rulebook).is_empty() { continue }
      expect passed.has(id) == (mark is :right)
    }
  }
}

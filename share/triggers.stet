// The words that come before a name, and how each is written there.
import text_search
import unicode
import ./entries { Label }
import ./letters { Beginning }
import ./spelling { digraphs, search_key, split_y_or_yr, tidy }

pub type Word = Text
  where it.char_count() <= 30 and not search_key(it).is_empty(), "Enter a word, such as yn."

pub type Beginnings = Text
  where it.size <= 80 and are_beginnings(it), "Enter beginnings with spaces between, such as m ng."

fn are_beginnings(text: Str) -> Bool {
  not text.is_blank() and text.words().all(letters => Beginning.of(letters) is not none)
}

// Some words change too, as yn becomes ym before an m.
pub data Variant { written: Word, before: Beginnings }

pub data Trigger {
  word: Word,
  meaning: Label = "",
  table_id: Text? = none,  // It's none for a word that's known to change nothing.
  variants: List<Variant> = [],
  with_article: Word? = none,  // How it merges with the Y of Y Bala, as i does in i'r.
}

// `lead` is all that comes before the name, such as "ym" or "yn y".
pub data Phrase { lead: Text, name: Text }

pub fn Phrase.text(self) -> Text { "{@lead} {@name}" }

// Words are saved and compared in this form. Accents count, since a and â are different words.
pub fn word_key(word: Str) -> Text { unicode.lower(tidy(word)) }

// The word as it's saved. It's none in the rare case that tidying makes a part too long.
pub fn Trigger.tidied(self) -> Trigger? {
  var trigger = Trigger {
    ..self,
    word: try Word.of(word_key(@word)),
    meaning: try Label.of(tidy(@meaning)),
  }

  for edit variant in trigger.variants { variant.written = try Word.of(word_key(variant.written)) }
  if @with_article is some(merged) { trigger.with_article = try Word.of(word_key(merged)) }
  trigger
}

spec fn Variant.suits(self, letters: Str) -> Bool { @before.lower_ascii().word_list().has(letters) }

// The word has the spelling that the editor gave for the form's first two letters, or else for its
// first, unless that's half of a double letter. With neither, it's written as it is.
pub spec fn Trigger.is_spelled_for(self, form: Str, lead: Str) -> Bool {
  two = text_search.fold(form).first_chars(2)
  letters = if digraphs.has(two) or @variants.any(it => it.suits(two)) {
    two
  } else {
    two.first_chars(1)
  }

  if @variants.all(it => not it.suits(letters)) { return lead == @word }
  @variants.any(it => it.suits(letters) and it.written == lead)
}

// Puts the word in front of a form of a name.
pub fn Trigger.before(self, form: Str) -> Phrase {
  claim match split_y_or_yr(form) {
    some((article, rest)) => result.name == rest and match @with_article {
      some(merged) => result.lead == merged
      none => any written: Text {
        result.lead == "{written} {article}" and @is_spelled_for(form, written)
      }
    }
    none => result.name == form and @is_spelled_for(form, result.lead)
  }

  claim @is_written(result.lead)

  (article, name) = split_y_or_yr(form)
    else return Phrase { lead: @written_before(form), name: form }
  Phrase { lead: @with_article else "{@written_before(form)} {article}", name }
}

// As in a table, two letters are matched before one.
pub fn Trigger.written_before(self, form: Str) -> Text {
  claim @is_spelled_for(form, result)

  pair = text_search.fold(form).first_chars(2)
  if @variant_for(pair) is some(written) { return written }
  if digraphs.has(pair) { @word } else { @variant_for(pair.first_chars(1)) else @word }
}

fn Trigger.variant_for(self, letters: Str) -> Text? {
  claim (result is none) == @variants.all(it => not it.suits(letters))
  claim if result is some(lead) {
    @variants.any(it => it.suits(letters) and it.written == lead)
  }

  @variants.first_where(it => it.is_for(letters))?.written
}

fn Variant.is_for(self, letters: Str) -> Bool {
  claim result == @suits(letters)

  @before.lower_ascii().words().any(one => one == letters)
}

// The lead is this spelling of a word, by itself or followed by a name's article.
pub spec fn is_lead_of(lead: Str, written: Str) -> Bool {
  lead == written or lead == "{written} y" or lead == "{written} yr"
}

// Reading these out of a text is left to src/leads.stet.
pub fn alone_and_with_y(written: Str) -> List<Text> {
  claim every lead: Text { result.has(lead) == is_lead_of(lead, written) }

  [written, "{written} y", "{written} yr"]
}

pub spec fn Trigger.is_written(self, lead: Str) -> Bool {
  is_lead_of(lead, @word)
    or (@with_article is some(merged) and is_lead_of(lead, merged))
    or @variants.any(it => is_lead_of(lead, it.written))
}

// Every way that this word is found in front of a name, rightly or not.
pub fn Trigger.leads(self) -> List<Text> {
  claim every lead: Text { result.has(lead) == @is_written(lead) }

  var leads = alone_and_with_y(@word) + @variants.flat_map(it => alone_and_with_y(it.written))
  if @with_article is some(merged) { leads.append(alone_and_with_y(merged)) }
  leads
}

// With yn entered as the standard tables have it, this is the rule that a Welsh grammar gives.
pub proof fn yn_is_respelled(yn: Trigger, form: Str, folded: Str) {
  require yn.word == "yn" and yn.variants.size == 2
  require yn.variants[0].written == "ym" and yn.variants[0].before == "m"
  require yn.variants[1].written == "yng" and yn.variants[1].before == "ng"
  require folded == text_search.fold(form)
  claim yn.written_before(form)
    == if folded.starts_with("m") { "ym" } else if folded.starts_with("ng") { "yng" } else { "yn" }

  two = folded.first_chars(2)
  one = two.first_chars(1)
  prove yn.variants[0].before.lower_ascii().word_list() == ["m"]
  prove yn.variants[1].before.lower_ascii().word_list() == ["ng"]
  prove (two == "ng") == folded.starts_with("ng")
  prove (one == "m") == folded.starts_with("m")
  prove if two == "m" { one == "m" }
  prove if digraphs.has(two) { one != "m" }
  prove one != "ng"
}

// The words that come before a name, and how each is written there.
import text_search
import unicode
import ./entries { Label }
import ./letters { Beginning }
import ./spelling { digraphs, search_key, split_article, tidy }

pub type Word = Text
  where it.char_count() <= 30 and not search_key(it).is_empty(), "Enter a word, such as yn."

pub type Beginnings = Text
  where it.size <= 80 and are_beginnings(it), "Enter beginnings with spaces between, such as m ng."

fn are_beginnings(text: Str) -> Bool {
  not text.is_blank() and text.words().all(letters => Beginning.of(letters) is not none)
}

// Some words change too, as yn becomes ym before an m.
pub data Variant { written: Word, before: Beginnings }

pub data Trigger {
  word: Word,
  meaning: Label = "",
  table_id: Text? = none,  // It's none for a word that's known to change nothing.
  variants: List<Variant> = [],
  with_article: Word? = none,  // How it merges with the Y of Y Bala, as i does in i'r.
}

// `lead` is all that comes before the name, such as "ym" or "yn y".
pub data Phrase { lead: Text, name: Text }

pub fn Phrase.text(self) -> Text { "{@lead} {@name}" }

// Words are saved and compared in this form. Accents count, since a and â are different words.
pub fn word_key(word: Str) -> Text { unicode.lower(tidy(word)) }

// The word as it's saved. It's none in the rare case that tidying makes a part too long.
pub fn Trigger.tidied(self) -> Trigger? {
  var trigger = Trigger {
    ..self,
    word: try Word.of(word_key(@word)),
    meaning: try Label.of(tidy(@meaning)),
  }

  for edit variant in trigger.variants { variant.written = try Word.of(word_key(variant.written)) }
  if @with_article is some(merged) { trigger.with_article = try Word.of(word_key(merged)) }
  trigger
}

// Puts the word in front of a form of a name.
pub fn Trigger.before(self, form: Str) -> Phrase {
  claim match split_article(form) {
    some((_, rest)) => result.name == rest
    none => result.name == form
  }

  (article, name) = split_article(form)
    else return Phrase { lead: @written_before(form), name: form }
  Phrase { lead: @with_article else "{@word} {article}", name }
}

// As in a table, two letters are matched before one.
fn Trigger.written_before(self, form: Str) -> Text {
  pair = text_search.fold(form).first_chars(2)
  if @variant_for(pair) is some(written) { return written }
  if digraphs.has(pair) { @word } else { @variant_for(pair.first_chars(1)) else @word }
}

fn Trigger.variant_for(self, letters: Str) -> Text? {
  @variants.first_where(it => it.before.lower_ascii().words().any(one => one == letters))?.written
}

// Every way that this word is found in front of a name, rightly or not.
pub fn Trigger.leads(self) -> List<Text> {
  var leads: List<Text> = [@word, "{@word} y", "{@word} yr"]
  for variant in @variants { leads.push(variant.written) }
  if @with_article is some(merged) { leads.push(merged) }
  leads
}

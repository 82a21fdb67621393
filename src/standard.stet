// The mutations of standard Welsh, which the editor can start from and then adjust.
import calls
import server/backend { Tx }
import server/store
import ../share/forms { Rulebook }
import ../share/letters { Beginning, Change, LetterTable, Replacement }
import ../share/triggers { Trigger, Variant, Word }
import ./access
import ./state { SavedTable, SavedWord, State, WordIndexes }

export mutation load(edit db: State, edit tx: Tx) {
  access.permit(tx.role, :change_tables)
  if db.tables.size() > 0 or db.triggers.size() > 0 {
    fail calls.invalid("The paper already has tables or words, so these weren't added.")
  }

  save(edit db, edit tx, rulebook())
}

// Each table gets a new id, which its words then refer to.
fn save(edit db: State, edit tx: Tx, standard: Rulebook) {
  var saved_ids = Map<Text, Text>()
  for letters in standard.tables {
    invariant every _, saved_id in saved_ids { db.tables.row(saved_id) is not none }

    id = tx.new_id()
    saved_ids[letters.id] = id
    db.tables.insert(id, SavedTable { name: letters.name, changes: letters.changes })
  }

  save_words(edit db.triggers, standard.triggers, saved_ids)
}

fn save_words(
  edit saved: store.Table<Text, SavedWord, store.InMemory, WordIndexes>,
  triggers: [Trigger],
  saved_ids: Map<Text, Text>,
) {
  // Each word that's added is under its own key, and has one of those tables or none.
  claim saved.has_same_origin(old saved)
  claim every word: Text {
    identical(saved.row(word), (old saved).row(word))
      or (saved.row(word) is some(row)
        and row.trigger.word == word
        and (row.trigger.table_id is none or any _, id in saved_ids { row.trigger.table_id == id }))
  }

  for trigger in triggers {
    table_id = saved_ids.get(trigger.table_id else "")
    saved.insert(trigger.word, SavedWord { trigger: Trigger { ..trigger, table_id } })
  }
}

pub fn rulebook() -> Rulebook {
  Rulebook {
    tables: [
      LetterTable { id: "soft", name: "Soft", changes: rows(soft_rows) },
      LetterTable { id: "nasal", name: "Nasal", changes: rows(nasal_rows) },
      LetterTable { id: "aspirate", name: "Aspirate", changes: rows(aspirate_rows) },
    ],
    triggers: [
      Trigger { word: "am", meaning: "about", table_id: "soft" },
      Trigger { word: "ar", meaning: "on", table_id: "soft" },
      Trigger { word: "at", meaning: "towards", table_id: "soft" },
      Trigger { word: "dros", meaning: "over", table_id: "soft" },
      Trigger { word: "drwy", meaning: "through", table_id: "soft", with_article: "drwy'r" },
      Trigger { word: "gan", meaning: "by", table_id: "soft" },
      Trigger { word: "heb", meaning: "without", table_id: "soft" },
      Trigger { word: "hyd", meaning: "as far as", table_id: "soft" },
      Trigger { word: "i", meaning: "to", table_id: "soft", with_article: "i'r" },
      Trigger { word: "neu", meaning: "or", table_id: "soft", with_article: "neu'r" },
      Trigger { word: "o", meaning: "from", table_id: "soft", with_article: "o'r" },
      Trigger { word: "trwy", meaning: "through", table_id: "soft", with_article: "trwy'r" },
      Trigger { word: "wrth", meaning: "beside", table_id: "soft" },
      Trigger {
        word: "yn",
        meaning: "in",
        table_id: "nasal",
        variants: [
          Variant { written: "ym", before: "m" },
          Variant { written: "yng", before: "ng" },
        ],
      },
      aspirating("a", "and", before_vowel: "ac"),
      aspirating("â", "with", before_vowel: "ag"),
      aspirating("gyda", "along with", before_vowel: "gydag"),
      aspirating("tua", "towards", before_vowel: "tuag"),
      Trigger { word: "ger", meaning: "near" },
      Trigger { word: "rhwng", meaning: "between" },
    ],
  }
}

const soft_rows = "p>b t>d c>g b>f d>dd g> m>f ll>l rh>r ch>ch dd>dd ph>ph th>th"
const nasal_rows = "p>mh t>nh c>ngh b>m d>n g>ng ch>ch dd>dd ph>ph th>th"
const aspirate_rows = "p>ph t>th c>ch ch>ch ph>ph th>th"

fn rows(written: Str) -> List<Change> {
  written.words().list().map(row => {
    (from, to) = row.cut('>')
    Change { from: Beginning(from), to: Replacement(to else "") }
  })
}

fn aspirating(word: Word, meaning: Str, before_vowel: Word) -> Trigger {
  variant = Variant { written: before_vowel, before: "a e i o u w y" }
  Trigger { word, meaning, table_id: "aspirate", variants: [variant], with_article: "{word}'r" }
}

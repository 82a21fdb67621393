// The fields of an entry, which adding, editing and proposing all use.
import editing { Draft }
import icons { Icon }
import ../../share/entries { Entry, objection_to, Spelling, TableException, WordException }
import ../../share/forms { advise, form_under, Rulebook }
import ../../share/triggers { Word }
import ./layout { Field }
import ./name_forms { NameForms }

// `listed_as` is the name's spelling on the list, which a new entry doesn't have.
pub view EntryFields(edit entry: Draft<Entry>, rulebook: Rulebook, listed_as: Spelling? = none) {
  <Field
    label="Agreed spelling"
    lang="cy"
    value={edit @entry.spelling}
    required
    autocomplete="off"
  />
  if listed_as is some(spelling) { <OfferToAvoid entry={edit @entry} spelling={spelling}/> }
  <div class="pair">
    <Field label="Where it is" value={edit @entry.area} placeholder="A parish or a district"/>
    <Field label="English name, if any" value={edit @entry.english}/>
  </div>
  <div>
    <label>"Note for writers" <textarea rows="2" value={edit @entry.note}></textarea></label>
  </div>
  <AvoidedFields entry={edit @entry}/>
  <fieldset class="stack">
    <legend>"Exceptions"</legend>
    <label>
      <input type="checkbox" checked={edit @entry.never_changes}/>
      "This name never changes"
    </label>
    for i, exception in @entry.table_exceptions {
      name = rulebook.table_with(exception.table_id.text())?.name else "Removed"
      <ExceptionRow label="{name} form" on.remove={_ = @entry.table_exceptions.remove(i)}>
        <div>
          <input aria-label="{name} form" lang="cy" value={edit @entry.table_exceptions[i].form}/>
        </div>
      </ExceptionRow>
    }
    for i, exception in @entry.word_exceptions {
      word = exception.word.text()
      <ExceptionRow label="After “{word}”" on.remove={_ = @entry.word_exceptions.remove(i)}>
        <div class="lead">
          <input
            aria-label="How {word} is written"
            lang="cy"
            value={edit @entry.word_exceptions[i].lead}
          />
        </div>
        <div>
          <input
            aria-label="Form after {word}"
            lang="cy"
            value={edit @entry.word_exceptions[i].form}
          />
        </div>
      </ExceptionRow>
    }
    <AddException entry={edit @entry} rulebook={rulebook}/>
  </fieldset>
}

// A name can't avoid its own spelling, so this only appears once it has been respelled.
view OfferToAvoid(edit entry: Draft<Entry>, spelling: Spelling) {
  live avoided = @entry.avoided.filter_map(it => it.value()) + [spelling]

  if @entry.spelling.value() is some(agreed) and objection_to(@avoided, agreed) is none {
    <p class="offer">
      <button type="button" on.click={@entry.avoided.push(Draft.of(spelling))}>
        "Add {spelling} to the spellings to avoid"
      </button>
    </p>
  }
}

view AvoidedFields(edit entry: Draft<Entry>) {
  <fieldset class="stack">
    <legend>"Spellings to avoid"</legend>
    for i, _ in @entry.avoided key i {
      <div class="exception-row">
        <div>
          <input aria-label="Spelling to avoid {i + 1}" lang="cy" value={edit @entry.avoided[i]}/>
        </div>
        // The next row moves up, so the rest of a double click would remove that too.
        <button
          type="button"
          class="ghost icon"
          aria-label="Remove spelling to avoid {i + 1}"
          on.click={if event.click_count < 2 { _ = @entry.avoided.remove(i) }}
        >
          <Icon name={icons.x}/>
        </button>
      </div>
    }
    <div>
      <button type="button" on.click={_ = @entry.avoided.add()}>"Add a spelling to avoid"</button>
    </div>
  </fieldset>
}

view ExceptionRow(label: Str, children: view(), on.remove) {
  <div class="exception-row">
    <span>{label}</span>
    children()
    <button type="button" class="ghost icon" aria-label="Remove: {label}" on.click={on.remove()}>
      <Icon name={icons.x}/>
    </button>
  </div>
}

// Adds a row for a table or a word, which starts from what's written there now.
view AddException(edit entry: Draft<Entry>, rulebook: Rulebook) {
  live tables = rulebook.tables.filter(letters => {
    @entry.table_exceptions.all(it => it.table_id.text() != letters.id)
  })

  live triggers = rulebook.triggers.filter(trigger => {
    @entry.word_exceptions.all(it => it.word.text() != trigger.word)
  })

  var choice = ""

  fn add() {
    spelling = @entry.spelling.value() else return
    current = @entry.value() else Entry { spelling }
    if rulebook.table_with(@choice) is some(letters) {
      form = Spelling.of(form_under(current, letters).text) else current.spelling
      @entry.table_exceptions.push(Draft.of(TableException { table_id: letters.id, form }))
    } else if rulebook.trigger(@choice) is some(trigger) {
      phrase = advise(current, rulebook, trigger.word).phrase
      lead = Word.of(phrase.lead) else trigger.word
      form = Spelling.of(phrase.name) else current.spelling
      @entry.word_exceptions.push(Draft.of(WordException { word: trigger.word, lead, form }))
    }

    @choice = ""
  }

  <div class="exception-row">
    <select aria-label="Exception to add" value={edit @choice}>
      <option value="">"Choose a table or a word…"</option>
      <optgroup label="For a whole table">
        for letters in @tables { <option value={letters.id}>"{letters.name} form"</option> }
      </optgroup>
      <optgroup label="For one word">
        for trigger in @triggers key trigger.word {
          <option value={trigger.word}>"After {trigger.word}"</option>
        }
      </optgroup>
    </select>
    <button
      type="button"
      disabled={@choice.is_empty() or @entry.spelling.value() is none}
      on.click={add()}
    >
      "Add exception"
    </button>
  </div>
}

// The forms that the entry would have, as it's typed.
pub view EntryPreview(typed: Entry?, rulebook: Rulebook) {
  <aside class="stack preview">
    <h2>"What writers would see"</h2>
    if typed?.tidied() is some(entry) {
      <NameForms entry={entry} rulebook={rulebook}/>
    } else {
      <p class="muted">"Its forms appear here once the entry is filled in."</p>
    }
  </aside>
}

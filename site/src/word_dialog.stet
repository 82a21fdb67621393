// Where the editor enters or changes one of the words.
import calls
import editing { Draft }
import icons { Icon }
import widgets/dialog
import ../../share/letters { LetterTable }
import ../../share/triggers { Trigger }
import ../../src/words
import ./layout { Field }

pub view NewWord(table_id: Text?, tables: List<LetterTable>, on.close) {
  var draft = Draft<Trigger>.blank().preset((edit new) => new.table_id.set(table_id))

  <dialog.Dialog aria-label="New word" on.close={on.close()}>
    <h2>"Add a word"</h2>
    <form
      edits={edit @draft}
      key={table_id else ""}
      on.submit={
        await Server.words.add(form)
        await on.close()
      }
    >
      <WordFields trigger={edit @draft} tables={tables}/>
      <footer>
        <button class="primary">"Save"</button>
        <button type="button" on.click={on.close()}>"Cancel"</button>
      </footer>
    </form>
  </dialog.Dialog>
}

pub view EditWord(trigger: Trigger, tables: List<LetterTable>, on.close) {
  var draft = Draft.of(trigger)
  live decision = calls.deciding_on(trigger)

  <dialog.Dialog aria-label="Edit a word" on.close={on.close()}>
    <h2>"Edit “{trigger.word}”"</h2>
    <form
      edits={edit @draft}
      key={trigger.word}
      on.submit={
        await Server.words.update(trigger.word, form)
        await on.close()
      }
    >
      <WordFields trigger={edit @draft} tables={tables}/>
      <footer>
        <button class="primary">"Save"</button>
        <button type="button" on.click={on.close()}>"Cancel"</button>
        <button
          type="button"
          class="ghost danger end"
          on.click={
            question = "Remove “{trigger.word}” from the tables?"
            if await dialog.confirm(question, accept: "Remove", is_destructive: true) {
              await Server.words.remove(@decision.seen)
              await on.close()
            }
          }
        >
          "Remove this word"
        </button>
      </footer>
    </form>
  </dialog.Dialog>
}

view WordFields(edit trigger: Draft<Trigger>, tables: List<LetterTable>) {
  <div class="pair">
    <Field label="Word" value={edit @trigger.word} required autofocus autocapitalize="off"/>
    <Field label="Meaning" value={edit @trigger.meaning}/>
  </div>
  <div class="pair">
    <label>
      "Triggers"
      <select value={edit @trigger.table_id}>
        for letters in tables { <option value={letters.id}>{letters.name}</option> }
        <option value="">"No change"</option>
      </select>
    </label>
    <Field
      label="Merged with Y or Yr"
      value={edit @trigger.with_article}
      placeholder="such as i'r"
    />
  </div>
  for i, _ in @trigger.variants key i {
    <div class="pair with-button">
      <Field
        label="Is written as"
        aria-label="Spelling {i + 1}"
        value={edit @trigger.variants[i].written}
        placeholder="such as ac"
      />
      <Field
        label="Before"
        aria-label="Before {i + 1}"
        value={edit @trigger.variants[i].before}
        placeholder="such as a e i"
      />
      <button
        type="button"
        class="ghost icon"
        aria-label="Remove spelling {i + 1}"
        on.click={_ = @trigger.variants.remove(i)}
      >
        <Icon name={icons.x}/>
      </button>
    </div>
  }
  <p>
    <button type="button" class="link" on.click={_ = @trigger.variants.add()}>
      "It's spelled differently before some letters"
    </button>
  </p>
}

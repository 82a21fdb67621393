// Where the editor enters or changes one table, and sees what that would do to the list.
import calls
import editing { Draft }
import icons { Icon }
import router
import widgets/dialog
import ../../share/letters { Change, LetterTable }
import ../../src/account
import ../../src/tables { Sheet }
import ./layout { Field, Shell, Welsh }

view NewTable() at "/tables/new" in Shell {
  live _allowed = await Server.account.check(:change_tables)
  var draft = Draft<Sheet>.blank()

  <title>"Add a table"</title>
  <h1>"Add a table"</h1>
  <form
    class="card short-form"
    edits={edit @draft}
    key={1}
    on.submit={
      _ = await Server.tables.add(form)
      router.push("/tables")
    }
  >
    <SheetFields sheet={edit @draft}/>
  </form>
}

view EditTable(id: Text) at "/tables/{id}/edit" in Shell {
  live sheet = await Server.tables.sheet(id)
  var draft = Draft.of(@sheet)

  <title>"Edit a table"</title>
  <header>
    <h1>"Edit “{@sheet.name}”"</h1>
    <RemoveTable letters={LetterTable { id, name: @sheet.name, changes: changes_in(@sheet) }}/>
  </header>
  <div class="form-and-preview">
    <form
      class="card"
      edits={edit @draft}
      key={id}
      on.submit={
        await Server.tables.update(id, form)
        router.push("/tables")
      }
    >
      <SheetFields sheet={edit @draft}/>
    </form>
    <aside class="stack">
      <h2>"What saving would change"</h2>
      if @draft.value() is some(edited) {
        <Effect id={id} changes={changes_in(edited)}/>
      } else {
        <p class="muted">"Finish each row to see."</p>
      }
    </aside>
  </div>
}

fn changes_in(sheet: Sheet) -> List<Change> {
  sheet.rows.map(row => Change { from: row.from, to: row.to })
}

view SheetFields(edit sheet: Draft<Sheet>) {
  <Field label="Name of the table" value={edit @sheet.name} required/>
  <p class="muted">
    "Leave the second box empty to drop a letter, or repeat the beginning to keep it."
  </p>
  <div class="stack" style.gap="0.4rem">
    for i, row in @sheet.rows {
      <div class="sheet-row">
        <div><input aria-label="Beginning {i + 1}" value={edit @sheet.rows[i].from} required/></div>
        <Icon name={icons.arrow_right}/>
        <div><input aria-label="Becomes {i + 1}" value={edit @sheet.rows[i].to}/></div>
        <small class="muted">{remark(row.from.text(), row.to.text())}</small>
        <button
          type="button"
          class="ghost icon"
          aria-label="Remove row {i + 1}"
          on.click={_ = @sheet.rows.remove(i)}
        >
          <Icon name={icons.x}/>
        </button>
      </div>
    }
  </div>
  <footer>
    <button class="primary">"Save"</button>
    <button type="button" on.click={router.push("/tables")}>"Cancel"</button>
    <button
      type="button"
      class="ghost end"
      on.click={@sheet.rows.add().id.set("{Random.below(1 << 50)}")}
    >
      <Icon name={icons.plus}/> "Add a row"
    </button>
  </footer>
}

fn remark(from: Str, to: Str) -> Text {
  if from.is_empty() { return "" }
  if to.is_empty() { return "is dropped" }
  if from.lower_ascii() == to.lower_ascii() { "stays" } else { "" }
}

view Effect(id: Text, changes: List<Change>) {
  live effect = Server.tables.effect(id, changes)

  if @effect is some(effect) {
    <p role="status">
      if effect.count == 0 {
        "No listed name would get a different form."
      } else {
        "{effect.count.with_noun("name", "names")} would get a different form."
      }
    </p>
    <ul class="list">
      for shift in effect.examples {
        <li>
          <div lang="cy">{shift.spelling}</div>
          <span>
            <del class="muted" lang="cy">{shift.was}</del> " "
            <Welsh form={shift.now} of={shift.spelling}/>
          </span>
        </li>
      }
    </ul>
    if effect.count > effect.examples.size {
      <p class="muted">"And {effect.count - effect.examples.size} more."</p>
    }
  }
}

view RemoveTable(letters: LetterTable) {
  live decision = calls.deciding_on(letters)

  <button
    class="ghost danger"
    on.click={
      if await dialog.confirm("Remove “{letters.name}”?", accept: "Remove", is_destructive: true) {
        await Server.tables.remove(@decision.seen)
        router.push("/tables")
      }
    }
  >
    "Remove this table"
  </button>
}

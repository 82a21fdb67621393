// The paper's tables and the words that trigger them, for everyone to read.
import icons { Icon }
import ../../share/letters { capitalized, Change, LetterTable }
import ../../share/triggers { Trigger }
import ../../src/account
import ../../src/standard
import ../../src/tables
import ./layout { Shell }
import ./word_dialog { EditWord, NewWord }

// The dialog that the editor has open.
type Editing = nothing | new_word(Text?) | word(Text)

view TablesScreen() at "/tables" in Shell {
  live me = await Server.account.me()
  live rulebook = await Server.tables.rulebook()
  live may_edit = @me.may.has(:change_tables)
  live plain_words = @rulebook.triggers.filter(it => it.table_id is none)
  var editing = Editing.nothing

  <title>"Tables"</title>
  <header>
    <hgroup>
      <h1>"Tables"</h1>
      <p>"Two letters are matched before one, and a name's own exception beats them all."</p>
    </hgroup>
    if @may_edit {
      <button on.click={@editing = :new_word(@rulebook.tables.first()?.id)}>"Add a word"</button>
      <a class="button" href="/tables/new">"Add a table"</a>
    }
  </header>
  if @rulebook.tables.is_empty() and @rulebook.triggers.is_empty() {
    <NoTables may_edit={@may_edit}/>
  }
  for letters in @rulebook.tables {
    <TableSection
      letters={letters}
      triggers={@rulebook.triggers.filter(it => it.table_id == letters.id)}
      may_edit={@may_edit}
      on.pick={@editing = :word(value)}
    />
  }
  if not @plain_words.is_empty() {
    <section aria-label="No change">
      <h2>"Words that change nothing"</h2>
      <Words triggers={@plain_words} may_edit={@may_edit} on.pick={@editing = :word(value)}/>
    </section>
  }
  match @editing {
    :nothing => {}
    :new_word(table_id) => <NewWord
      table_id={table_id}
      tables={@rulebook.tables}
      on.close={@editing = :nothing}
    />
    :word(word) => if @rulebook.trigger(word) is some(trigger) {
      <EditWord trigger={trigger} tables={@rulebook.tables} on.close={@editing = :nothing}/>
    }
  }
}

view NoTables(may_edit: Bool) {
  <div class="empty">
    <Icon name={icons.table_2}/>
    if may_edit {
      <p>"There are no tables yet. You can start from standard Welsh, and adjust it later."</p>
      <button class="primary" on.click={await Server.standard.load()}>
        "Load the standard tables"
      </button>
    } else {
      <p>"The editor hasn't entered any tables yet."</p>
    }
  </div>
}

view TableSection(letters: LetterTable, triggers: List<Trigger>, may_edit: Bool, on.pick: Text) {
  <section aria-label={letters.name}>
    <header>
      <h2>{letters.name}</h2>
      if may_edit {
        <a class="button ghost" href="/tables/{letters.id}/edit" aria-label="Edit {letters.name}">
          <Icon name={icons.pencil}/> "Edit"
        </a>
      }
    </header>
    <div class="table">
      <div>
        <h3>"Letter changes"</h3>
        if letters.changes.is_empty() { <p class="muted">"It has no rows yet."</p> }
        <ul class="changes">
          for change in letters.changes key change.from { <ChangeTile change={change}/> }
        </ul>
      </div>
      <div>
        <h3>"After these words"</h3>
        if triggers.is_empty() { <p class="muted">"No word triggers this table yet."</p> }
        <Words triggers={triggers} may_edit={may_edit} on.pick={on.pick(value)}/>
      </div>
    </div>
  </section>
}

view ChangeTile(change: Change) {
  <li class.stays={change.stays()}>
    {capitalized(change.from)}
    if change.stays() {
      <small>" stays"</small>
    } else if change.to.is_empty() {
      <small>" is dropped"</small>
    } else {
      <small>" → "</small>
      <mark>{capitalized(change.to)}</mark>
    }
  </li>
}

view Words(triggers: List<Trigger>, may_edit: Bool, on.pick: Text) {
  <ul class="words">
    for trigger in triggers key trigger.word {
      <li>
        <p>
          if may_edit {
            <button class="link" aria-label="Edit {trigger.word}" on.click={on.pick(trigger.word)}>
              <b lang="cy">{trigger.word}</b>
            </button>
          } else {
            <b lang="cy">{trigger.word}</b>
          }
          <span class="muted">" {trigger.meaning}"</span>
        </p>
        for i, variant in trigger.variants key i {
          <small>"{variant.written} before {variant.before.words().list().join(", ")}"</small>
        }
        if trigger.with_article is some(merged) { <small>"{merged} with the article"</small> }
      </li>
    }
  </ul>
}

// The first screen, where a writer picks a name and the word before it, and gets the phrase.
import calls
import icons { Icon }
import widgets/combobox
import ../../share/forms { advise, Rulebook }
import ../../share/spelling { search_key, search_texts }
import ../../share/triggers { word_key }
import ../../src/lookup
import ../../src/places { Listed }
import ../../src/tables
import ./explaining { reason_after }
import ./layout { copy_text, Shell, waiting }
import ./name_forms { WelshPhrase }
import ./name_screen { whereabouts }

// What's known of the place that has been picked. While it's `waiting` for the server, there's only
// the offer that was taken, and not even that if the place came from the address.
type Pick = nothing | waiting(offer: Listed?) | listed(Listed) | removed

// Follows the place with this id, which is "" for none.
helper picking(id: Text) {
  var offer: Listed? = none

  // An awaited query would keep its answer for the earlier place.
  live reply = Server.lookup.picked(id)

  // The reply is none until it has come, and then holds none if the name isn't listed.
  pub live pick = match @reply {
    _ if id.is_empty() => Pick.nothing
    none => Pick.waiting(if @offer?.id == id { @offer } else { none })
    some(none) => Pick.removed
    some(some(listed)) => Pick.listed(listed)
  }

  pub fn take_offer(listed: Listed?) { @offer = listed }
}

// An offer keeps the name in the box, but it may be out of date, so no phrase is made from it.
fn Pick.in_box(self) -> Listed? {
  if self is :waiting(offer) { offer } else { @confirmed() }
}

fn Pick.confirmed(self) -> Listed? {
  if self is :listed(listed) { listed } else { none }
}

// The name's id and the word are in the address, so an answer can be sent to a colleague.
view WriteScreen(edit name: Text = "", edit word: Text = "") at "/" in Shell {
  live rulebook = await Server.tables.rulebook()
  live place = picking(@name)
  live base_word = @rulebook.base_word(word_key(@word), @place.pick.confirmed()?.entry)

  <title>"Which form do I write?"</title>
  <hgroup>
    <h1>"Which form do I write?"</h1>
    <p>"Pick a place and the word that comes before it."</p>
  </hgroup>
  if @rulebook.triggers.is_empty() {
    <p class="alert warning">
      <span>"No words have been entered in " <a href="/tables">"the tables"</a> " yet."</span>
    </p>
  }
  <div class="asking">
    <NamePicker
      picked={@place.pick.in_box()}
      on.pick={
        @place.take_offer(value)
        @name = value?.id else ""
      }
    />
    <label>
      "Word before it"
      <input
        class="large"
        lang="cy"
        value={edit @word}
        placeholder="yn"
        autocomplete="off"
        autocapitalize="off"
      />
    </label>
  </div>
  <div class="answer" role="status">
    if @place.pick is :listed(listed) and not @base_word.is_empty() {
      <Answer listed={listed} word={@base_word} rulebook={@rulebook}/>
    } else if @place.pick is :listed(listed) {
      <p class="headline welsh" lang="cy">{listed.entry.spelling}</p>
      <p class="muted">"Now choose the word before it."</p>
    } else {
      <p class="headline welsh muted" lang="cy">"{@base_word} …"</p>
      <p class="muted">
        if @place.pick is :nothing {
          "Pick a place to see its form."
        } else if @place.pick is :waiting(_) {
          {waiting}
        } else {
          "That name is no longer on the list."
        }
      </p>
    }
  </div>
  <WordButtons rulebook={@rulebook} chosen={@base_word} on.pick={@word = value}/>
}

view NamePicker(picked: Listed?, on.pick: Listed?) {
  var typed: Text? = none  // It's none while the field shows the name that was picked.
  live text = @typed else Text(picked?.entry.spelling else "")
  live latest = Server.lookup.suggest(@text)
  live previous = calls.keep_previous(@latest)

  // While a reply is on its way, the earlier offers that still fit are shown. They can be clicked,
  // but Enter picks none of them, since the best may be missing.
  live is_waiting = @latest is none
  live keys = search_texts(@text).map(search_key)
  live options =
    (@previous.value else []).filter(it => @keys.any(key => it.entry.closeness(key) is not none))
  live list = combobox.choices(
    @options,
    mode: if @is_waiting { :suggest } else { :auto_highlight },
    on.pick: pick(value),
  )
  live no_options = if @is_waiting { "Looking…" } else { "No listed name matches" }

  fn pick(listed: Listed) {
    @typed = none
    on.pick(listed)
  }

  <label>
    "Place"
    <input
      class="large"
      type="text"
      role="combobox"
      aria-autocomplete="list"
      aria-expanded={@list.is_showing}
      aria-controls={@list.id}
      aria-activedescendant={@list.active_id}
      autocomplete="off"
      placeholder="Start typing a name"
      lang="cy"
      value={@text}
      on.input={
        @typed = value
        on.pick(none)
        @list.start_over()
      }
      on.keydown={if not (@is_waiting and event.key == "Enter") { _ = @list.press(event) }}
      on.click={@list.open()}
      on.blur={@list.close()}
    />
    <combobox.Listbox list={@list} no_options={if @text.is_empty() { "" } else { @no_options }}>
      view row(listed) {
        <span lang="cy">{listed.entry.spelling}</span>
        <small class="muted">" {whereabouts(listed.entry)}"</small>
      }
    </combobox.Listbox>
  </label>
}

view Answer(listed: Listed, word: Str, rulebook: Rulebook) {
  live entry = listed.entry
  live advice = advise(@entry, rulebook, word)
  live reason = @advice.form.reason

  <p class="headline"><WelshPhrase phrase={@advice.phrase} of={@entry.spelling}/></p>
  <p class="reason" class.warning={@reason.is_exception() or @reason is :unknown_word}>
    {reason_after(@reason, word, @entry, rulebook)}
  </p>
  if not @entry.note.is_empty() { <p class="note">{@entry.note}</p> }
  <div class="row">
    <button
      class="primary"
      on.click={await copy_text(@advice.phrase.text(), "Copied “{@advice.phrase.text()}”")}
    >
      <Icon name={icons.copy_icon}/> "Copy"
    </button>
    <a class="button ghost" href="/names/{listed.id}">"All its forms"</a>
  </div>
}

view WordButtons(rulebook: Rulebook, chosen: Str, on.pick: Text) {
  live groups = rulebook.tables.map(it => (Text(it.name), some(it.id))) + [("No change", none)]

  <div class="word-groups">
    for i, group in @groups key i {
      triggers = rulebook.triggers.filter(it => it.table_id == group.1)
      if triggers.is_empty() { continue }
      <div role="group" aria-label={group.0}>
        <small class="muted">{group.0}</small>
        <div class="row">
          for trigger in triggers key trigger.word {
            <button
              class="word"
              aria-label={trigger.word}
              aria-pressed={trigger.word == chosen}
              on.click={on.pick(trigger.word)}
            >
              <b lang="cy">{trigger.word}</b>
              <small>{trigger.meaning}</small>
            </button>
          }
        </div>
      </div>
    }
  </div>
}

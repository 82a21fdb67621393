// All the forms of one name, and its phrase after each word.
import ../../share/entries { Entry }
import ../../share/forms { advise, form_under, Rulebook }
import ../../share/triggers { Phrase }
import ./explaining { short_reason }
import ./layout { Welsh }

pub view NameForms(entry: Entry, rulebook: Rulebook) {
  live other_words = rulebook.words_for(entry).filter(word => rulebook.table_after(word) is none)

  <div class="forms">
    for letters in rulebook.tables {
      form = form_under(entry, letters)
      words = rulebook.triggers.filter(it => it.table_id == letters.id).map(it => Text(it.word))
      <div class="form" role="group" aria-label={letters.name}>
        <div class="form-head">
          <small class="muted">{letters.name}</small>
          <strong><Welsh form={form.text} of={entry.spelling}/></strong>
          <small class={if form.reason.is_exception() { "why warning" } else { "why muted" }}>
            {short_reason(form.reason)}
          </small>
        </div>
        <Phrases entry={entry} rulebook={rulebook} words={words}/>
      </div>
    }
    if not @other_words.is_empty() {
      <div class="form" role="group" aria-label="Other words">
        <div class="form-head"><small class="muted">"Other words"</small></div>
        <Phrases entry={entry} rulebook={rulebook} words={@other_words}/>
      </div>
    }
  </div>
}

view Phrases(entry: Entry, rulebook: Rulebook, words: List<Text>) {
  <ul class="phrases">
    for word in words {
      advice = advise(entry, rulebook, word)
      <li>
        <WelshPhrase phrase={advice.phrase} of={entry.spelling}/>
        if advice.form.reason is :word_exception {
          " " <span class="badge warning">"Exception"</span>
        }
      </li>
    }
  </ul>
}

pub view WelshPhrase(phrase: Phrase, of: Str) {
  <span class="phrase">
    <span class="welsh" lang="cy">"{phrase.lead} "</span>
    <Welsh form={phrase.name} of={of}/>
  </span>
}

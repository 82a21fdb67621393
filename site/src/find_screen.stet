// Where a writer types a form from an article, and sees each name that it could be.
import icons { Icon }
import ../../share/triggers { Phrase }
import ../../src/finding { Found, NearMiss, OtherNameMatch, Source, Typed }
import ../../src/places { Listed }
import ./layout { Shell, waiting, Welsh }
import ./name_forms { WelshPhrase }
import ./name_screen { Avoided, whereabouts }

view FindScreen(edit form: Text = "") at "/find" in Shell {
  // An awaited query would keep its answer for the earlier text.
  live found = Server.finding.find(Typed(@form.first_chars(200)))

  <title>"Which place is this?"</title>
  <hgroup>
    <h1>"Which place is this?"</h1>
    <p>"Type a name just as you found it, with the word before it if you like."</p>
  </hgroup>
  <input
    class="large"
    type="search"
    lang="cy"
    aria-label="The form that you found"
    placeholder="yng Nghaernarfon"
    autocomplete="off"
    autofocus
    value={edit @form}
  />
  if @form.is_blank() {
    <p class="muted">"Capitals, accents, hyphens and spaces make no difference."</p>
  } else {
    <p role="status">
      if @found is some(found) { {summary(found)} } else { {waiting} }
    </p>
  }
  if @found is some(found) { <Results found={found}/> }
}

fn summary(found: Found) -> Text {
  having = match found.sources.size {
    0 => Text("No listed name has this form.")
    1 => "One listed name has this form."
    else => "{found.sources.size} listed names have this form."
  }

  if found.renamed.is_empty() { return having }
  "{having} It's another name for {found.renamed.size.with_noun("place", "places")}."
}

view Results(found: Found) {
  if not found.sources.is_empty() {
    <ul class="sources">
      for source in found.sources key source.listed.id { <SourceCard source={source}/> }
    </ul>
  }
  if not found.renamed.is_empty() {
    <section>
      <h2>"It's another name for"</h2>
      <ul class="sources other-names">
        for place in found.renamed key place.listed.id { <OtherNameCard place={place}/> }
      </ul>
    </section>
  }
  if not found.near_misses.is_empty() {
    <section>
      <h2>"It may have meant"</h2>
      <ul class="list near">
        for miss in found.near_misses key miss.listed.id { <NearMissRow miss={miss}/> }
      </ul>
    </section>
  }
}

view SourceCard(source: Source) {
  live entry = source.listed.entry

  <li class="card">
    <CardHeading listed={source.listed}/>
    for i, route in source.routes key i {
      <div class="route">
        <p>
          <Welsh form={route.form} of={@entry.spelling}/> " "
          <span class="badge">{route.label}</span>
        </p>
        if not route.words.is_empty() {
          <small class="muted">"After " <span lang="cy">{route.words.join(", ")}</span></small>
        }
      </div>
    }
    match source.verdict {
      :no_word => {}
      :right(phrase) => <p class="verdict success">
        <Icon name={icons.check}/>
        <span><span class="welsh" lang="cy">{phrase.text()}</span> " is right for this name."</span>
      </p>
      :wrong(phrase) => <PaperWrites phrase={phrase} of={@entry.spelling}/>
    }
  </li>
}

view OtherNameCard(place: OtherNameMatch) {
  <li class="card">
    <CardHeading listed={place.listed}/>
    <p class="route">
      <span class="welsh">{place.other_name.text}</span> " is {place.other_name.kind.phrase}."
    </p>
    if place.phrase is some(phrase) {
      <PaperWrites phrase={phrase} of={place.listed.entry.spelling}/>
    }
  </li>
}

view CardHeading(listed: Listed) {
  <hgroup>
    <h2><a lang="cy" href="/names/{listed.id}">{listed.entry.spelling}</a></h2>
    <p>{whereabouts(listed.entry)}</p>
  </hgroup>
  <Avoided entry={listed.entry}/>
}

view PaperWrites(phrase: Phrase, of: Str) {
  <p class="verdict">
    <Icon name={icons.triangle_alert} class="warning"/>
    <span>"For this name, the paper writes " <WelshPhrase phrase={phrase} of={of}/> "."</span>
  </p>
}

view NearMissRow(miss: NearMiss) {
  <li>
    <div>
      <a class="welsh" lang="cy" href="/names/{miss.listed.id}">{miss.listed.entry.spelling}</a>
      <small>{whereabouts(miss.listed.entry)}</small>
    </div>
    if miss.is_overruled {
      <span class="warning">"A table would give this form, but the name has an exception."</span>
    }
  </li>
}

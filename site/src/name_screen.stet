// One name, with all of its forms.
import ../../share/entries { Entry }
import ../../share/forms { Rulebook }
import ../../src/account
import ../../src/history
import ../../src/places
import ../../src/proposal_lists
import ../../src/tables
import ./history_screen { Events }
import ./layout { Shell }
import ./name_forms { NameForms }
import ./proposal_card { ProposalCard }

view NameScreen(id: Text) at "/names/{id}" in Shell {
  live me = await Server.account.me()
  live place = await Server.places.one(id)
  live rulebook = await Server.tables.rulebook()
  live events = await Server.history.of_place(id)
  live entry = @place.entry

  <title>{@entry.spelling}</title>
  <header>
    <hgroup>
      <h1 lang="cy">{@entry.spelling}</h1>
      <p>{whereabouts(@entry)}</p>
    </hgroup>
    if @me.may.has(:change_name) {
      <a class="button" href="/names/{id}/edit">"Edit"</a>
    } else if @me.may.has(:propose) {
      <a class="button" href="/names/{id}/propose">"Propose a correction"</a>
    }
  </header>
  <Avoided entry={@entry}/>
  if not @entry.note.is_empty() { <p class="note">{@entry.note}</p> }
  if @me.may.has(:propose) { <WaitingProposals place_id={id} rulebook={@rulebook}/> }
  if @rulebook.tables.is_empty() {
    <p class="empty">"Its forms will be here once there are tables."</p>
  }
  <NameForms entry={@entry} rulebook={@rulebook}/>
  <section>
    <h2>"History"</h2>
    <Events events={@events} rulebook={@rulebook}/>
  </section>
}

view WaitingProposals(place_id: Text, rulebook: Rulebook) {
  live waiting = Server.proposal_lists.waiting(place_id)

  for proposal in @waiting else [] { <ProposalCard proposal={proposal} rulebook={rulebook}/> }
}

pub view Avoided(entry: Entry) {
  if not entry.avoided.is_empty() {
    <p class="avoided">
      <span class="muted">"To avoid: "</span>
      <span class="welsh" lang="cy">{entry.avoided_text()}</span>
    </p>
  }
}

pub fn whereabouts(entry: Entry) -> Text {
  english = if entry.english.is_empty() { "" } else { "{entry.english} in English" }
  [Text(entry.area), english].filter(part => not part.is_empty()).join(" · ")
}

// The proposals that are waiting or settled, and the form that makes one.
import calls
import editing { Draft }
import icons { Icon }
import router
import widgets/dialog
import widgets/tabs
import ../../src/account
import ../../src/places { Listed }
import ../../src/proposal_lists
import ../../src/proposals
import ../../src/tables
import ./entry_fields { EntryFields, EntryPreview }
import ./layout { Field, Shell }
import ./proposal_card { ProposalCard }

type Pile = waiting | settled

view ProposalsScreen(edit pile: Pile = :waiting) at "/proposals" in Shell {
  live waiting = await Server.proposal_lists.waiting(none)
  live settled = await Server.proposal_lists.settled()
  live rulebook = await Server.tables.rulebook()
  live shown = if @pile is :waiting { @waiting } else { @settled }

  <title>"Proposals"</title>
  <hgroup>
    <h1>"Proposals"</h1>
    <p>"Writers don't see a correction until the editor accepts it."</p>
  </hgroup>
  <tabs.Tabs
    id="piles"
    aria-label="Proposals"
    items={Pile.all}
    selected={@pile}
    on.select={@pile = value}
  >
    view label(tab) {
      if tab is :waiting { "Waiting ({@waiting.size})" } else { "Recently settled" }
    }
  </tabs.Tabs>
  <tabs.Panel id="piles" class="stack">
    if @shown.is_empty() {
      <div class="empty">
        <Icon name={icons.inbox}/>
        <p>
          if @pile is :waiting { "Nothing is waiting." } else { "Nothing has been settled yet." }
          " A volunteer proposes a correction from a name's own page."
        </p>
      </div>
    }
    for proposal in @shown { <ProposalCard proposal={proposal} rulebook={@rulebook}/> }
  </tabs.Panel>
}

view ProposeScreen(id: Text) at "/names/{id}/propose" in Shell {
  live _allowed = await Server.account.check(:propose)
  live place = await Server.places.one(id)
  live rulebook = await Server.tables.rulebook()
  var draft = Draft.of(@place.entry)
  var is_removing = false

  <title>"Correct {@place.entry.spelling}"</title>
  <header>
    <hgroup>
      <h1>"Correct {@place.entry.spelling}"</h1>
      <p>"The list stays as it is until the editor accepts this."</p>
    </hgroup>
    <button class="ghost danger" on.click={@is_removing = true}>"Propose removing it"</button>
  </header>
  <div class="form-and-preview">
    <form
      class="card"
      edits={edit @draft}
      key={id}
      on.submit={
        await Server.proposals.propose(id, form)
        form.reset()
        router.push("/names/{id}")
      }
    >
      <EntryFields entry={edit @draft} rulebook={@rulebook} listed_as={@place.entry.spelling}/>
      <Field label="Your reason" name="reason" placeholder="A source, or how local people say it"/>
      <footer>
        <button class="primary">"Send to the editor"</button>
        <button type="button" on.click={router.push("/names/{id}")}>"Cancel"</button>
      </footer>
    </form>
    <EntryPreview typed={@draft.value()} rulebook={@rulebook}/>
  </div>
  if @is_removing {
    <RemovalDialog place={@place} on.close={@is_removing = false}/>
  }
}

view RemovalDialog(place: Listed, on.close) {
  live decision = calls.deciding_on(place)

  <dialog.Dialog aria-label="Propose a removal" on.close={on.close()}>
    <h2>"Remove {place.entry.spelling}?"</h2>
    <form
      on.submit={
        await Server.proposals.propose_removal(@decision.seen, form)
        router.push("/names/{place.id}")
      }
    >
      <Field label="Why should it go?" name="reason" autofocus/>
      <footer>
        <button class="primary">"Propose its removal"</button>
        <button type="button" on.click={on.close()}>"Cancel"</button>
      </footer>
    </form>
  </dialog.Dialog>
}

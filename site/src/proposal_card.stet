// One proposal, with the buttons that this person may use on it.
import calls
import widgets/relative_time { RelativeTime }
import widgets/toasts
import ../../share/entries { Entry }
import ../../share/forms { form_under, Rulebook }
import ../../src/places { Namesake }
import ../../src/proposal_lists { Outcome, ShownProposal }
import ../../src/proposals
import ./differences { Differences }
import ./layout { Field, Welsh }

pub view ProposalCard(proposal: ShownProposal, rulebook: Rulebook) {
  entry = proposal.was else proposal.now else return

  <article class="card proposal">
    <div class="row">
      <h3 lang="cy">
        if proposal.decision.current is none {
          {entry.spelling}
        } else {
          <a href="/names/{proposal.place_id}">{entry.spelling}</a>
        }
      </h3>
      <span class="muted">{entry.area}</span>
      if proposal.was is none { <span class="badge">"New entry"</span> }
      <small class="muted end">
        "Proposed by {proposal.author}, " <RelativeTime at={proposal.at} is_past={true}/>
      </small>
    </div>
    if proposal.now is some(now) {
      <Differences was={proposal.was} now={now} rulebook={rulebook}/>
      if proposal.outcome is none and proposal.obstacle is none {
        <NewForms entry={now} rulebook={rulebook}/>
      }
    } else {
      <p class="danger">"Remove this name from the list."</p>
    }
    if proposal.was is none and proposal.outcome is none {
      <Namesakes namesakes={proposal.decision.namesakes}/>
    }
    if not proposal.reason.is_empty() { <p class="note">{proposal.reason}</p> }
    if proposal.obstacle is some(obstacle) {
      <p class="alert warning">"It can't be accepted. {obstacle}"</p>
    } else if proposal.is_merged {
      <p class="alert">
        "The name has changed in other ways since this was proposed. Those changes stay."
      </p>
    }
    if proposal.outcome is some(outcome) {
      <Settled outcome={outcome}/>
    } else {
      <Buttons proposal={proposal}/>
    }
  </article>
}

view NewForms(entry: Entry, rulebook: Rulebook) {
  if not rulebook.tables.is_empty() {
    <div class="new-forms">
      <small class="muted">"If accepted"</small>
      <div class="row">
        for letters in rulebook.tables {
          <span>
            <small class="muted">"{letters.name} "</small>
            <Welsh form={form_under(entry, letters).text} of={entry.spelling}/>
          </span>
        }
      </div>
    </div>
  }
}

view Namesakes(namesakes: List<Namesake>) {
  <div class="namesakes">
    <small class="muted">"Already listed"</small>
    <div class="row">
      if namesakes.is_empty() { <span>"No place has this name any more."</span> }
      for place in namesakes {
        <span>
          <a class="welsh" lang="cy" href="/names/{place.id}">{place.spelling}</a>
          if not place.area.is_empty() { " ({place.area})" }
          if place.other_name is some(other) { " has {other.text} as {other.kind.phrase}" }
        </span>
      }
    </div>
  </div>
}

view Settled(outcome: Outcome) {
  <p class="outcome">
    match outcome.status {
      :accepted => <span class="badge success">"Accepted"</span>
      :declined => <span class="badge danger">"Declined"</span>
      :withdrawn => <span class="badge">"Withdrawn"</span>
    }
    " by {outcome.by}"
    if not outcome.reply.is_empty() { ": “{outcome.reply}”" }
  </p>
}

view Buttons(proposal: ShownProposal) {
  live decision = calls.deciding_on(proposal.decision)
  var is_declining = false

  if @is_declining {
    <form on.submit={await Server.proposals.decline(proposal.id, form)}>
      <Field label="A reply to {proposal.author}, if you like" name="reply" autofocus/>
      <div class="row">
        <button class="danger">"Decline it"</button>
        <button type="button" on.click={@is_declining = false}>"Cancel"</button>
      </div>
    </form>
  } else {
    <div class="row">
      if proposal.may_decide {
        <button
          class="primary"
          disabled={proposal.obstacle is not none}
          on.click={
            notice = if proposal.was is none {
              "The new entry has been listed."
            } else {
              "The list has been corrected."
            }
            await Server.proposals.accept(@decision.seen)
            toasts.show(notice, kind: :success)
          }
        >
          "Accept"
        </button>
        <button on.click={@is_declining = true}>"Decline"</button>
      } else {
        <span class="status warning">"Waiting for the editor"</span>
      }
      if proposal.may_withdraw {
        <button class="ghost end" on.click={await Server.proposals.withdraw(proposal.id)}>
          "Withdraw"
        </button>
      }
    </div>
  }
}

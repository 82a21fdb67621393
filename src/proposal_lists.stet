// The proposals, as volunteers and the editor see them.
import server/backend { User }
import ../share/entries { Entry }
import ./access { ProposalRow }
import ./account
import ./proposals { Decision, decision_on, if_accepted }
import ./state { State, Status }

pub data Outcome { status: Status, by: Text, at: Moment, reply: Text }

// `was` and `now` are the entry before and after the correction. `was` is none for a new entry, and
// `now` for a removal.
pub data ShownProposal {
  key id: Text,
  decision: Decision,
  place_id: Text,
  author: Text,
  at: Moment,
  reason: Text,
  was: Entry?,
  now: Entry?,
  outcome: Outcome?,
  is_merged: Bool = false,  // The name has changed in other ways since this was proposed.
  obstacle: Text? = none,   // Why it can't be accepted.
  may_decide: Bool = false,
  may_withdraw: Bool = false,
}

// The oldest come first. With a `place_id`, they're only those for that place.
export query waiting(user: User, db: State, place_id: Text?) -> List<ShownProposal> {
  rows = access.waiting_proposals(db, user)
  wanted = rows.filter(row => place_id is none or row.proposal.correction.place_id == place_id)
  wanted.map(row => shown_waiting(db, user, row))
}

export query waiting_count(user: User, db: State) -> Int { access.waiting_proposals(db, user).size }

// The ones that were settled last come first.
export query settled(user: User, db: State) -> List<ShownProposal> {
  access.settled_proposals(db, user, limit: 50).map(row => shown(db, row))
}

// This shows what accepting would do to the entry as it is now.
fn shown_waiting(db: State, user: User, row: ProposalRow) -> ShownProposal {
  var proposal = shown(db, row)
  proposal.may_decide = access.allowed(user).has(:decide)
  proposal.may_withdraw = access.is_author(user.id, row)
  proposal.now = if_accepted(db, row.id, row.proposal.correction) catch refusal {
    proposal.obstacle = refusal.message
    return proposal
  }

  if proposal.decision.current is some(current) and current != proposal.was {
    proposal.was = current
    proposal.is_merged = true
  }

  proposal
}

fn shown(db: State, row: ProposalRow) -> ShownProposal {
  correction = row.proposal.correction
  ShownProposal {
    id: row.id,
    decision: decision_on(db, row.id, correction),
    place_id: correction.place_id,
    author: account.name_of(db, row.author_id),
    at: correction.at,
    reason: correction.reason.trim(),
    was: correction.was,
    now: correction.wanted,
    outcome: row.proposal.settlement.map(it => {
      Outcome {
        status: it.status,
        by: account.name_of(db, it.by_id),
        at: it.at,
        reply: it.reply.trim(),
      }
    }),
  }
}

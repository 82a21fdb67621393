// Proves that nothing which a writer can read depends on a proposal. Nothing calls this code.
import calls { CallError }
import error
import extra/data_table { Query, ServerPage }
import server/backend { User }
import server/private_rows { Private }
import ../share/forms { Rulebook }
import ../share/letters { Change }
import ../share/reports { Report }
import ./account
import ./finding
import ./history
import ./lookup
import ./places { Listed }
import ./proofreading
import ./proposal_lists { ShownProposal }
import ./roles { Role }
import ./state { Proposal, State }
import ./tables

// Every query that's given the State, with its arguments. Add a case for each new one.
pub type Read =
  | me
  | find(finding.Typed)
  | history_of(Text)
  | recent(Text?)
  | suggest(Text)
  | picked(Text)
  | one(Text)
  | list(Query)
  | report(proofreading.Article)
  | waiting(Text?)
  | waiting_count
  | settled
  | rulebook
  | sheet(Text)
  | effect(Text, List<Change>)

type Reply =
  | me(account.Me)
  | found(finding.Found)
  | events(List<history.ShownEvent>)
  | event_page(history.EventPage)
  | names(List<Listed>)
  | name(Listed?)
  | rows(ServerPage<places.NameRow>)
  | report(Report)
  | proposals(List<ShownProposal>)
  | count(Int)
  | rulebook(Rulebook)
  | sheet(tables.Sheet)
  | effect(tables.Effect)
  | refused(CallError)
  | failed(error.Error)

fn answer(user: User, db: State, asked: Read) -> Reply {
  match asked {
    :me => :me(account.me(user, db))
    :find(typed) => :found(finding.find(user, db, typed))
    :history_of(id) => :events(history.of_place(user, db, id))
    :recent(before) => :event_page(history.recent(user, db, before))
    :suggest(typed) => :names(lookup.suggest(user, db, typed))
    :picked(id) => :name(lookup.picked(user, db, id))
    :one(id) => :name(places.one(user, db, id))
    :list(query) => :rows(places.list(user, db, query))
    :report(article) => :report(proofreading.report(user, db, article))
    :waiting(place_id) => :proposals(proposal_lists.waiting(user, db, place_id))
    :waiting_count => :count(proposal_lists.waiting_count(user, db))
    :settled => :proposals(proposal_lists.settled(user, db))
    :rulebook => :rulebook(tables.rulebook(user, db))
    :sheet(id) => :sheet(tables.sheet(user, db, id))
    :effect(id, changes) => :effect(tables.effect(user, db, id, changes))
  }
}

fn reply_to(user: User, db: State, asked: Read) -> Reply {
  answer(user, db, asked) catch failure {
    match failure {
      CallError(refusal) => :refused(refusal)
      error.Error(cause) => :failed(cause)
    }
  }
}

// Adding, changing or removing any proposal makes no difference to a writer's reply or refusal.
pub fn no_proposal_shows(
  edit db: State,
  user: User,
  asked: Read,
  id: Text,
  proposal: Private<Proposal>?,
) -> ProofOnly<Bool> fails nothing {
  claim result

  if user.role >= Role.volunteer.rank() { return proof_only(true) }
  before = reply_to(user, db, asked)
  if proposal is some(row) { db.proposals.put(id, row) } else { db.proposals.remove(id) }
  proof_only(identical(before, reply_to(user, db, asked)))
}

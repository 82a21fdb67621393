// Who may see and do what. Queries and mutations get their rows from these functions, and don't
// test the user themselves.
import calls
import server/backend { User }
import server/private_rows { Private }
import server/store
import ../share/entries { Entry }
import ../share/forms { Rulebook }
import ../share/spelling
import ../share/triggers { Trigger }
import ./roles
import ./roles { Role }
import ./state { Correction, Event, Place, Proposal, SavedTable, State }

pub type Action =
  | add_name
  | add_namesake
  | propose
  | decide
  | change_name
  | put_back
  | change_tables
  | manage_people

// Says why a role may not do something, or none if it may. The first row that matches wins.
table refusal(role: Role, action: Action) -> Str? {
  :editor    | _                     => none
  :volunteer | :add_name or :propose => none
  _          | :add_name             => "Only volunteers can add names. Ask the editor to make you one."
  _          | :add_namesake         => "Only the editor can list a name a second time."
  _          | :propose              => "Only volunteers can propose corrections, or read them."
  _          | :decide               => "Only the editor can accept or decline a proposal."
  _          | :change_name          => "Only the editor can change a listed name."
  _          | :put_back             => "Only the editor can put a name back."
  _          | :change_tables        => "Only the editor can change the tables."
  _          | :manage_people        => "Only the editor can manage people."
}

pub fn may(rank: Int, action: Action) -> Bool { refusal(roles.with_rank(rank), action) is none }

// The page asks for this, so that it offers only what the server would allow.
pub fn allowed(user: User) -> List<Action> { Action.all.filter(action => may(user.role, action)) }

// A mutation passes `tx.role`, which is the rank that `State.rules` goes by.
pub fn permit(rank: Int, action: Action) {
  if refusal(roles.with_rank(rank), action) is some(reason) { fail calls.forbidden(reason) }
}

// ## The list
// Everyone who is signed in may read it, which taking a User shows.

pub fn places(db: State, _user: User) -> List<(Text, Place)> { db.places.all().to_list() }

pub fn find_place(db: State, _user: User, id: Str) -> Place? { db.places.get(id) }

pub fn place(db: State, user: User, id: Str) -> Place {
  find_place(db, user, id) else fail calls.not_found("That name is no longer on the list.")
}

pub fn place_to_change(db: State, rank: Int, id: Str) -> Place {
  permit(rank, :change_name)
  db.places.get(id) else fail calls.not_found("That name is no longer on the list.")
}

// The entry that this line of the history took off the list, unless that has been undone.
pub fn entry_to_put_back(db: State, rank: Int, id: Str, removal_id: Str) -> Entry {
  permit(rank, :put_back)
  removal = db.history.get((id, removal_id)) else fail calls.not_found()
  (some(entry), none) = (removal.was, removal.now) else fail calls.not_found()
  if db.places.has(id) {
    fail calls.invalid("{entry.spelling} has already been put back.")
  }

  if db.last_change(id)?.0 != removal_id {
    fail calls.invalid("{entry.spelling} has already been put back, and was then removed again.")
  }

  entry
}

pub fn history_of(db: State, _user: User, place_id: Str) -> List<((Text, Text), Event)> {
  db.history.all().under(place_id).to_list()
}

pub fn recent_history(
  db: State,
  _user: User,
  cursor: Str,
  size: Int,
) -> store.Page<((Text, Text), Event)> {
  newest_first = db.history.all_by(it => it.order).reversed()
  newest_first.page(cursor, size, (key, event) => some((copy key, copy event)))
}

// ## The tables

pub fn rulebook(db: State, _user: User) -> Rulebook {
  // The Write screen and the searches are given every saved table and word, and no others.
  claim result.tables == db.tables.entries().map(((id, saved)) => saved.with_id(id))
  claim is_permutation(result.triggers, db.triggers.entries().map(((_, saved)) => saved.trigger))

  Rulebook {
    tables: db.tables.all().to_list().map(((id, saved)) => saved.with_id(id)),
    triggers: db.triggers.all()
      .to_list()
      .map(((_, saved)) => saved.trigger)
      .sorted_by(it => spelling.sort_key(it.word)),
  }
}

pub fn table_to_change(db: State, rank: Int, id: Str) -> SavedTable {
  permit(rank, :change_tables)
  db.tables.get(id) else fail calls.not_found("That table has been removed.")
}

pub fn trigger_to_change(db: State, rank: Int, word: Str) -> Trigger {
  permit(rank, :change_tables)
  db.triggers.get(word)?.trigger else fail calls.not_found("That word is no longer in the tables.")
}

// ## Proposals
// Writers never see one, so that a spelling which hasn't been agreed can't get into the paper.

pub data ProposalRow { id: Text, author_id: Text, proposal: Proposal }

// This is the only way for a query or a mutation to look inside a proposal.
pub fn open_proposal(rank: Int, id: Str, stored: Private<Proposal>) -> ProposalRow {
  claim if succeeds { rank >= Role.volunteer.rank() }

  permit(rank, :propose)
  proposal = stored.read(private_rows.read_as(stored.owner)) else panic("that's its owner")
  ProposalRow { id, author_id: stored.owner, proposal }
}

pub fn waiting_proposals(db: State, user: User) -> List<ProposalRow> {
  permit(user.role, :propose)
  rows = db.proposals.all_by(it => it.waiting).to_list()
  rows.map(((id, stored)) => open_proposal(user.role, id, stored))
}

pub fn settled_proposals(db: State, user: User, limit: Size) -> List<ProposalRow> {
  permit(user.role, :propose)
  rows = db.proposals.all_by(it => it.settled).reversed().limit(limit).to_list()
  rows.map(((id, stored)) => open_proposal(user.role, id, stored))
}

pub fn is_author(user_id: Str, row: ProposalRow) -> Bool { row.author_id == user_id }

// Gives its author's id, and what they asked for.
pub fn proposal_to_decide(db: State, rank: Int, id: Str) -> (Text, Correction) {
  permit(rank, :decide)
  row = waiting_proposal(db, rank, id)
  (row.author_id, row.proposal.correction)
}

pub fn proposal_to_withdraw(db: State, rank: Int, user_id: Str, id: Str) -> Correction {
  row = waiting_proposal(db, rank, id)
  if not is_author(user_id, row) {
    fail calls.forbidden("Only its author can withdraw a proposal.")
  }

  row.proposal.correction
}

fn waiting_proposal(db: State, rank: Int, id: Str) -> ProposalRow {
  permit(rank, :propose)
  row = open_proposal(rank, id, db.proposals.get(id) else fail calls.not_found())
  if row.proposal.settlement is some(settlement) {
    fail calls.invalid("That proposal has already been {settlement.status.name}.")
  }

  row
}

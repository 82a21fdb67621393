// Made-up changes and proposals from every role, against a plain model of the list and its history.
import calls { Edit, ExportCall, Seen }
import server/scenarios { kill, start, TestClient }
import ../share/entries { Entry, Spelling }
import ./account { joined, signed_in }
import ./history
import ./lookup
import ./main { play }
import ./people { volunteer }
import ./places { Listed }
import ./proposal_lists
import ./proposals { Decision }

// Wyn is a writer, and Mair and Huw are volunteers.
type Person = editor | mair | huw | wyn

table Name | text: Spelling {
  conwy    | "Conwy"
  conway   | "Conway"
  bangor   | "Bangor"
  y_bangor | "Y Bangor"
}

type Area = none_given | arfon | llyn

// Each gives one part of an entry a value, but for `avoid`, which adds a spelling or takes it away.
type Part =
  | spelling(Name)
  | area(Area)
  | note(Area)
  | never_changes(Bool)
  | english(Name)
  | avoid(Name)

// A number picks one of the places, the proposals or the removals that there have been.
type Request =
  | add(Person, Name, Area)
  | update(Person, u8, Part)
  | try_and_go_back(u8, Part)
  | remove(Person, u8)
  | put_back(Person, u8)
  | remove_and_put_back(u8)
  | propose(Person, u8, Part, Part)
  | propose_removal(Person, u8)
  | accept(Person, u8)
  | decline(Person, u8)
  | withdraw(Person, u8)
  | restart

type Requests = List<Request> where 12 <= it.size <= 24

// A line's `step` is the number of the request that made it, and so is a proposal's.
data Line { step: Int, by: Person, proposer: Person?, was: Entry?, now: Entry? }
data ModelPlace { id: Text, entry: Entry?, lines: List<Line> = [] }

data Asked {
  id: Text,
  step: Int,
  by: Person,
  place: Int,
  was: Entry?,
  wanted: Entry?,
  is_waiting: Bool = true,
}

data Model {
  clients: List<TestClient>,
  step: Int = 0,
  places: List<ModelPlace> = [],
  proposals: List<Asked> = [],
}

// So that there's something to correct and to decide from the first request.
const opening: List<Request> = [
  :add(:mair, :conway, :none_given),
  :propose(:mair, 0, :spelling(:conwy), :spelling(:conwy)),
  :propose(:huw, 0, :area(:arfon), :area(:arfon)),
  :add(:huw, :conway, :llyn),
]

test "the list, its history and its proposals agree with a plain model" (requests: Requests)
    with scenarios {
  set_time_limit(2m)
  play(() => {
    var model = Model {
      clients: [signed_in("editor"), volunteer("mair"), volunteer("huw"), joined("wyn")],
    }

    for request in opening + requests {
      model.take_step(request)
      model.compare()
    }
  })
}

fn Model.compare(self) {
  writer = @clients[Int(Person.wyn)]
  for place in @places {
    expect writer.send(Server.lookup.picked(place.id))?.entry == place.entry
    events = writer.send(Server.history.of_place(place.id)).reversed()
    expect events.map(it => (it.by, it.proposer, it.was, it.now))
      == place.lines.map(it => (shown(it.by), it.proposer.map(shown), it.was, it.now))
    expect events.all(it => not it.may_put_back)
    for i, event in @clients[0].send(Server.history.of_place(place.id)).reversed() {
      expect event.is_put_back == (i > 0 and place.lines[i - 1].now is none)
      expect event.may_put_back == (place.entry is none and i == place.lines.size - 1)
    }
  }

  waiting = @clients[Int(Person.huw)].send(Server.proposal_lists.waiting(none))
  expect waiting.map(it => (it.id, it.author, it.obstacle is none))
    == @proposals
      .filter(it => it.is_waiting)
      .map(it => (it.id, shown(it.by), @outcome(it) is not none))
}

fn shown(person: Person) -> Text {
  if person is :editor { "The editor" } else { person.name }
}

// A caller who may not is refused for that, whatever they ask.
fn Model.send<T: Owned>(
  self,
  person: Person,
  call: ExportCall<T>,
  may: Bool,
  is_valid: Bool,
) -> Bool {
  status = @clients[Int(person)].post_call(call).status()
  expect status == if not may { 403 } else if is_valid { 200 } else { 400 }
  may and is_valid
}

fn Model.take_step(edit self, request: Request) {
  @step += 1
  match request {
    :add(by, name, area) => {
      entry = Entry { spelling: name.text, area: area.text() }
      if not @send(by, Server.places.add(entry), by != :wyn, @can_list(entry, @places.size)) {
        return
      }

      if by != :editor and @has_name(entry.spelling) {
        waiting = @clients[0].send(Server.proposal_lists.waiting(none))
        @places.push(ModelPlace { id: (waiting.last() else never).place_id, entry: none })
        @ask(by, @places.size - 1, none, entry)
        return
      }

      id = copy @clients[0].send(Server.history.recent(none)).events[0].place_id
      @places.push(ModelPlace { id, entry: none })
      @relist(@places.size - 1, entry, by)
    }
    :update(by, pick, part) => {
      (at, was) = @listed(pick) else return
      @update(by, at, part.set_in(was))
    }
    :try_and_go_back(pick, part) => {
      (at, was) = @listed(pick) else return
      @update(:editor, at, part.set_in(was))
      @update(:editor, at, was)
    }
    :remove(by, pick) => {
      (at, entry) = @listed(pick) else return
      call = Server.places.remove(Seen.of(Listed { id: @places[at].id, entry }))
      if @send(by, call, by == :editor, true) { @relist(at, none, by) }
    }
    :put_back(by, pick) => {
      var removals = List<(Int, Int)>()
      for at, place in @places {
        for i, line in place.lines {
          if line.now is none { removals.push((at, i)) }
        }
      }

      if removals.is_empty() { return }
      (at, line) = removals[Int(pick) % removals.size]
      @put_back(by, at, line)
    }
    :remove_and_put_back(pick) => {
      (at, _) = @listed(pick) else return
      @take_step(:remove(:editor, pick))
      @compare()
      @put_back(:editor, at, @places[at].lines.size - 1)
    }
    :propose(by, pick, first, second) => {
      (at, was) = @listed(pick) else return
      wanted = second.set_in(first.set_in(was))
      call = Server.proposals.propose(@places[at].id, Edit.of(was, wanted), "")
      is_valid = wanted != was and @can_list(wanted, at)
      if @send(by, call, by != :wyn, is_valid) { @ask(by, at, was, wanted) }
    }
    :propose_removal(by, pick) => {
      (at, entry) = @listed(pick) else return
      call = Server.proposals.propose_removal(Seen.of(Listed { id: @places[at].id, entry }), "")
      if @send(by, call, by != :wyn, true) { @ask(by, at, entry, none) }
    }
    :accept(by, pick) => {
      asked = copy @proposals[Int(pick) % @proposals.size]
      cards = @clients[0].send(Server.proposal_lists.waiting(@places[asked.place].id))
      decision = Decision {
        proposal_id: asked.id,
        current: @places[asked.place].entry,
        namesakes: cards.first_where(it => it.id == asked.id)?.decision.namesakes else [],
      }

      (call, outcome) = (Server.proposals.accept(Seen.of(decision)), @outcome(asked))
      if not @send(by, call, by == :editor, asked.is_waiting and outcome is not none) { return }
      @relist(asked.place, (outcome else never).entry, by, proposer: asked.by)
      @settle(pick)
    }
    :decline(by, pick) => {
      asked = copy @proposals[Int(pick) % @proposals.size]
      call = Server.proposals.decline(asked.id, "")
      if @send(by, call, by == :editor, asked.is_waiting) { @settle(pick) }
    }
    :withdraw(by, pick) => {
      asked = copy @proposals[Int(pick) % @proposals.size]
      may = by != :wyn and (by == asked.by or not asked.is_waiting)
      if @send(by, Server.proposals.withdraw(asked.id), may, asked.is_waiting) { @settle(pick) }
    }
    :restart => {
      kill()
      start([])
    }
  }
}

fn Model.update(edit self, by: Person, at: Int, entry: Entry) {
  call = Server.places.update(@places[at].id, Edit.of(@places[at].entry else never, entry))
  if @send(by, call, by == :editor, @can_list(entry, at)) { @relist(at, entry, by) }
}

// Any line after a removal means that it has been undone.
fn Model.put_back(edit self, by: Person, at: Int, line: Int) {
  place = copy @places[at]
  entry = place.lines[line].was else never
  events = @clients[0].send(Server.history.of_place(place.id)).reversed()
  call = Server.places.put_back(place.id, events[line].id)
  is_valid = line == place.lines.size - 1 and @can_list(entry, at)
  if @send(by, call, by == :editor, is_valid) { @relist(at, entry, by) }
}

fn Area.text(self) -> Text {
  if self is :none_given { "" } else { @name }
}

fn Part.set_in(self, entry: Entry) -> Entry {
  match self {
    :spelling(name) => Entry { ..entry, spelling: name.text }
    :area(area) => Entry { ..entry, area: area.text() }
    :note(area) => Entry { ..entry, note: area.text() }
    :never_changes(never_changes) => Entry { ..entry, never_changes }
    :english(name) => Entry { ..entry, english: name.text }
    :avoid(name) if entry.avoided.has(name.text) => {
      Entry { ..entry, avoided: entry.avoided.filter(it => it != name.text) }
    }
    :avoid(name) => Entry { ..entry, avoided: entry.avoided + [Spelling(name.text)] }
  }
}

fn Model.listed(self, pick: u8) -> (Int, Entry)? {
  at = Int(pick) % @places.size
  (at, try @places[at].entry)
}

// A place has it as its name, as its English name or as a spelling to avoid.
fn Model.has_name(self, name: Str) -> Bool {
  @places.filter_map(it => it.entry).any(entry => {
    names = [Text(entry.spelling), Text(entry.english)] + entry.avoided.map(it => Text(it))
    names.any(it => it.trim_prefix("Y ") == name.trim_prefix("Y "))
  })
}

// Its spellings all differ, and no other place has this name and area.
fn Model.can_list(self, entry: Entry, at: Int) -> Bool {
  spellings = (entry.avoided + [entry.spelling]).map(it => Text(it.trim_prefix("Y ")))
  if Set.of(spellings).size < spellings.size { return false }
  every i, other in @places {
    i == at or other.entry?.spelling != entry.spelling or other.entry?.area != entry.area
  }
}

fn Model.relist(edit self, at: Int, now: Entry?, by: Person, proposer: Person? = none) {
  edit place = @places[at]
  if place.entry != now {
    place.lines.push(Line { step: @step, by, proposer, was: place.entry, now })
  }

  place.entry = now
}

fn Model.ask(edit self, by: Person, place: Int, was: Entry?, wanted: Entry?) {
  id = copy (@clients[0].send(Server.proposal_lists.waiting(none)).last() else never).id
  @proposals.push(Asked { id, step: @step, by, place, was, wanted })
}

fn Model.settle(edit self, pick: u8) { @proposals[Int(pick) % @proposals.size].is_waiting = false }

data Outcome { entry: Entry? }

// What accepting it would leave on the list. It's none if it can't be accepted.
fn Model.outcome(self, asked: Asked) -> Outcome? {
  was = asked.was else {
    is_overtaken = @places.flat_map(it => it.lines).any(line => {
      line.step > asked.step
        and line.now?.spelling == asked.wanted?.spelling
        and line.now?.area == asked.wanted?.area
    })

    return if is_overtaken { none } else { Outcome { entry: asked.wanted } }
  }

  later = @places[asked.place].lines.filter(it => it.step > asked.step)
  if later.any(it => it.now is none) { return none }
  since = later.filter_map(it => it.now)
  wanted = asked.wanted else return if since.is_empty() { Outcome { entry: none } } else { none }
  entry = Entry {
    spelling: try settled_part(was.spelling, wanted.spelling, since.map(it => it.spelling)),
    area: try settled_part(was.area, wanted.area, since.map(it => it.area)),
    note: try settled_part(was.note, wanted.note, since.map(it => it.note)),
    english: try settled_part(was.english, wanted.english, since.map(it => it.english)),
    avoided: try settled_part(was.avoided, wanted.avoided, since.map(it => it.avoided)),
    never_changes: try settled_part(
      was.never_changes,
      wanted.never_changes,
      since.map(it => it.never_changes),
    ),
  }

  if wanted.never_changes != was.never_changes and entry.spelling != wanted.spelling { return none }
  if @can_list(entry, asked.place) { Outcome { entry } } else { none }
}

// `since` is the value that a part had after each later change to its entry.
fn settled_part<T: Equal + Copy + Owned>(was: T, wanted: T, since: [T]) -> T? {
  if since.all(value => value == was) { return copy wanted }
  latest = since.last() else never
  if wanted == was or wanted == latest { copy latest } else { none }
}

// Made-up requests for the tables and their words, from every kind of caller, against a plain
// model.
import calls { Edit, ExportCall, Seen }
import server/scenarios { anonymous, TestClient }
import ../share/forms { Rulebook }
import ../share/letters { Change, LetterTable }
import ../share/triggers { Trigger }
import ./account { joined, signed_in }
import ./helpers/drawn_paper { DrawnRow, DrawnTrigger, TableId }
import ./helpers/requests { remove_word, table_named }
import ./main { play }
import ./people { invited, volunteer }
import ./tables { Sheet, SheetRow }
import ./words

data DrawnSheet { name: TableId, rows: List<DrawnRow> where it.size <= 3 }

// A number picks one of the tables or words that there are.
type Request =
  | add_table(DrawnSheet)
  | update_table(u8, DrawnSheet)
  | remove_table(u8)
  | add_word(DrawnTrigger)
  | update_word(u8, DrawnTrigger)
  | remove_word(u8)

type Requests = List<Request> where 6 <= it.size <= 12

data Callers {
  editor: TestClient,
  visitor: TestClient,
  leaver: TestClient,
  members: List<TestClient>,
}

test "only the editor's requests change the tables, and they do as they ask" (requests: Requests)
    with scenarios {
  set_time_limit(2m)
  play(() => {
    (editor, (leaver, leaver_id)) = (signed_in("editor"), invited("lyn", :editor))
    editor.send(Server.people.set_disabled(leaver_id, true))
    members: List<TestClient> = [joined("wyn"), volunteer("mair")]
    callers = Callers { editor, visitor: anonymous(), leaver, members }
    var model = Rulebook {}
    for request in requests {
      take_step(callers, edit model, request)
      saved = callers.members[0].send(Server.tables.rulebook())
      expect saved.tables == model.tables
      expect saved.triggers.sorted_by(it => it.word[..])
        == model.triggers.sorted_by(it => it.word[..])
    }
  })
}

// Everyone else is refused for who they are. Then the editor sends it, and it works if it's valid.
fn Callers.send<T: Owned>(self, call: ExportCall<T>, is_valid: Bool) -> Bool {
  expect @visitor.post_call(call).status() == 401 and @leaver.post_call(call).status() == 401
  for member in @members { expect member.post_call(call).status() == 403 }
  expect @editor.post_call(call).status() == if is_valid { 200 } else { 400 }
  is_valid
}

fn take_step(callers: Callers, edit model: Rulebook, request: Request) {
  match request {
    :add_table(drawn) => if callers.send(
      Server.tables.add(drawn.sheet()),
      drawn.fits(model.tables),
    ) {
      id = table_named(callers.editor, drawn.name.name).id
      model.tables.push(drawn.letters(id))
    }
    :update_table(pick, drawn) => {
      at = position(pick, model.tables.size) else return
      id = copy model.tables[at].id
      change = Edit.of(callers.editor.send(Server.tables.sheet(id)), drawn.sheet())
      if callers.send(
        Server.tables.update(id, change),
        drawn.fits(model.tables.filter(it => it.id != id)),
      ) {
        model.tables[at] = drawn.letters(id)
      }
    }
    :remove_table(pick) => {
      at = position(pick, model.tables.size) else return
      is_unused = model.triggers.all(it => it.table_id != model.tables[at].id)
      if callers.send(Server.tables.remove(Seen.of(model.tables[at])), is_unused) {
        model.tables.remove(at)
      }
    }
    :add_word(drawn) => {
      trigger = trigger_in(model, drawn)
      if callers.send(Server.words.add(trigger), word_fits(trigger, model, replacing: "")) {
        model.triggers.push(trigger)
      }
    }
    :update_word(pick, drawn) => {
      at = position(pick, model.triggers.size) else return
      (was, trigger) = (copy model.triggers[at], trigger_in(model, drawn))
      is_valid = word_fits(trigger, model, replacing: was.word)
      if callers.send(Server.words.update(was.word, Edit.of(was, trigger)), is_valid) {
        model.triggers[at] = trigger
      }
    }
    :remove_word(pick) => {
      at = position(pick, model.triggers.size) else return
      _ = callers.send(Server.words.remove(Seen.of(model.triggers[at])), true)
      model.triggers.remove(at)
    }
  }
}

fn position(pick: u8, size: Int) -> Int? {
  if size > 0 { Int(pick) % size } else { none }
}

fn DrawnSheet.sheet(self) -> Sheet {
  rows = @letters("").changes.map(it => SheetRow { id: it.from, from: it.from, to: it.to })
  Sheet { name: @name.name, rows }
}

fn DrawnSheet.letters(self, id: Str) -> LetterTable {
  changes = @rows.map(row => Change { from: row.from.name, to: row.to?.name else "" })
  LetterTable { id, name: @name.name, changes }
}

fn DrawnSheet.fits(self, others: [LetterTable]) -> Bool {
  others.all(it => it.name != @name.name)
    and @rows.all(row => @rows.count(it => it.from == row.from) == 1)
}

// The word's table is the one that has that name. If there's none, its id is no table's.
fn trigger_in(model: Rulebook, drawn: DrawnTrigger) -> Trigger {
  table_id = drawn.table_id.map(name => {
    model.tables.first_where(it => it.name == name.name)?.id else Text("gone")
  })

  Trigger { ..drawn.trigger(), table_id }
}

fn word_fits(trigger: Trigger, model: Rulebook, replacing: Str) -> Bool {
  trigger.table_id != "gone"
    and model.triggers.all(it => it.word != trigger.word or it.word == replacing)
}

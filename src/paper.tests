// A paper that's already in use, for scenes to start from.
import extra/data_table { Query }
import server/scenarios { TestClient }
import ../share/entries { Entry, TableException, WordException }
import ../share/reports { Mark }
import ./account { signed_in }
import ./places
import ./proofreading
import ./standard
import ./tables { table_named }

// Loads the standard tables and a few names, and returns the editor.
pub fn stocked_paper() -> TestClient {
  editor = signed_in("editor")
  editor.send(Server.standard.load())
  for entry in sample_entries(table_named(editor, "Soft").id) {
    _ = editor.send(Server.places.add(entry))
  }

  editor
}

pub fn sample_entries(soft_id: Str) -> List<Entry> {
  [
    Entry { spelling: "Bangor", area: "Arfon" },
    Entry { spelling: "Y Bala", area: "Meirionnydd", english: "Bala" },
    Entry {
      spelling: "Caernarfon",
      area: "Arfon",
      note: "Never Caernarvon, except in a quotation.",
    },
    Entry { spelling: "Caergybi", area: "Môn", english: "Holyhead" },
    Entry { spelling: "Chwilog", area: "Eifionydd" },
    Entry { spelling: "Glanaber", area: "A farm near Llanuwchllyn" },
    Entry { spelling: "Llanaber", area: "Meirionnydd" },
    Entry { spelling: "Pen-y-groes", area: "Dyffryn Nantlle" },
    Entry { spelling: "Blaenau Ffestiniog", area: "Meirionnydd" },
    Entry { spelling: "Borth", area: "Ceredigion" },
    Entry { spelling: "Porth", area: "Rhondda" },
    Entry {
      spelling: "Marchlyn",
      area: "Deiniolen",
      table_exceptions: [TableException { table_id: soft_id, form: "Marchlyn" }],
    },
    Entry {
      spelling: "Bethesda",
      area: "Dyffryn Ogwen",
      word_exceptions: [WordException { word: "o", lead: "o", form: "Besda" }],
    },
    Entry { spelling: "Talysarn Halt", area: "Dyffryn Nantlle", never_changes: true },
  ]
}

// A shorter list, where only Bangor has an area. It returns the editor too.
pub fn small_paper() -> TestClient {
  editor = signed_in("editor")
  editor.send(Server.standard.load())
  besda = WordException { word: "trwy", lead: "trwy", form: "Besda" }
  _ = editor.send(Server.places.add(Entry { spelling: "Bethesda", word_exceptions: [besda] }))
  _ = editor.send(Server.places.add(Entry { spelling: "Bangor", area: "Arfon" }))
  for spelling in ["Y Bala", "Caernarfon", "Porth", "Conway", "Criccieth"] {
    _ = editor.send(Server.places.add(Entry { spelling }))
  }

  editor
}

// The standard tables, with Bangor, Y Bala, Caergybi and these names. It returns the editor too.
pub fn paper_with(more: List<Text>) -> TestClient {
  editor = signed_in("editor")
  editor.send(Server.standard.load())
  _ = editor.send(Server.places.add(Entry { spelling: "Caergybi", english: "Holyhead" }))
  for spelling in ["Bangor", "Y Bala"] + more {
    _ = editor.send(Server.places.add(Entry { spelling }))
  }

  editor
}

// Places with spellings to avoid and English names. None has an area.
pub fn renamed_entries() -> List<Entry> {
  besda = WordException { word: "trwy", lead: "trwy", form: "Besda" }
  [
    Entry { spelling: "Caernarfon", avoided: ["Caernarvon", "Carnarvon"] },
    Entry { spelling: "Conwy", english: "Conway", avoided: ["Conway"] },
    Entry { spelling: "Bethesda", avoided: ["Bethesta"], word_exceptions: [besda] },
    Entry { spelling: "Caergybi", english: "Holyhead" },
    Entry { spelling: "Yr Wyddgrug", english: "Mold" },
    Entry { spelling: "Y Bala", english: "Bala" },
    Entry { spelling: "Casnewydd", english: "Newport" },
    Entry { spelling: "Trefdraeth", english: "Newport" },
    Entry { spelling: "Porthaethwy", english: "Menai Bridge" },
    Entry { spelling: "Menai" },
  ]
}

// Loads the standard tables and those places, and returns the editor.
pub fn paper_with_other_names() -> TestClient {
  editor = signed_in("editor")
  editor.send(Server.standard.load())
  for entry in renamed_entries() { _ = editor.send(Server.places.add(entry)) }
  editor
}

// How the checker marks each name in the article.
pub fn checked_marks(client: TestClient, article: Str) -> List<Mark> {
  client.send(Server.proofreading.report(article)).mentions.map(it => it.mark)
}

// The corrections that the checker offers for the article.
pub fn corrections(client: TestClient, article: Str) -> List<Text> {
  mentions = client.send(Server.proofreading.report(article)).mentions
  mentions.flat_map(it => it.meanings).filter(it => it.has_correction()).map(it => it.wanted)
}

pub fn place_id(client: TestClient, name: Str) -> Text {
  rows = client.send(Server.places.list(Query { search: name })).rows
  copy (rows.first_where(it => it.spelling == name) else never).id
}

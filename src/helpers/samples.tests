// Places for tests to start from. A scene loads them with `paper_with`, and a test that needs no
// server takes them `as_list`.
import ../../share/entries { Entry, Spelling, TableException, WordException }
import ../places { Listed }

// Places that have nothing but these spellings.
pub fn named(spellings: List<Text>) -> List<Entry> { spellings.map(spelling => Entry { spelling }) }

// Each one's id is its spelling.
pub fn as_list(entries: [Entry]) -> List<Listed> {
  entries.map(entry => Listed { id: entry.spelling, entry })
}

pub fn list_of(spellings: List<Text>) -> List<Listed> { as_list(named(spellings)) }

// Bangor, and then Pentref 0 and so on, each of which avoids Coed N 0 and so on.
pub fn numbered_places(count: Int, avoided_each: Int) -> List<Entry> {
  named(["Bangor"]) + List.filled_by(count, n => Entry {
    spelling: "Pentref {n}",
    avoided: List.filled_by(avoided_each, i => Spelling("Coed {n} {i}")),
  })
}

const trwy_besda = WordException { word: "trwy", lead: "trwy", form: "Besda" }

// A plain name, one with a Y, and one with an English name.
pub const basic_places: List<Entry> = [
  Entry { spelling: "Bangor" },
  Entry { spelling: "Y Bala" },
  Entry { spelling: "Caergybi", english: "Holyhead" },
]

// These have each kind of exception, and forms that two names share.
pub const varied_places: List<Entry> = [
  Entry { spelling: "Bangor", area: "Arfon" },
  Entry { spelling: "Y Bala", area: "Meirionnydd", english: "Bala" },
  Entry { spelling: "Caernarfon", area: "Arfon", note: "Never Caernarvon, except in a quotation." },
  Entry { spelling: "Caergybi", area: "Môn", english: "Holyhead" },
  Entry { spelling: "Chwilog", area: "Eifionydd" },
  Entry { spelling: "Glanaber", area: "A farm near Llanuwchllyn" },
  Entry { spelling: "Llanaber", area: "Meirionnydd" },
  Entry { spelling: "Pen-y-groes", area: "Dyffryn Nantlle" },
  Entry { spelling: "Blaenau Ffestiniog", area: "Meirionnydd" },
  Entry { spelling: "Borth", area: "Ceredigion" },
  Entry { spelling: "Porth", area: "Rhondda" },
  Entry {
    spelling: "Marchlyn",
    area: "Deiniolen",
    table_exceptions: [TableException { table_id: "soft", form: "Marchlyn" }],
  },
  Entry {
    spelling: "Bethesda",
    area: "Dyffryn Ogwen",
    word_exceptions: [WordException { word: "o", lead: "o", form: "Besda" }],
  },
  Entry { spelling: "Talysarn Halt", area: "Dyffryn Nantlle", never_changes: true },
]

// Two of these need respelling, and only Bangor has an area.
pub const rough_places: List<Entry> = [
  Entry { spelling: "Bethesda", word_exceptions: [trwy_besda] },
  Entry { spelling: "Bangor", area: "Arfon" },
  Entry { spelling: "Y Bala" },
  Entry { spelling: "Caernarfon" },
  Entry { spelling: "Porth" },
  Entry { spelling: "Conway" },
  Entry { spelling: "Criccieth" },
]

// These have spellings to avoid and English names. None has an area.
pub const other_named_places: List<Entry> = [
  Entry { spelling: "Caernarfon", avoided: ["Caernarvon", "Carnarvon"] },
  Entry { spelling: "Conwy", english: "Conway", avoided: ["Conway"] },
  Entry { spelling: "Bethesda", avoided: ["Bethesta"], word_exceptions: [trwy_besda] },
  Entry { spelling: "Caergybi", english: "Holyhead" },
  Entry { spelling: "Yr Wyddgrug", english: "Mold" },
  Entry { spelling: "Y Bala", english: "Bala" },
  Entry { spelling: "Casnewydd", english: "Newport" },
  Entry { spelling: "Trefdraeth", english: "Newport" },
  Entry { spelling: "Porthaethwy", english: "Menai Bridge" },
  Entry { spelling: "Menai" },
]

pub const bangor = Entry { spelling: "Bangor", area: "Arfon" }

pub const bethesda = Entry {
  spelling: "Bethesda",
  area: "Dyffryn Ogwen",
  note: "Pesda in speech",
  word_exceptions: [trwy_besda],
  avoided: ["Bethesta"],
}

// These have enough filled in to show whether a name comes back whole.
pub const detailed_places: List<Entry> = [
  bethesda,
  Entry { spelling: "Caergybi", area: "Môn", english: "Holyhead" },
  bangor,
]

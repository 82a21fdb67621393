import server/scenarios
import ../share/entries { Entry }
import ../share/forms { advise }
import ./account { signed_in }
import ./main { play }
import ./people { volunteer }
import ./tables

fn to_in_and(name: Str) -> Text {
  entry = Entry { spelling: name }
  ["i", "yn", "a"].map(word => advise(entry, rulebook(), word).phrase.text()).join(", ")
}

test "the standard tables give the forms of a Welsh grammar" {
  expect to_in_and("Pwllheli") == "i Bwllheli, ym Mhwllheli, a Phwllheli"
  expect to_in_and("Tywyn") == "i Dywyn, yn Nhywyn, a Thywyn"
  expect to_in_and("Caerdydd") == "i Gaerdydd, yng Nghaerdydd, a Chaerdydd"
  expect to_in_and("Bangor") == "i Fangor, ym Mangor, a Bangor"
  expect to_in_and("Dolgellau") == "i Ddolgellau, yn Nolgellau, a Dolgellau"
  expect to_in_and("Gwynedd") == "i Wynedd, yng Ngwynedd, a Gwynedd"
  expect to_in_and("Machynlleth") == "i Fachynlleth, ym Machynlleth, a Machynlleth"
  expect to_in_and("Llanberis") == "i Lanberis, yn Llanberis, a Llanberis"
  expect to_in_and("Rhuthun") == "i Ruthun, yn Rhuthun, a Rhuthun"
  expect to_in_and("Chwilog") == "i Chwilog, yn Chwilog, a Chwilog"
  expect to_in_and("Abersoch") == "i Abersoch, yn Abersoch, ac Abersoch"
  expect to_in_and("Gyr Ddu") == "i Yr Ddu, yng Ngyr Ddu, a Gyr Ddu"
  expect to_in_and("Yr Wyddgrug") == "i'r Wyddgrug, yn yr Wyddgrug, a'r Wyddgrug"
}

test "yn is entered as the proof of its spellings supposes" {
  expect rulebook().trigger("yn")?.variants
    == [Variant { written: "ym", before: "m" }, Variant { written: "yng", before: "ng" }]
}

test "each word that ends in a vowel merges with the article" {
  for trigger in rulebook().triggers {
    ends_in_vowel = ["a", "â", "i", "o", "u", "y"].any(vowel => trigger.word.ends_with(vowel))
    lead = if ends_in_vowel { "{trigger.word}'r" } else { "{trigger.word} y" }
    expect trigger.before("Y Bala").lead == lead
  }
}

test "only the editor loads the standard tables, and only once" with scenarios {
  play(() => {
    (editor, mair) = (signed_in("editor"), volunteer("mair"))
    expect mair.send(Server.standard.load()) fails e and e.kind is :forbidden
    editor.send(Server.standard.load())
    expect editor.send(Server.standard.load()) fails e and e.message.contains("already has tables")

    loaded = mair.send(Server.tables.rulebook())
    expect loaded.tables.map(it => Text(it.name)) == ["Soft", "Nasal", "Aspirate"]
    expect loaded.triggers.size == 20 and loaded.table_after("yn")?.name == "Nasal"
  })
}

// A volunteer's new entry for a name that's already listed.
import unicode
import extra/data_table { Query }
import server/scenarios
import ../share/entries { Entry }
import ./main { play }
import ./paper { checked_marks, small_paper }
import ./people { volunteer }
import ./places

with scenarios

test "a volunteer's second entry doesn't overrule the first" {
  play(() => {
    (editor, mair) = (small_paper(), volunteer("mair"))
    _ = mair.send(Server.places.add(Entry { spelling: "Bangor", never_changes: true }))
    _ = mair.send(Server.places.add(Entry { spelling: "Bala" }))
    expect checked_marks(editor, "i Bangor, i Fala") == [:wrong]
  })
}

table Name | text: Str {
  glan     | "Glan-y-môr"
  allt     | "Allt Wen"
}

table Article | text: Str {
  bare        | ""
  y           | "Y "
  yr          | "yr\u{a0}"
  hyphenated  | "Y-"
  quoted      | "“Ŷr” "
}

type Disguise = plain | capitals | no_accents | run_together | punctuated
data Written { name: Name, article: Article, disguise: Disguise, has_area: Bool }
type Additions = List<Written> where 3 <= it.size <= 8

fn Written.entry(self) -> Entry {
  name = match @disguise {
    :plain => Text(@name.text)
    :capitals => unicode.upper(@name.text)
    :no_accents => @name.text.replace("ô", "o")
    :run_together => @name.text.replace("-", "").replace(" ", "\u{200b}")
    :punctuated => "'{@name.text.replace("-", " ")}."
  }

  Entry { spelling: @article.text + name, area: if @has_area { "Arfon" } else { "" } }
}

test "a volunteer lists each name once, however she writes it" (additions: Additions) {
  play(() => {
    mair = volunteer("mair")
    var names = Set<Name>()
    for written in additions {
      _ = mair.post_call(Server.places.add(written.entry()))
      names.add(written.name)
      expect mair.send(Server.places.list(Query {})).total == names.size
    }
  })
}

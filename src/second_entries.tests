// A volunteer's new entry for a name that's already listed.
import server/scenarios
import ../share/entries { Entry }
import ./main { play }
import ./paper { checked_marks, small_paper }
import ./people { volunteer }
import ./places

with scenarios

test "a volunteer's second entry doesn't overrule the first" {
  play(() => {
    (editor, mair) = (small_paper(), volunteer("mair"))
    _ = mair.send(Server.places.add(Entry { spelling: "Bangor", never_changes: true }))
    _ = mair.send(Server.places.add(Entry { spelling: "Bala" }))
    expect checked_marks(editor, "i Bangor, i Fala") == [:wrong]
  })
}

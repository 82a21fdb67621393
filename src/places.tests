import server/scenarios { anonymous, kill, start }
import ./account { joined }
import ./main { play }
import ./people { volunteer }

with scenarios

test "a name is added once, even if it's sent again after the server is killed" {
  play(() => {
    mair = volunteer("mair")
    same_call = mair.with_header("idempotency-key", "k1")
    id = same_call.send(Server.places.add(Entry { spelling: "Bangor" }))
    kill()
    start([])
    expect same_call.send(Server.places.add(Entry { spelling: "Bangor" })) == id
    expect mair.send(Server.places.list(Query {})).total == 1
  })
}

test "a name can be listed again only for another place" {
  play(() => {
    mair = volunteer("mair")
    _ = mair.send(Server.places.add(Entry { spelling: " Pen-y-groes ", area: "Arfon" }))
    expect mair.send(Server.places.add(Entry { spelling: "penygroes", area: "ARFON" })) fails e
      and e.message == "Pen-y-groes is already listed. If this is another place, say where it is."
    _ = mair.send(Server.places.add(Entry { spelling: "Pen-y-groes", area: "Sir Gâr" }))
  })
}

test "a writer can't add a name, and a visitor can't read the list" {
  play(() => {
    expect joined("wyn").send(Server.places.add(Entry { spelling: "Bangor" })) fails e
      and e.message.starts_with("Only volunteers can add names.")
    expect anonymous().send(Server.places.list(Query {})) fails e and e.kind is :signed_out
  })
}

import ./design { blank }
import ./helpers { ghost_with_gold, ready_ghost, short_win, wolf_at }

fn titled(title: Str) -> Made { Made(Design { ..blank, title }) }

test "a tale that's there is found, and any other is added, even with the same title" {
  var shelf = Shelf()
  expect shelf.add("a", ready_ghost(), each(true, false))
  expect shelf.receive("b", ready_ghost()) == "a" and shelf.entries.size == 1
  expect shelf.receive("b", ready_ghost().after(wolf_at(1000, 300))) == "b"
  expect shelf.entries.size == 2
}

test "the shelf holds 50, and then only opens those that it has" {
  var shelf = Shelf()
  for i in 0..49 { expect shelf.add("{i}", titled("{i}"), false) }

  expect shelf.receive("last", ready_ghost()) == "last"
  full = copy shelf
  expect not shelf.add("more", titled("More"), false)
  expect shelf.receive("more", ready_ghost().after(wolf_at(1000, 300))) is none
  expect shelf.receive("more", ready_ghost()) == "last" and shelf == full
  shelf.remove("7")
  expect shelf.add("more", titled("More"), false)
}

test "only a tale of the player's own can be changed" {
  var shelf = Shelf()
  is_received = each(true, false)
  _ = shelf.add("a", ready_ghost(), is_received)
  shelf.rework("a", titled("Other"))
  expect shelf.entries.get("a")?.made == if is_received { ready_ghost() } else { titled("Other") }
}

test "tales are listed by title, and then as they came" {
  var shelf = Shelf()
  for id, title in ["Zoo", "apple", "", "Zoo", "Bee"] {
    _ = shelf.add("{9 - id}", titled(title), title == "Bee")
  }

  expect shelf.listed(false).map(entry => entry.id) == ["8", "7", "9", "6"]
  expect shelf.listed(true).map(entry => entry.id) == ["5"]
}

test "an entry is restored as it was saved, and a damaged one is passed over" {
  var shelf = Shelf(), restored = Shelf()
  _ = shelf.add("a", each(ready_ghost(), ghost_with_gold(20), titled("")), each(true, false))
  text = shelf.entries.values()[0].encode()
  restored.restore("a", text)
  restored.restore("b", text[..text.size - 1])
  restored.restore("c", text.replace(`"start":500`, `"start":100`))
  expect restored == shelf
}

// An entry from the first version that had a shelf.
const first_entry =
  `{"design":{"title":"The Shy Ghost","hoops":[{"scene":"frog","x":360,"height":320},`
    + `{"scene":"ghost","x":720,"height":330},{"scene":"feast","x":480,"height":150},`
    + `{"scene":"wolf","x":1000,"height":200}],"order":[{"scene":"frog","words":""},`
    + `{"scene":"ghost","words":"Boo!"},{"scene":"ghost","words":"<b>Sorry</b> & \"bye\" #1."},`
    + `{"scene":"feast","words":"Crème for all 🍰"}],"start":500,`
    + `"station":{"column":3,"height":80,"brakes":2400}},`
    + `"win":"`
    + short_win
    + `","is_received":true,"number":1}`

test "a tale that was saved before gold could be typed has its hint's rails for gold" {
  var shelf = Shelf()
  shelf.restore("a", first_entry)
  entry = shelf.entries.values()[0]
  expect entry.made == ready_ghost() and entry.tale().gold == 28 and entry.encode() == first_entry
}

// Adds and removes an item until its memory has been reused as often as it can be, and carries on.
// It takes a minute or two.
import flipseq { Sequence }

fn main() {
  var row = Sequence<Text>.of(["a", "b"])
  first = row.push("")
  _ = row.remove(first)
  for _ in 0..(1 << 32) + 1000 {
    handle = row.push("")
    if row.has(first) { panic("the first handle came back to life") }
    if row.remove(handle) is none { panic("an item was lost") }
  }

  // The memory that was set aside is still parked behind these.
  _ = row.insert(1, "c")
  _ = row.push("d")
  row.reverse(0, 4)
  if row.values().join("") != "dbca" { panic("the items are out of order") }
}

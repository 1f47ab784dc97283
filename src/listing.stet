// Sends a reply that has `OK n` and then n lines.
import server/listener

const bytes_per_send = 64 << 10

// A part of a reply, whose lines are numbered from 0.
pub trait Lines {
  line_count(self) -> Int
  line(self, number: Int) -> Text
}

// The count comes first, so that a reply that's cut short can't pass for a clean one.
pub fn send<T: Lines>(edit connection: listener.Connection, items: [T]) {
  var unsent = "OK {items.sum(item => item.line_count())}\n"
  for item in items {
    for number in 0..item.line_count() {
      if unsent.size >= bytes_per_send { connection.send(replace(edit unsent, "")) }
      unsent.add("{item.line(number)}\n")
    }
  }

  connection.send(unsent)
}

// Buildings that withdraw and ask again, where there's a setting and tankers suffice.
import ./queue
import ./revisions
import ./samples { book_at, cuts_of }
import ./state { State }
import ./tank { TankSize }
import ./towns { add_point, ask, noon, total }

fn ask_again(edit state: State, id: Str) {
  revisions.withdraw(edit state, id, noon)
  queue.ask(edit state, id, noon)
  book_at(edit state, noon)
}

test "three buildings share two points' water evenly, whoever has asked again" {
  var state = State { smallest_delivery: 2_000 }
  add_point(edit state, "A", 13.05, 3_000)
  add_point(edit state, "B", 13.06, 3_000)
  sizes: List<TankSize> = [6_000, 3_000, 2_000]
  for size in sizes { ask(edit state, "{size}", size) }
  book_at(edit state, noon)
  for id in ["6000", "2000", "6000", "3000", "2000", "6000"] {
    expect sizes.map(size => total(state, "{size}")) == [2_000, 2_000, 2_000]
    ask_again(edit state, id)
  }
}

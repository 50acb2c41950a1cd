import random

// An empty tank, with a smallest delivery of 1,000 liters.
fn dry(place: Int, residents: Int = 20, wait: Wait = 1, room: Liters = 6_000) -> Claimant {
  Claimant.of(Need { held: 0, room, residents }, Turn { smallest: 1_000, wait }, place)
}

test "ties go by the queue, and what's left goes to those who are in" {
  five = [dry(3), dry(0), dry(4), dry(1), dry(2)]
  expect ration(five, 3_300) == [0, 1_100, 0, 1_100, 1_100]
  expect ration(five, 4_000) == [1_000, 1_000, 0, 1_000, 1_000]
  expect ration(five, 999) == [0, 0, 0, 0, 0]
  expect ration([], 1_000).is_empty()
}

test "a small household comes in once it has waited long enough" {
  flats = dry(0, residents: 60, room: 9_000)
  expect ration([flats, dry(1, residents: 8, wait: each(1, 2))], 3_400) == [3_400, 0]
  expect ration([flats, dry(1, residents: 8, wait: each(3, 100_000))], 3_400) == [2_400, 1_000]
}

test "nobody comes in after the first that sits out, however little they'd take" {
  later = Claimant.of(Need { held: 0, room: 6_000, residents: 2 }, Turn { smallest: 270 }, 2)
  expect ration([dry(0), dry(1), later], 1_900) == [1_900, 0, 0]
}

data Waiting { need: Need, turn: Turn }

fn any_queue(edit rng: random.Rng) -> List<Waiting> {
  List.filled_by(1 + rng.below(6), _ => {
    smallest = 1 + rng.below(30)
    Waiting {
      need: Need {
        held: rng.below(2) * rng.below(40),
        room: smallest + rng.below(60),
        residents: [1, 2, 4, 5][rng.below(4)],
      },
      turn: Turn { smallest, wait: 1 + rng.below(4) },
    }
  })
}

fn shares(queue: [Waiting], water: Size) -> List<Liters> {
  ration(List.filled_by(queue.size, at => Claimant.of(queue[at].need, queue[at].turn, at)), water)
}

// Raises the line by a twentieth of a liter for each resident at a time.
fn slow_shares(queue: [Waiting], water: Int) -> List<Int> {
  var given = List.filled(queue.size, 0), is_closed = false
  for line in 0..=130 * 20 {
    at_line =
      queue.map(each => (line * each.need.residents / 20 - each.need.held).clamp(0, each.need.room))
    raised =
      List.filled_by(queue.size, at => if given[at] > 0 { max(given[at], at_line[at]) } else { 0 })
    if raised.sum() > water { break }
    given = raised
    for at, each in queue {
      if is_closed or given[at] > 0 { continue }
      if F64(at_line[at]) * (F64(each.turn.wait) + 0.5) < F64(each.turn.smallest) { continue }
      is_closed = given.sum() + each.turn.smallest > water
      if not is_closed { given[at] = each.turn.smallest }
    }
  }

  given
}

test "the shares are those of a line that's raised a little at a time" (seed: u64) {
  var rng = random.new(seed)
  (queue, water) = (any_queue(edit rng), rng.below(200))
  expect shares(queue, water).map(liters => Int(liters)) == slow_shares(queue, water)
}

test "beginning a wait again, at the back of the queue, never gets a building more" (seed: u64) {
  var rng = random.new(seed)
  (queue, water) = (any_queue(edit rng), rng.below(200))
  at = rng.below(queue.size)
  var again = copy queue
  again.push(Waiting { ..queue[at], turn: Turn { ..queue[at].turn, wait: 1 } })
  _ = again.remove(at)
  expect shares(again, water)[queue.size - 1] <= shares(queue, water)[at]
}

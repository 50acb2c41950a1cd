// Runs one building through days of random reports, bookings and deliveries, which are recorded
// late and in any order, or taken back. It keeps its own account of the water, and doesn't go by
// the stored cuts.
import error
import random { Rng }
import ./calendar
import ./dispatch { DeliveryNote }
import ./falls
import ./queue
import ./reports
import ./samples { add_waiting, book_at, broken_rule, dawn, town }
import ./state { State, Tanker }
import ./tank { History, Inflow, Tank }
import ./trip { Visit, total_liters }

type Step = report | allow | book | send | take_back(Text) | record(DeliveryNote, Visit)

// `loaded` has what each trip left with for the building.
data Story { state: State, rng: Rng, now: Moment, loaded: Map<Text, Int> = Map() }

fn Story.new(seed: u64) -> Story {
  var state = town(), rng = random.new(seed)
  for plate in ["2", "3"] {
    state.tankers.insert(plate, Tanker { ..state.tanker("tanker"), plate })
  }

  add_waiting(edit state, "a", 0)
  tank = Tank {
    size: 2_000 + rng.below(30_000),
    residents: 1 + rng.below(80),
    level: 0,
    as_of: dawn,
  }

  reports.report_tank(edit state, "a", tank, dawn)
  Story { state, rng, now: dawn }
}

fn Story.tank(self) -> Tank { @state.building("a").tank }
fn Story.awaited(self) -> List<Visit> { @state.awaited_visits("a") }
fn Story.on_road(self) -> List<Visit> { @awaited().filter(visit => visit.is_sent) }

// Lets some time pass, takes a step and returns it. A request that has closed is made again first.
fn Story.go_on(edit self) -> Step {
  queue.ask(edit @state, "a", @now)
  @now += (1 + @rng.below(if @rng.below(8) == 0 { 40_000 } else { 3_000 })) * 1s
  before = copy @state
  step = match @rng.below(9) {
    0 => @report()
    1 => @allow()
    2 | 3 => @book()
    4 | 5 => @send()
    6 => @take_back() else @send()
    else => @record() else @send()
  }

  expect broken_rule(before, @state, @now) == none
  step
}

fn Story.report(edit self) -> Step {
  var Tank { size, residents, .. } = @tank()
  if @rng.below(4) == 0 { size = 2_000 + @rng.below(30_000) }
  if @rng.below(4) == 0 { residents = 1 + @rng.below(80) }
  level = if @rng.below(3) == 0 { min(@tank().level_at(@now), size) } else { @rng.below(size + 1) }
  tank = Tank { size, residents, level, as_of: @now }
  reports.report_tank(edit @state, "a", tank, @now)
  :report
}

fn Story.allow(edit self) -> Step {
  liters = @rng.below(3 * @tank().size)
  falls.set_allowance(edit @state, calendar.current_day(@now), "point", liters, @now)
  :allow
}

fn Story.book(edit self) -> Step {
  if @state.water_left(calendar.current_day(@now), "point") == 0 { _ = @allow() }
  book_at(edit @state, @now)
  :book
}

fn Story.send(edit self) -> Step {
  for visit in @awaited() {
    if visit.is_sent or @rng.below(4) == 0 { continue }
    dispatch.send(edit @state, visit.trip, @now) catch error.Error { status: 409, .. } { continue }
    @loaded[visit.trip] = visit.stop.liters
  }

  :send
}

fn Story.take_back(edit self) -> Step? {
  visits = @on_road().filter(visit => @now < calendar.closes(visit.day))
  if visits.is_empty() { return none }
  trip = visits[@rng.below(visits.size)].trip
  dispatch.take_back(edit @state, trip, @now)
  :take_back(trip)
}

// The driver has brought what's booked now, what he left with, or any part of that.
fn Story.record(edit self) -> Step? {
  visits = @on_road()
  if visits.is_empty() { return none }
  visit = visits[@rng.below(visits.size)]
  loaded = @loaded[visit.trip]
  liters = [Int(visit.stop.liters), loaded, @rng.below(loaded + 1)][@rng.below(3)]
  left = @state.trip(visit.trip).departure?.at else panic("it's on the road")
  note = DeliveryNote {
    building: "a",
    liters,
    at: left + @rng.below((@now - left).seconds() + 1) * 1s,
  }

  dispatch.deliver(edit @state, visit.trip, note, @now)
  :record(note, visit)
}

test "a request lasts until it has had what would fill its tank, and no longer" (seed: u64) {
  // `owed` is what would have filled the tank at the last booking, less what has come since.
  var story = Story.new(seed), owed = 0, is_all_booked = false, was_told_to_wait = false
  var reported_at = story.now, is_in_doubt = false
  for _ in 0..100 {
    was = story.tank()
    step = story.go_on()
    (tank, day) = (story.tank(), calendar.current_day(story.now))
    (coming, awaited) = (total_liters(story.on_road()), total_liters(story.awaited()))
    if step is :report {
      reported_at = story.now
      if tank.room_at(story.now) > was.room_at(story.now) or tank.residents > was.residents {
        is_in_doubt = true
      }
    }

    if step is :book {
      room = max(tank.room_at(calendar.next_start(story.now)) - coming, 0)
      cuts = story.state.allotment(day, "a").cuts.filter(cut => cut.at == story.now)
      if awaited > coming or not cuts.is_empty() or story.on_road().is_empty() {
        owed = coming + room
        is_all_booked = true
        is_in_doubt = false
        was_told_to_wait = cuts.any(cut => cut.reason.code() == "nearly_full")
      } else if room == 0 {
        owed = coming
        is_all_booked = false
        was_told_to_wait = false
      } else {
        // The booking has passed it over.
        expect (coming >= owed and not is_in_doubt) or room * 10 < tank.size
      }
    }

    if step is :record(note, visit) {
      owed -= note.liters

      // Extra water leaves less room, so a later stop may be cut.
      if note.liters > visit.stop.liters { is_all_booked = false }
      if note.liters > 0 and note.at is some(at) and at < reported_at { is_in_doubt = true }
      is_nearly_full = tank.level * 10 > tank.size * 9
      if story.state.requests.has("a") {
        expect not (is_all_booked and owed == 0 and story.awaited().is_empty())
          or (is_in_doubt and not is_nearly_full)
      } else {
        expect (owed <= 0 and not is_in_doubt) or is_nearly_full
        expect not was_told_to_wait or tank.level == tank.size
      }
    }

    if awaited != owed { is_all_booked = false }
  }
}

test "no report leaves a tank short for good, by a closed request or a booking that passes it" (
  seed: u64,
) {
  // `planned` is the tank as its last booking saw it, with the water that has come since.
  // `known` is the last report with the water since, so a late record counts at its own time.
  var story = Story.new(seed), planned = History { tank: story.tank() }, known = copy planned
  for _ in 0..100 {
    var time = story.now
    match story.go_on() {
      :book => {
        time = calendar.next_start(story.now)
        cuts = story.state.allotment(calendar.current_day(story.now), "a").cuts
        if story.awaited() != story.on_road()
            or cuts.any(cut => cut.at == story.now)
            or story.on_road().is_empty()
            or story.tank().room_at(time) <= total_liters(story.on_road()) {
          planned = copy known
        }
      }
      :record(note, _) => {
        time = note.at else story.now
        inflow = Inflow { at: time, liters: note.liters }
        planned.inflows.push(inflow)
        if time >= known.tank.as_of { known.inflows.push(inflow) }
        if story.state.requests.has("a") { continue }
      }

      // A larger tank goes on draining after the planned one would be dry. Like any water that's
      // used after the booking, that doesn't leave it short, if the report showed no more room.
      :report => {
        (was, tank) = (planned.estimate(), story.tank())
        known = History { tank }
        time = story.now
        if tank.size > was.size and tank.room_at(time) <= was.room_at(time) {
          level = tank.size - was.room_at(time)
          planned = History { tank: Tank { ..was, size: tank.size, level, as_of: time } }
        }

        continue
      }
      else => continue
    }

    room = story.tank().room_at(time)
    expect room <= planned.estimate().room_at(time)
      or (room - total_liters(story.on_road())) * 10 < story.tank().size
  }
}

fn expect_true_filling(seed: u64) {
  var story = Story.new(seed)
  for _ in 0..100 {
    if story.go_on() is not :book { continue }
    cut = story.state.allotment(calendar.current_day(story.now), "a").cuts.last() else continue
    if cut.at != story.now or cut.reason.code() != "nearly_full" { continue }

    // It's the level at the booking, which counts from the whole minute once the day has opened.
    (tank, coming) = (story.tank(), total_liters(story.on_road()))
    has_opened = story.now >= calendar.opens(calendar.current_day(story.now))
    level = tank.level_at(if has_opened { story.now.round_down(1m) } else { story.now })
    told = cut.reason.explanation()
    expect (level + coming) * 10 > tank.size * 9
    figures = told.words().filter_map(word => word.replace(",", "").to_int())
    expect figures == if coming == 0 { [] } else { [Int(level), tank.size, coming] }
    expect told.contains("their way") == (coming > 0)
  }
}

test "a tank that waits as nearly full is told what it had, and what was coming" (seed: u64) {
  expect_true_filling(seed)
}

test "a nearly full tank that's booked the evening before is told its level at the booking" {
  expect_true_filling(255)
}

test "a sent stop loses only what wouldn't fit with every unsent one gone" (seed: u64) {
  var story = Story.new(seed)
  story.state.smallest_delivery = each(0, 2_000)
  for _ in 0..100 {
    before = Map.of(story.on_road(), visit => (visit.trip, visit.stop.liters))
    if story.go_on() is not (:report | :record(_, _)) { continue }
    var coming = 0
    for Visit { trip, stop, .. } in story.on_road() {
      expect stop.liters == min(before[trip], story.tank().room_at(stop.arrives) - coming)
      expect stop.liters == before[trip] or story.awaited() == story.on_road()
      coming += stop.liters
    }
  }
}

// A building's stops and cuts are proved to add up, so no liter is then both delivered and cut.
test "a stop that has been made counts for what went in, whatever was reported" (seed: u64) {
  // A booking replaces the day's cuts, and with them any that were made from these trips.
  var story = Story.new(seed), sent_before_booking = Set<Text>()
  for _ in 0..100 {
    match story.go_on() {
      :book => sent_before_booking = Set.of(story.on_road().map(visit => visit.trip))
      :record(note, visit) => {
        liters = story.state.trip(visit.trip).stop_at("a").liters
        expect liters == note.liters
          or (liters < note.liters and sent_before_booking.has(visit.trip))
      }
      else => {}
    }
  }
}

test "the estimate is the last report, with each later delivery at its own time" (seed: u64) {
  var story = Story.new(seed), reported = story.tank(), since = List<DeliveryNote>()
  for _ in 0..100 {
    match story.go_on() {
      :report => {
        reported = story.tank()
        since = []
      }
      :record(note, _) => if (note.at else story.now) >= reported.as_of { since.push(note) }
      else => {}
    }

    var level: Int = reported.level, time = reported.as_of
    for note in since.sorted_by(each => each.at else story.now) {
      at = note.at else story.now
      used = (at - time).seconds() * reported.residents * 135 / 86_400
      level = min(max(level - used, 0) + note.liters, reported.size)
      time = at
    }

    expect story.tank().level == level and story.tank().as_of == time
  }
}

test "a record with no time is taken just if no report could include its water" (seed: u64) {
  var story = Story.new(seed), sent_before_report = Set<Text>()
  for _ in 0..100 {
    match story.go_on() {
      :report => sent_before_report.extend(story.on_road().map(visit => visit.trip))
      :take_back(trip) => _ = sent_before_report.swap_remove(trip)
      else => {}
    }

    for visit in story.on_road() {
      var state = copy story.state
      note = DeliveryNote { building: "a", liters: story.rng.below(2) * story.loaded[visit.trip] }
      if note.liters > 0 and sent_before_report.has(visit.trip) {
        expect dispatch.deliver(edit state, visit.trip, note, story.now) fails error.Error {
          status: 409,
          ..,
        }
      } else {
        dispatch.deliver(edit state, visit.trip, note, story.now)
      }
    }
  }
}

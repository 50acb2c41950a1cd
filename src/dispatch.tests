import tasks
import server/scenarios { Reply, wait }
import ./main { with_server }
import ./scenes { Street, ask_for, booked_street, today }

with scenarios

// The path of one of today's trips, in the order that they start.
fn trip_path(street: Street, number: Int = 0) -> Text {
  "/trips/{street.admin.get("/days/{today}/trips").text_at("items.{number}.id")}"
}

fn send_trip(street: Street, path: Str) -> Reply { street.admin.post("{path}/departure", "") }

test "water that has been sent is beyond a fall, a new booking and a withdrawal" {
  with_server(() => {
    street = booked_street()
    expect send_trip(street, trip_path(street)).status() == 200
    expect street.admin.get("/trips").int_at("items.size") == 1
    street.allow(1_000)
    street.book()
    expect street.liters() == [5_400, 2_700] and street.day_of(street.dry).int_at("cuts.size") == 0
    expect street.day_of(street.dry).text_at("deliveries.0.status") == "on_its_way"
    for path in ["/buildings/{street.dry}", "/buildings/{street.dry}/request"] {
      expect street.ann.delete(path).text_at("error") == "on_its_way"
    }
  })
}

test "a later booking has only the water that's left, and waits for the tanker" {
  with_server(() => {
    street = booked_street()
    first = send_trip(street, trip_path(street))
    late = ask_for(street.ann, "3", level: 1_000)
    expect street.ann.get("/buildings/{late}/request").int_at("place") == 1
    street.allow(10_000)
    street.book()

    second = trip_path(street, 1)
    expect street.admin.get(second).int_at("liters") == 1_900
    expect street.admin.get(second).text_at("starts") == first.text_at("returns")
    expect send_trip(street, second).text_at("error") == "too_early"
    wait(2h)
    expect send_trip(street, second).text_at("error") == "tanker_on_road"
    wait(4h)
    expect send_trip(street, second).text_at("error") == "day_over"
    expect street.day_of(late).text_at("deliveries.0.status") == "missed"
  })
}

test "two dispatchers send a trip once, even as its allowance falls" {
  with_server(() => {
    street = booked_street()
    path = trip_path(street)
    statuses = simulate(only: [], () => tasks.map_index(3, step => {
      reply = if step == 0 {
        scenes.allow(street.admin, street.point, 5_400)
      } else {
        send_trip(street, path)
      }

      reply.status()
    }))

    expect statuses.sorted() == [200, 200, 409]
    drawn = street.admin.get("/days/{today}").int_at("filling_points.0.drawn_liters")
    expect street.liters() == if drawn == 8_100 { [5_400, 2_700] } else { [4_050, 1_350] }
  })
}

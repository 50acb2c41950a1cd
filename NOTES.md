# Notes

## Open questions
- **How far should a shortage be shared?** Rationing is exact among the buildings that one filling
  point serves. Booking evens things out only roughly between points, and only where that adds at
  most 5 km to a journey. So two parts of the city can end at different days of supply.
  The choice of point goes by water, so one's spare tankers don't help another until a dispatcher
  moves them.
- **How much does a resident use?** The spec doesn't say. Everyone counts as 135 liters a day, the
  Indian planning norm for cities, so a building gains nothing by using its water faster.
- **Who checks what caretakers report?** Nobody does. Anyone may sign up, and levels, residents and
  addresses are taken on trust. Dispatchers can see, correct and remove any building.
- **How long should past days be kept?** For now, forever. They're held in memory, so a city-sized
  service will need a limit.

## Rules that must always hold
1. A trip is never assigned more than its tanker carries.
2. A building is never assigned more than its tank is estimated to have room for.
3. Asking twice never improves a building's place.
4. Rationing cuts the best-supplied buildings first.
5. No water is booked beyond a filling point's allowance for the day.
6. Every liter that's cut from a delivery is explained.
7. A tanker is never booked into a lane that's too narrow for it, or for two trips at once.

## Other rules
- An address is a PIN code, a lane and a door, and can be registered once. Case, spaces and
  punctuation don't count, but "St" and "Street" differ, here and in the list of narrow lanes.
- A caretaker has at most 200 buildings, each in the Chennai area with up to 1,000,000 liters and
  10,000 residents. A tanker carries 500 to 50,000 liters, and works from one filling point.
- A request is to fill the tank. It waits while the tank is over nine tenths full.
- The queue goes by days of supply, counting water that's on its way, and then by who asked first.
- A request closes with its last delivery, unless a cut has left the tank short. It also closes if a
  report leaves no room for anything that was booked.
- A caretaker can't withdraw or remove a building while water is on its way to it. Deleting the
  account always works, and cancels those stops.
- A lane with no entry takes any tanker. A filling point with no allowance has no water.
- Tankers start from 06:00, and no arrival period starts after 20:00. Today can be booked until
  20:00, and tomorrow from then on. A trip that isn't sent by 20:00 lapses.
- Times allow 20 minutes to fill, 15 at each stop, and 15 km/h in a straight line. An arrival period
  lasts an hour, and doesn't move if the tanker is sent late.
- A load goes to the neediest building, and is filled up for the neediest within 1 km of it. An order
  may be split between loads. A load leaves part full if no neighbor needs the rest, and there's no
  smallest delivery.
- A fall in the allowance, a fuller tank, a withdrawal, a changed tanker or a narrower lane cuts
  bookings at once, and the rest keep their periods. A fall is shared among those who are booked.
- New requests, a higher allowance and freed water wait until a dispatcher books again. That may
  move any unsent delivery, and replaces that day's cuts for the buildings that it considers.
- A trip can't be sent before it's due to start, or before the tanker's earlier deliveries are
  recorded. Once sent, its water counts as drawn, and isn't rationed.
- A delivery raises the estimated level, unless the caretaker has reported since its time. So one
  that's recorded late needs its `at`. It may be more than was booked, if the tanker had that spare.

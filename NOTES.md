# Notes

README.md explains "fall", "reach", "the setting" and "nearly full".

## Rules that must always hold
1. A trip is never assigned more than its tanker carries.
2. A building is never assigned more than its tank is estimated to have room for, however many
   points serve it.
3. Asking again, withdrawing, or using another of the spellings below never improves a building's
   place, or brings its turn sooner. Where tankers suffice and nothing else has changed, it never
   takes a building from `waiting_turn` to a delivery. The one exception is that rules 4 and 8 come
   first: if a booking finds no way to keep them for just the buildings whose turn has come, it
   changes who gets water.
4. Rationing cuts the best-supplied buildings first, whichever point in reach the water comes from.
5. No water is booked beyond a filling point's allowance for the day.
6. Every liter that's cut from a delivery is explained, with a true reason and figures.
7. A tanker is never booked into a lane that's too narrow for it, or for two trips at once.
8. Booking cuts nobody while a point in reach has both water and a tanker to spare for them.
   A point that has under 500 liters left when the booking begins, or under the setting, counts as
   having no water.
9. A delivery never closes the request of a building that a report has left short.
10. When tankers are short, no load takes a building past three days while it passes over a neighbor
    that its point is serving, that it could reach in time, and that's left under three days for lack
    of a tanker. A point is serving those that it brings water, and those with none nearer in reach.
    A load counts the water of the trips that start before it.
11. No booking makes, and no cut leaves, an unsent stop that's too small.
12. Water that has been recorded as delivered always counts as drawn.
13. Taking back a departure changes no tank's level and no building's wait. A refusal changes nothing.
14. A report never cuts water that's on the road while the building keeps an unsent stop.
15. No building that's under three days gets nothing for lack of a tanker, when moving one whole load
    to another tanker would serve it. One whose turn hasn't come still waits.

Tankers "suffice" if each point's have time for all the water that it's first given to carry.

With a setting above 0, rules 4, 8 and 10 may overlook a cut of less than the setting, a point's last
liters under the setting, and twice the setting in each building's share, and nothing more.

A booking is accepted even if its planning gives up. After 200 rounds, that's the one exception to
rules 4 and 10. After planning the day again 10 times, or giving the same building a trip from the
same point twice, it's the one exception to rule 15.

## Other rules

### Buildings and the fleet
- Reports are taken on trust, and past days are kept forever.
- The admin can delete their own account. Another is then added by starting with a new `ADMIN_NAME`.
- A building is in the Chennai area, with up to 1,000,000 liters and 10,000 residents. A tanker
  carries 500 to 50,000 liters, and works from one filling point.
- A lane with no entry takes any tanker. A filling point with no allowance has no water.
- **Spellings.** An address is a PIN code, a lane and a door, and can be registered once. Case, spaces
  and punctuation don't count, there or in the list of narrow lanes. "St" and "Rd" at the end of a
  lane's name count as "Street" and "Road", so "East" is also "Ea Street". In a door, leading zeros
  don't count, and nor does "No", "Door", "Door No" or "D No" at its start when a number comes next.
  Where an earlier release's entries name one lane, the narrowest holds, and the first start cuts any
  unsent stop that doesn't fit it.

### Requests
- A request is to fill the tank. It waits while the tank is nearly full, as `nearly_full`, or else
  while it has less room than its smallest delivery, as `too_small`. If `nearly_full` counted water
  on its way, it gives the tank's level, its size and those liters, as they were at the booking.
- The queue and a booking go by days of supply, counting water that's on its way, and then by who has
  waited longer. The wait runs from the asking, or from when more than 0 liters were last recorded
  there, whichever is later. A record is timed by when it's entered, and not by its `at`.
- **When a request closes.** It closes if a report leaves no room for anything that was booked, and
  otherwise with its last delivery. But it stays open if water that its last booking counted on was
  cut, unless that was only for lack of room or from an earlier day's load, and the tank ends over
  nine tenths full. The tank also has to end that full if a report since that booking showed more
  room than was estimated, or more residents, or turns out to include a load that wasn't recorded
  yet. If a request would stay open, the next booking considers it even while its water is on the way.
- A caretaker can't withdraw or remove a building while water is on its way to it. Deleting the
  account always works, and cancels those stops. They then count as recorded, with 0 liters.

### Sharing the water
- With enough water and tankers at the nearest point, a building is served from there. Otherwise
  several points in reach may serve it on one day, each by its own tankers.
- A building's smallest delivery is the least of the setting, a day's use by its residents, and half
  its tank, rounded up. It's shown as `smallest_delivery_liters`. A stop under that is too small,
  unless it's at least half of its tanker.
- **Turns.** As the line of equal days rises, a building comes in when its share in whole liters,
  times its wait plus a half, reaches its smallest delivery. It then gets that, or its share if that's
  more. The wait is the days from the Chennai date on which it began to the day being booked, and at
  least 1, and ties go by the queue. The smallest delivery also has to fit whole at one point in
  reach, beside those of all who came in before. The first that the water can't cover sits out, with
  all who would come in after it for that water, and what's left goes to those who are in, toward
  equal days. A share that lies across points may lose a part that's too small, but apart from rule
  3's exception, that doesn't change who gets water. Where tankers don't suffice, one that's left with
  nothing takes the place of one whose turn is later, at a point in its reach. But if planning then
  takes many rounds, a stop on a tanker's full day may be kept ahead of another building's turn,
  within what rule 4 overlooks.
- **Reasons.** A booking gives a building that some tanker fits one reason, which is the first of
  these that's true. A fall chooses between the last two in the same way.
  - `too_small`: it lacks less than its smallest delivery, and a point in reach has a tanker with
    time, and either has that much left or has a line that would fill the tank.
  - `no_tanker`: a point in reach has water left, or takes another building further, and has no
    tanker with time.
  - `waiting_turn`: it gets nothing although it's under the line, or would be if nobody took turns.
    This gives its smallest delivery and its wait.
  - `rationed`: this names the nearest point that serves it, or the nearest in reach, and its days
    count all its water. If that point counts as having no water, it gives the point's liters, and
    says that they're too few.

### Loads and times
- Tankers start from 06:00, and no arrival period starts after 20:00. Today can be booked until
  20:00, and tomorrow from then on. A trip that isn't sent by 20:00 lapses, and takes no room in
  the tank. Its stops show as missed until they're cut, always as `not_sent`.
- Times allow 20 minutes to fill, 15 at each stop, and 15 km/h in a straight line. An arrival period
  lasts an hour, and doesn't move if the tanker is sent late.
- A load goes to the neediest building, and is filled up for the neediest within 1 km of it. An
  order may be split between loads or points, so that no part is too small. A load leaves part full
  if no neighbor needs the rest, or it's too little for a stop.
- When tankers are short, the driest buildings go first, whichever point they're nearer. But those
  whom idle tankers elsewhere can serve go last, if that leaves the driest buildings better off.
  They all do or none does, so a plan isn't always the most that the tankers could carry.
- **Spread loads.** If anyone would be left without a tanker, each point whose tankers are too few
  spreads its loads. A load then first brings the neighbors that it can serve, neediest first, up to
  three days, or to their smallest delivery if that's more. What's left is shared among those stops
  toward equal days, and any more goes to other neighbors, if it's enough for a stop. That may cost
  extra stops, and so deliver less water. A load that turns out to break rule 10 once it's packed
  takes nobody past three days, even if it then leaves part full.
- If small shares would take more stops than the tankers have time for, and no other point can help,
  fewer buildings get larger ones, so that more of the water is delivered. Where loads are spread,
  those stop at three days too.
- **Moved loads.** For rule 15, the other tanker must fit the load, with no stop too small, and its
  lanes, and be at a point in reach of its stops. There must be time and water for both trips, and the
  water has to be more than rounding or the setting may leave a point. Loads that go only to buildings
  which already had three days count as spare, and are planned again with what's left. The freed trip
  brings the driest such building, and then its dry neighbors, up to three days. The day's water is
  then shared afresh, so they may get more or less. One that loses its stop because its turn hasn't
  come may still be cut as `no_tanker`.

### After a booking
- A fall, a fuller tank, a withdrawal, a changed tanker or a narrower lane cuts bookings at once, and
  the rest keep their periods. New requests, a higher allowance and freed water wait until a
  dispatcher books again. That may move any unsent delivery, and replaces that day's cuts for the
  buildings that it considers.
- A fall cuts only that point's unsent trips. What's left, however little, is shared by turns among
  those who are booked on them, counting what other points bring them.
- A report or a record cuts unsent stops first, whatever their periods, and the latest of those first.
  A sent stop loses only what wouldn't fit, as it arrives, with every unsent one gone.
- If a cut would leave an unsent stop too small, the stop is dropped, and the rest of it is cut as
  `too_small`. Its water waits for the next booking, even in a fall. A stop that's only too small
  because the setting, its tanker or its building has changed stays until something cuts it, and a
  fall keeps it whole or drops it.
- A trip can't be sent before it's due to start, or before the tanker's earlier deliveries are
  recorded. While it's sent, its water counts as drawn, and isn't rationed.
- **Taking back.** It's refused as `not_sent`, or else `already_delivered` if any stop is recorded,
  even with 0 liters, or else `day_over` from 20:00 on the trip's day. Otherwise the trip is unsent,
  its stops keep their periods, and what it was spared on the road applies, in this order.
  - A stop that a report cut to nothing is dropped, and so is one that it left too small, if it still
    is. If an earlier release sent the trip and it has been cut, every stop that's too small goes.
  - The whole trip is canceled if its tanker has become too small, is off the road or works from
    another point. Otherwise it loses any stop whose lane the tanker no longer fits.
  - If too little of the allowance is left, it's rationed as in a fall.

  A trip with no stops left is removed, but its buildings' requests stay open.
- A delivery raises the estimated level, unless the caretaker has reported since its time, so the
  order of recording doesn't matter. It may be more than was booked, if the tanker had that spare,
  and then it undoes as much of the day's cuts for lack of room.

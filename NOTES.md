# Notes

## Open questions
- Should rule 3 outrank rules 4 and 8? With parts that can't be too small, a booking sometimes finds no
  way to keep those two for just the buildings whose turn has come. It then keeps them and changes who
  gets water, so asking again can still win a turn. That took 3 of 5.9 million tries in drawn towns
  with very little water.

## Rules that must always hold
1. A trip is never assigned more than its tanker carries.
2. A building is never assigned more than its tank is estimated to have room for, however many
   points serve it.
3. Asking again, withdrawing, or writing the address in another of the ways below never improves a
   building's place, or brings its turn sooner. Where tankers suffice and nothing else has changed,
   it never takes a building from `waiting_turn` to a delivery.
4. Rationing cuts the best-supplied buildings first, whichever point in reach the water comes from.
5. No water is booked beyond a filling point's allowance for the day.
6. Every liter that's cut from a delivery is explained, with a true reason and figures.
7. A tanker is never booked into a lane that's too narrow for it, or for two trips at once.
8. Booking cuts nobody while a point in reach has both water and a tanker to spare for them.
   A point that has under 500 liters left when the booking begins, or under the setting, counts as
   having no water.
9. A delivery never closes the request of a building that a report has left short.
10. When tankers are short, no load takes a building past three days while it passes over a neighbor
    that its point is serving, that it could reach in time, and that's left under three days for lack
    of a tanker. A point is serving those that it brings water, and those with none nearer in reach.
11. No booking makes, and no cut leaves, an unsent stop that's too small.
12. Water that has been recorded as delivered always counts as drawn.
13. Taking back a departure changes no tank's level and no building's wait. A refusal changes nothing.
14. A report never cuts water that's on the road while the building keeps an unsent stop.
15. No building that's under three days gets nothing for lack of a tanker, when moving one whole load
    to another tanker would serve it. One whose turn hasn't come still waits.

"The setting" is the dispatchers' smallest delivery. Above 0, rules 4, 8 and 10 may overlook a cut of
less than the setting, a point's last liters under the setting, and twice the setting in each
building's share, and nothing more.

## Other rules
- Every resident counts as 135 liters a day. Anyone may sign up, and reports are taken on trust, but
  dispatchers can see, correct and remove any building. Past days are kept forever.
- The admin can delete their own account. Another is then added by starting with a new `ADMIN_NAME`.
- An address is a PIN code, a lane and a door, and can be registered once. Case, spaces and
  punctuation don't count, and "St" and "Rd" at the end of a lane's name count as "Street" and "Road",
  here and in the list of narrow lanes. Since spaces don't count, "East" is also "Ea Street".
- Of an earlier release's entries that now name one lane, the narrowest holds. At the first start,
  a stored unsent stop that no longer fits its lane is cut.
- Nor do leading zeros in a door's numbers count, or "No", "Door", "Door No" or "D No" at its start
  when a number comes next. Stored buildings that share an address all stay, and work as usual.
- A caretaker has at most 200 buildings, each in the Chennai area with up to 1,000,000 liters and
  10,000 residents. A tanker carries 500 to 50,000 liters, and works from one filling point.
- The setting is from 0 to 2,000 liters, and starts at 0. Changing it cuts nothing by itself.
- A building's smallest delivery is the least of the setting, a day's use by its residents, and half
  its tank, rounded up. A stop under that is too small, unless it's at least half of its tanker.
- A request is to fill the tank. It waits while the tank is over nine tenths full, as `nearly_full`,
  or else while it has less room than its smallest delivery, as `too_small`.
- If `nearly_full` counted water that was on its way, it gives the tank's level, its size and those
  liters, as they were at the booking. A cut that an earlier release made has no such figures.
- The queue goes by days of supply, counting water that's on its way, and then by who has waited
  longer. So does a booking. The wait runs from the asking, or from when more than 0 liters were last
  recorded there, whichever is later. A record is timed by when it's entered, and not by its `at`.
  Records that an earlier release took don't restart a wait.
- For turns, the wait is the days from the Chennai date on which it began to the day being booked,
  and at least 1. For a request that was stored before there were turns, it began with the asking.
- As the line of equal days rises, a building comes in when its share in whole liters, times its wait
  plus a half, reaches its smallest delivery. It then gets that, or its share if that's more. Ties go
  by the queue. The first that the water can't cover sits out, with all who would come in after it
  for that water, and what's left goes to those who are in, toward equal days.
- To come in, a building's smallest delivery also has to fit whole at one point in its reach, beside
  those of all who came in before it. A share that lies across points may lose a part that's too small,
  but that doesn't change who gets water, unless rule 4 or 8 would otherwise be broken.
- Tankers suffice if each point's have time for all the water that it's first given to carry. Where
  they don't, one that's left with nothing takes the place of one whose turn is later, at a point in
  its reach.
- One that gets nothing although it's under the line, or would be if nobody took turns, is cut as
  `waiting_turn`, with its smallest delivery and its wait, unless its reason is `no_tanker`. One that's
  better supplied than that is `rationed`.
- A request closes with its last delivery, unless water that its last booking counted on was cut.
  If that was only for lack of room, or from an earlier day's load, it still closes where the tank
  ends over nine tenths full. It also closes if a report leaves no room for anything that was booked.
- If a report since the building's last booking showed more room than was estimated, or more
  residents, or turns out to include a load that wasn't recorded yet, its last delivery closes the
  request only where the tank ends over nine tenths full. Unless it will, the next booking considers
  the building even while that water is on its way.
- A caretaker can't withdraw or remove a building while water is on its way to it. Deleting the
  account always works, and cancels those stops. They then count as recorded, with 0 liters.
- A lane with no entry takes any tanker. A filling point with no allowance has no water.
- A booking makes no trips from a point that counts as having no water, and measures no reach from it.
  A cut that names it gives its liters, and says that they're too few. A fall still shares any amount.
- Tankers start from 06:00, and no arrival period starts after 20:00. Today can be booked until
  20:00, and tomorrow from then on. A trip that isn't sent by 20:00 lapses, and takes no room in
  the tank. Its stops show as missed until they're cut, always as `not_sent`.
- Times allow 20 minutes to fill, 15 at each stop, and 15 km/h in a straight line. An arrival period
  lasts an hour, and doesn't move if the tanker is sent late.
- A building's reach is every filling point no more than 5 km further off than the nearest that has
  water left and a tanker that fits its lane. Several of them may serve it on one day, each by its
  own tankers. With enough water and tankers at the nearest, it's served from there.
- Where a point has a tanker with time for a building that's cut, its water takes no other building
  to more days of supply. Rounding may leave it a liter for each building in reach that's cut.
- When tankers are short, the driest buildings go first, whichever point they're nearer. But those
  whom idle tankers elsewhere can serve go last, if that leaves the driest buildings better off.
  They all do or none does, so a plan isn't always the most that the tankers could carry.
- For rule 15, the other tanker must fit the load, with no stop too small, and its lanes, and be at a
  point in reach of its stops. There must be time and water for both trips. Loads that go only to
  buildings which already had three days count as spare, and are planned again with what's left.
  A point's water for the freed trip has to be more than rounding or the setting may leave it.
- The freed trip brings the driest such building, and then its dry neighbors, up to three days. The
  day's water is then shared afresh, so they may get more or less. One that loses its stop because
  its turn hasn't come may still be cut as `no_tanker`.
- If small shares would take more stops than the tankers have time for, and no other point can help,
  fewer buildings get larger ones, so that more of the water is delivered.
- A booking gives a building one reason. It's `no_tanker` if a point in reach has water left, or
  takes another building further, and has no tanker with time. Otherwise it's `rationed`, and names
  the nearest point that serves the building, or the nearest in reach. Its days count all its water.
- A load goes to the neediest building, and is filled up for the neediest within 1 km of it. An
  order may be split between loads or points, so that no part is too small. A load leaves part full
  if no neighbor needs the rest, or it's too little for a stop.
- What a building lacks is cut as `too_small` if it's less than its smallest delivery, and a point in
  reach has a tanker with time, and either has that much left or has a line that would fill the tank.
- Where tankers are short and planning takes many rounds, a stop on a tanker's full day may be kept
  ahead of another building's turn, within what rule 4 overlooks.
- If those loads would leave anyone without a tanker, each point whose tankers are too few spreads
  its loads. A load then first brings the neighbors that it can serve, neediest first, up to three
  days. What's left is shared among those stops toward equal days, and any more goes as above. That
  may cost extra stops, and so deliver less water. Larger shares then stop at three days too.
- A building that's under three days gets its smallest delivery, even if that takes it past them.
  What's too little for another stop goes to the load's own stops.
- For rule 10, a load counts the water of the trips that start before it. If it turns out to pass a
  neighbor over once it's packed, it takes nobody past three days, even if it then leaves part full.
- A booking whose planning is cut short after 200 rounds is accepted. That's the one exception to
  rules 4 and 10. So is one that still has a load to move after planning the day again 10 times, or
  after giving the same building a trip from that point twice. That's the one exception to rule 15.
- A fall in the allowance, a fuller tank, a withdrawal, a changed tanker or a narrower lane cuts
  bookings at once, and the rest keep their periods. A fall cuts only that point's unsent trips.
  It's shared by turns among those who are booked on them, counting what other points bring them.
- If a cut would leave an unsent stop too small, the stop is dropped, and the rest of it is cut as
  `too_small`. That keeps the request open, and so does `waiting_turn`. Its water waits for the next
  booking, even in a fall.
- A report or a record cuts unsent stops first, whatever their periods, and the latest of those first.
  A sent stop loses only what wouldn't fit, as it arrives, with every unsent one gone.
- A stop that's only too small because the setting, its tanker or its building has changed stays until
  something cuts it. In a fall it's then kept whole or dropped.
- New requests, a higher allowance and freed water wait until a dispatcher books again. That may
  move any unsent delivery, and replaces that day's cuts for the buildings that it considers.
- A trip can't be sent before it's due to start, or before the tanker's earlier deliveries are
  recorded. While it's sent, its water counts as drawn, and isn't rationed.
- A dispatcher may take back a departure, on trust that the tanker was never filled. That's refused as
  `not_sent`, or else `already_delivered` if any stop is recorded, even with 0 liters, or else
  `day_over` from 20:00 on the trip's day. The trip is then unsent, and its stops keep their periods.
- What a trip was spared while it was sent applies once it's taken back, in this order. A stop that a
  report cut to nothing is dropped, and so is one that it left too small, if it still is. Then the trip
  is cut to fit its tanker and lanes. Then, if too little of the allowance is left, it's rationed as
  in a fall. A trip with no stops left is removed. Cuts that were made meanwhile aren't undone, and
  a request stays open even if its stop is dropped.
- An earlier release didn't note which stop a report left too small. So if a trip that it sent has been
  cut on the road, taking it back drops every stop that's too small.
- A delivery raises the estimated level, unless the caretaker has reported since its time. So one
  that's recorded late needs its `at`, and then the order of recording doesn't matter. It may be more
  than was booked, if the tanker had that spare, and then it takes back as much of the day's cuts
  for lack of room.

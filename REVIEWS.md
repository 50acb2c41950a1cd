# Reviews

## 2027-01-08, of b01d445

Unless it says otherwise, each case has a setting of 0, tankers of 9,000 liters, one point at latitude
13.05, and buildings of 20 residents at 13.04. Every longitude is 80.25.

### Bugs
Both were seen on the unchanged build, just after 06:00 in Chennai.

**1. A report cuts a filled tanker's stop to 0, and keeps one that hasn't been sent.**
- Input: two tankers, an allowance of 18,000, and one request for an empty tank of 18,000. Book the
  day, which makes two trips of 9,000 with the same period. Send only the second that's listed. Then
  report a level of 9,100.
- Right: the 8,945 liters that still fit stay on the tanker that's on the road, and the unsent trip
  goes. That water is already drawn, and no owner would waste it in order to draw it again. It's what
  the program does if the first of the two trips is the one that's sent.
- Seen: the sent stop shows `on_its_way` with 0 liters, and the unsent one keeps 8,945. So 17,945
  liters of the allowance go to deliver 8,945. If the allowance then falls to 9,000, the building is
  assigned nothing, even after booking again, while a full tanker is on its way to it.
- With one tanker it also happens after taking back the first trip and sending the second, as in the
  ticket's case 7. That was seen with a set clock.

**2. An empty tank is told that it's over nine tenths full.**
- Input: one tanker, an allowance of 20,000, and one request for an empty tank of 9,900. Book the day,
  which makes trips of 9,000 and 900. Send the first, and book again. Take the departure back, and get
  the building's day.
- Right: a true reason for any cut (rule 6). The tank is at 0, and nothing is on its way.
- Seen: 900 liters are cut as `nearly_full`, with "The tank is over nine tenths full, so the request
  waits for a later booking." It says the same before the taking back, with no word of the water that
  it counted. Booking once more after the taking back restores the 900.

### For the owner to decide
Each of these is named in README.md, NOTES.md, a test or an earlier closing note. I tried them all.
- **Taking back leaves a fall uneven.** In the ticket's case 7, lower the allowance to 9,000 and then
  take the first trip back. The three dry buildings keep 6,000, 3,000 and 0, and Third is told that A
  "has 0 liters of its allowance to share", though nothing is drawn. Booking again gives each 3,000,
  but nothing prompts it, and README.md offers sending again as just as good.
- **A deleted account blocks taking back.** If First's caretaker leaves after a mistaken departure,
  the reply is `already_delivered`, and 9,000 liters stay drawn. That's the harm the ticket is about.
- **A smaller tanker cancels the whole trip.** Change it to 8,000 while it's sent, and take the trip
  back. Both stops go, although README.md and NOTES.md say that the trip is "cut to fit".
- **A full tank's request outlives taking back.** Report it full once its sent stop is due, and take
  the trip back. The next day it's booked 1,912 liters.
- **A small, busy tank is cut before a well-supplied one.** With 4,600 of 5,000 liters and 100
  residents at 06:00, a building is first in the queue and runs dry at 14:10. It's cut as
  `nearly_full`, and all 3,000 liters go to one that has 22 days of supply.
- **500 liters hide a full point.** With 500 at the nearest point and 90,000 at latitude 13.10, two dry
  buildings get 250 each. With 499 at the nearest, the further point serves them.
- **A stranger can take the water.** One new account with 200 false buildings of 10,000 residents left
  a real, dry one 8 liters of 900,000.
- **The last load can give 2 residents 33 days,** while 60 dry ones who are 2 km off get nothing.
- **A report that includes an unrecorded load** cut the next from 9,000 to 56, and recording the first
  didn't restore it.
- **A request can close with the tank half full.** A dry tank of 6,000 with 100 residents is booked at
  06:00, and reported as 6,000 of 12,000. Its delivery at 16:25 closes the request at 6,141.
- **Many points close together can fail a booking.** With 10,000 buildings and 176 points inside 4 by
  2 km and a setting of 1,000, one booking took 106 s, and another got 503 after 122 s. I don't count
  it as a bug, since no real city has points so close.

### What else was tried
Cases that need a time of day ran on a scratch copy, whose only change was a clock that can be set.
None of these showed a bug:
- 650,000 random steps in 4,300 towns, over several days, with tanks and tankers from the least size
  to the greatest. None got a 500, and no taking back changed a tank or a request.
- 27,000 bookings, judged for unused water and for their cuts' reasons.
- Cities of up to 40,000 buildings or 100 points. The slowest booking took 32 s.
- Strangers, a newcomer who takes a deleted admin's name, takings back that race with records, and
  kills after a booking and during an account's deletion.
- Odd dates, and odd doors and lanes, some in Tamil. "1 2" and "１２" are other doors than "12".

## 2027-01-09, of 727f2c2

The code is as it was for the review above, so its two bugs still stand. The same defaults apply here.

### Bugs
Both were seen on the unchanged build, between 07:15 and 07:40 in Chennai.

**1. Raising an allowance leaves eight dry buildings with nothing, and their water goes to one with 20 days.**
- Input: point A is at 13.05 with one tanker, and B at 12.92 with three. All carry 6,000. Eight empty
  tanks of 6,000 at 12.99 ask first, and both points are in their reach. Then eight more at 13.11 ask,
  which only A reaches. Last is a tank at 12.91 with 54,000 of 108,000, which only B reaches. Allow
  48,000 at each point, and book. Then raise A to 100,000, and book again.
- Right: all sixteen empty tanks are filled both times, the first eight from B. The first booking does
  just that, and its trips are still possible. SPEC.md cuts the best-supplied first, and NOTES.md says
  that "those whom idle tankers elsewhere can serve go last, if that leaves the driest buildings better off".
- Seen: at 07:38 the second booking gives the eight at 13.11 nothing, as `no_tanker`, and tells them
  that "Buildings with fewer days of supply go first". All of B's 48,000 take the last tank from 20 days
  to 37.77. B's tankers stand idle from 09:53, and 52,000 liters stay at A. With a clock set to 06:00,
  seven get nothing.
- One point with a narrow lane shows it too. It has 96,000 liters and three tankers of 6,000, one 200 cm
  wide and two 250. All buildings are at 12.99. Eight empty tanks of 6,000 ask, then eight in a lane of
  220 cm, and then one with 54,000 of 100,000. At 07:16 the narrow tanker spends three trips on the wide
  lane, two dry buildings get nothing, and their 12,000 liters go to the one with 20 days. The wide
  tankers are idle from 13:12. If the narrow lane asks first, all sixteen are filled.

**2. Withdrawing and asking again brings a building's turn sooner.**
- Input: a setting of 2,000, and points at 13.05 and 13.06, each with 3,000 liters and a tanker. Empty
  tanks of 6,000, 3,000 and 2,000 ask in that order. Book the day. Then withdraw the first request, ask
  again, and book again.
- Right: withdrawing never brings a turn sooner (rule 3, and SPEC.md's "Asking twice never improves a
  building's place"). The three tie, so the first in the queue shouldn't be the one to sit out. Each
  can have 2,000, as they do if one point has all 6,000.
- Seen: the first booking gives 0, 3,000 and 2,000, and leaves 1,000 unbooked. The building that's first
  in the queue is cut as `waiting_turn`, and just booking again changes nothing. Once it has withdrawn
  and asked again, it's last in the queue and gets 2,000, and its neighbor falls from 3,000 to 2,000.
- It's not a lone case. In 3,756 random tries with two points, three or four dry buildings and little
  water, 45 went from `waiting_turn` to a delivery in this way, and 345 others got more than before.

### For the owner to decide
These are further gaps that README.md or NOTES.md names or allows. I tried them all.
- **A busy point hides an idle one.** A has one tanker, and a point at 13.10 has five. Each has 500,000
  liters. Of 30 empty tanks of 9,000, six got nothing and twelve got 900, while the five never moved.
- **A fall at one point can leave the driest with nothing.** With 9,000 each at 13.05 and 13.06, lowering
  the first to 0 took all of a dry building's water. Its neighbor, with 20 days, kept 9,000 from the
  second. Booking again swaps them, but nothing prompts it.
- **Asking again can also pay when tankers are short.** At 18:00, with two points of one tanker each and
  four buildings, a dry one that was cut as `no_tanker` got 3,000 by withdrawing and asking again. The
  one that it fell behind lost its 3,000. Its place was no better, so rule 3 may allow this.
- **"St" gets a tanker into a narrow lane.** With Mada Street entered as 200 cm, a building in "Mada St"
  was booked a tanker of 250 cm. Nothing warns of it, and no route corrects a building's lane.
- **A mistaken record can't be put right.** Recording 6,000 at a stop closes its request, and a second
  record gets 409. If the water never came, the caretaker has to report and ask again, with a new wait.
- **A late tanker keeps its old period.** A trip that was sent at 15:00 showed its caretaker
  `on_its_way`, arriving from 06:25 to 07:25.

### What else was tried
The random bookings, the year, and the cases at 06:00, 15:00 and 18:00 ran on a scratch copy, whose only
change was a clock that can be set. None of these showed a further bug:
- 720 stores written by six earlier commits, back to the first stored layout, and opened by this build.
  Their trips, cuts, tanks and requests were the same, and random steps after that got no 500.
- 8,700 bookings and 15,700 falls, mostly with a setting, in towns of up to 190 buildings and 8 points
  with mixed tankers and lanes. None was refused, and no booking left more water than NOTES.md allows.
- The routes with ordinary limits, in cities of up to 80,000 buildings or 7,500 stops at one point: the
  queue, taking back, a changed lane or tanker, and deleting an account. The slowest took 0.7 s.
- A year of daily bookings for 10,000 buildings, with no trips sent. Each took about 0.3 s, the server
  ended at 260 MB, and it restarted in 3 s.
- Each data file cut short, damaged or removed, a linked folder, and a second server on the same data.
  It either refused to start or had every building.
- Paging to the end, another caller's `next`, a record repeated with its `Idempotency-Key`, and odd lane
  names in a path.

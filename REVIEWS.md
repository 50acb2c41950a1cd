# Reviews

## 2027-01-08, of b01d445

Unless it says otherwise, each case has a setting of 0, tankers of 9,000 liters, one point at latitude
13.05, and buildings of 20 residents at 13.04. Every longitude is 80.25.

### Bugs
Both were seen on the unchanged build, just after 06:00 in Chennai.

**1. A report cuts a filled tanker's stop to 0, and keeps one that hasn't been sent.**
- Input: two tankers, an allowance of 18,000, and one request for an empty tank of 18,000. Book the
  day, which makes two trips of 9,000 with the same period. Send only the second that's listed. Then
  report a level of 9,100.
- Right: the 8,945 liters that still fit stay on the tanker that's on the road, and the unsent trip
  goes. That water is already drawn, and no owner would waste it in order to draw it again. It's what
  the program does if the first of the two trips is the one that's sent.
- Seen: the sent stop shows `on_its_way` with 0 liters, and the unsent one keeps 8,945. So 17,945
  liters of the allowance go to deliver 8,945. If the allowance then falls to 9,000, the building is
  assigned nothing, even after booking again, while a full tanker is on its way to it.
- With one tanker it also happens after taking back the first trip and sending the second, as in the
  ticket's case 7. That was seen with a set clock.

**2. An empty tank is told that it's over nine tenths full.**
- Input: one tanker, an allowance of 20,000, and one request for an empty tank of 9,900. Book the day,
  which makes trips of 9,000 and 900. Send the first, and book again. Take the departure back, and get
  the building's day.
- Right: a true reason for any cut (rule 6). The tank is at 0, and nothing is on its way.
- Seen: 900 liters are cut as `nearly_full`, with "The tank is over nine tenths full, so the request
  waits for a later booking." It says the same before the taking back, with no word of the water that
  it counted. Booking once more after the taking back restores the 900.

### For the owner to decide
Each of these is named in README.md, NOTES.md, a test or an earlier closing note. I tried them all.
- **Taking back leaves a fall uneven.** In the ticket's case 7, lower the allowance to 9,000 and then
  take the first trip back. The three dry buildings keep 6,000, 3,000 and 0, and Third is told that A
  "has 0 liters of its allowance to share", though nothing is drawn. Booking again gives each 3,000,
  but nothing prompts it, and README.md offers sending again as just as good.
- **A deleted account blocks taking back.** If First's caretaker leaves after a mistaken departure,
  the reply is `already_delivered`, and 9,000 liters stay drawn. That's the harm the ticket is about.
- **A smaller tanker cancels the whole trip.** Change it to 8,000 while it's sent, and take the trip
  back. Both stops go, although README.md and NOTES.md say that the trip is "cut to fit".
- **A full tank's request outlives taking back.** Report it full once its sent stop is due, and take
  the trip back. The next day it's booked 1,912 liters.
- **A small, busy tank is cut before a well-supplied one.** With 4,600 of 5,000 liters and 100
  residents at 06:00, a building is first in the queue and runs dry at 14:10. It's cut as
  `nearly_full`, and all 3,000 liters go to one that has 22 days of supply.
- **500 liters hide a full point.** With 500 at the nearest point and 90,000 at latitude 13.10, two dry
  buildings get 250 each. With 499 at the nearest, the further point serves them.
- **A stranger can take the water.** One new account with 200 false buildings of 10,000 residents left
  a real, dry one 8 liters of 900,000.
- **The last load can give 2 residents 33 days,** while 60 dry ones who are 2 km off get nothing.
- **A report that includes an unrecorded load** cut the next from 9,000 to 56, and recording the first
  didn't restore it.
- **A request can close with the tank half full.** A dry tank of 6,000 with 100 residents is booked at
  06:00, and reported as 6,000 of 12,000. Its delivery at 16:25 closes the request at 6,141.
- **Many points close together can fail a booking.** With 10,000 buildings and 176 points inside 4 by
  2 km and a setting of 1,000, one booking took 106 s, and another got 503 after 122 s. I don't count
  it as a bug, since no real city has points so close.

### What else was tried
Cases that need a time of day ran on a scratch copy, whose only change was a clock that can be set.
None of these showed a bug:
- 650,000 random steps in 4,300 towns, over several days, with tanks and tankers from the least size
  to the greatest. None got a 500, and no taking back changed a tank or a request.
- 27,000 bookings, judged for unused water and for their cuts' reasons.
- Cities of up to 40,000 buildings or 100 points. The slowest booking took 32 s.
- Strangers, a newcomer who takes a deleted admin's name, takings back that race with records, and
  kills after a booking and during an account's deletion.
- Odd dates, and odd doors and lanes, some in Tamil. "1 2" and "１２" are other doors than "12".

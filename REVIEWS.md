# Reviews
Both bugs below have since been fixed. So have the first review's cases 1 and 4, and its case 5 and the second review's case 3 for a tire within 0.5 mm of its limit. The owner has left the other cases as they are.

## 2027-01-07, of 4c566da
One bug was found. "Day 100" is 100 days before now. Unless it says otherwise, the wear limit is 3.0, the tolerance 1.5, and tires are of one size.

### Bug: an overdue tire's date jumps years ahead while its truck goes unread
**Input.** A truck reads 0 on day 191, 40,000 on day 91 and 40,005 on day 88, after a quiet weekend. It hasn't been read since. Its tire at `1L` has been on since day 191, and measured 8.0 then and 4.0 on day 91.

**Right answer.** The tire is overdue, and has a `due` job. It has 9,995 miles left, and its truck did about 400 a day. README.md says that an unread truck is "taken to be still driving, at its last known pace", and both it and NOTES.md say that its tires "stay overdue" until the odometer is read.

**What it did.** `due_on` was 2045-01-07. The forecast listed the tire after a 14.0 with 110,000 miles left, and `GET /work?days=365` had no job for it and no tire to buy for it. Here is the same history, moved so that the last reading is of different ages:

| Days unread | 30 | 60 | 80 | 86 | 88 | 91 |
|-|-|-|-|-|-|-|
| `due_on` | 4 days ago | 32 days ago | 44 days ago | in 13 days | in 18 years | 65 days ago |
| Has a job | yes | yes | yes | yes | no | yes |

It lasts longer after a longer rest. A truck did 40,000 miles in 100 days, then 10 miles in three weeks in the yard, and was last read then. Its tire went from 7.2 to 3.2 in those 100 days, and has 1,990 miles left. It was overdue after 20 and 60 days unread, due between 2037 and 2040 with no job after 70, 75, 80, 85 and 88, and overdue again after 91.

Time alone does this: with no entry between them, two forecasts six seconds apart gave one tire 2034-12-25 and then 2026-11-04. These dates do follow NOTES.md's "pace of the last 90 days", so that rule and the promise can't both stand as they're written.

### For the owner to decide
Each of these follows the written rules, was seen, and could hurt a user. The worst is first.
1. **A job can fit a worse tire than it takes off, and then undo itself.** The steer limit is 5.0. A truck reads 0 on day 101 and 40,000 on day 1, and its `1L` measured 10.0 and 6.0 then, so it's due in 24 days. The storeroom has one 5.1. The job is `ready` with the 5.1, shown with the 21,000 miles that it has by the storeroom's limit. Once fitted, it has 1,000 and is due in two days. The next list swaps the 6.0 back, and so on, and `to_buy` stays empty. This goes beyond NOTES.md's first question, since it needs no steer limit: with `days=365`, a 10.0 is swapped for a 5.0 and back. Should a replacement have to be deeper, or last beyond `days`?
2. **An overdue tire can be fitted at the front as a sound one.** A truck reads 0 on day 300 and 40,000 on day 200, and not since. Its tire measured 14.0 and 10.0 then, and is 25 days overdue. Once it's moved to the storeroom, it's `at_rest` at 10.0 with 70,000 miles left, and a job fits it to another truck's `1L`. Neither report shows its 200 uncounted days on the road. Should it need measuring first?
3. **One fitting that's entered from too late a date wears out a whole size.** A truck does 400 miles a day, and is read from day 400 to day 1. A tire measured 20.0 on day 400 and 8.0 on day 20, but its fitting is entered from day 30. It's shown as worn out at 0.0, and so is the tire across from it, which measured 14.0 on day 20. README.md gives this limit only for a trailer before its first coupling.
4. **A steer tire is offered a partner that can't steer** (NOTES.md's second question). With a steer limit of 5.0, a stored 4.5 is suggested for a 5.5 at `1L`.
5. **A tire with no date has no job, however near its limit.** A 3.1 with 930 miles left, on a trailer that's been parked for 100 days, is listed after a 16.0, and isn't in `GET /work?days=365`. Once the trailer is coupled, it's due the next day.

The owner has already accepted late dates for a trailer that's back from a rest. Five days after a 95-day rest, a tire had 21 days of driving left and was dated 360 days ahead.

### Tried, and found sound
All of it was on the built server, with Postgres.
- 150 random fleets (3,600 tires), with irregular times, second trailers, duals, spares, retreads, unread trucks and steer limits. Mileage, estimated depths, miles left and dates (to within a day) agreed with a separate model in Python. Intervals added up, and the partners route agreed with the forecast. The 84 ready jobs' moves were accepted in a shuffled order, and fitted no tire that was then worn out.
- Odd steer limits, names with NULs and emoji, leap seconds, the years 0 and 9999, huge offsets, bad cursors, paging through ties, and fitting a scrapped tire by each route. Nothing got a 500.
- Each role, no token and a wrong token against twelve routes, and an `Idempotency-Key` that was repeated, changed and sent by another account.
- Forty callers at once on a position, a trailer, an odometer, moves, the settings and one key, and a restart.
- slow/large_fleet.sh, which passed. Forecasts and work lists took 5 to 6.5 s, and 8 s with four at once.

## 2027-01-07, of 16b9ce0
This second review looked where the first didn't, and found one more bug. The code is the same, so the first review's bug is still there. Days, limits and sizes are as above.

### Bug: with hourly readings, one old spare stops every forecast and work list
**Input.** 150 trucks have been read hourly for five years, as a tracking system would do it, which makes 6,570,000 readings (loaded by SQL). Each has a tire at `1L` that was fitted on day 365, and measured 18.0 then and 9.0 on day 30. So far the forecast takes 2 s. Now add one tire, measured at 18.0 on day 1,825, and fit it to one truck's `S1` from that day.

**Right answer.** The same forecast and work list, with one more tire, which is `at_rest` at 18.0. A spare gains no miles, so no reading bears on it. Nothing limits how often a truck may be read, and this fleet has under a third of the trucks in README.md's large one.

**What it did.** `GET /forecast?limit=1`, `GET /work` and another tire's `GET /tires/:id/partners` each got 507 after about 5 s: "this needs more than a request's memory limit of 1073741824 bytes: ask for less at a time". Asking for less doesn't help, even with `GET /work?vehicle_id=2&limit=1`, and nor does moving the spare to the storeroom. The reply doesn't point to the tire. The reports came back when its fitting was changed to day 1,600, which leaves 5,760,000 readings since then, and they took 2 s again once it was scrapped. So a fleet can also reach this with no new tire, just by going on reading its trucks.

README.md's large fleet fails in the same way when its last four years have eight readings a day. With seven, its forecast takes 15 s.

### For the owner to decide
Each of these follows the written rules, was seen, and could hurt a user. The worst is first.
1. **A worn-out steer tire waits while a trailer takes the only tire that could replace it.** The steer limit is 6.0. A trailer has 3.0 at `1L`, a truck that was entered after it has 1.0 at `1L`, and the storeroom has an 18.0 and a 5.5. The trailer gets the 18.0, and the truck's job is second and `short`, though the 5.5 would have done for the trailer. Should steer wheels choose first?
2. **A depth that's corrected by measuring again still sets the rate.** A tire measured 16.0 on day 100. After 40,000 miles, with its truck standing still, it's entered as 14.0 and then, 90 seconds later, as the true 4.0. It's shown at 4.0 with 20,000 miles left, is due in 50 days and has no job. With the 14.0 deleted, as README.md advises, it has 3,333 miles and is due in 8 days. Nothing shows that the slip still counts.
3. **A tire that has just been measured at 3.1 has no job if its truck's reading is two weeks late.** A truck reads 0 on day 100 and 34,000 on day 15. Its `1L`, the only tire of its size, measured 12.0 on day 100 and 3.1 on day 1. Over a tenth of that gap is uncounted, so it has no rate or date, and `GET /work?days=365` is empty. After the next reading it's due today. This is another way into the first review's fifth case.
4. **One damaged tire can wear out a whole size, even once it's scrapped.** A truck does 400 miles a day, and gets ten tires at 16.0 on day 100. On day 90 one is flat-spotted, rightly measured at 2.0, taken off and scrapped. The other nine, which haven't been measured since, are all `worn_out` at 0.0, with nine to buy. README.md warns of this only for a mistyped depth.
5. **An unread truck's intervals can look like an exact zero.** A truck was last read on day 30. With `from` on day 20 and no `until`, its report has 0 miles, no estimate and no uncounted time. With `until` set to now, it shows the 20 uncounted days.

### Tried, and found sound
All of it was on the release build, with Postgres.
- Scrapping a tire while it's being fitted, or while its fitting is being reopened, and deleting a truck while it's being read, 150 times each. One of each pair was refused every time.
- 480 rotations of twelve tires, each retried under its own `Idempotency-Key`, while the database's connections were cut several times a second. Calls got 200 or 503, and each rotation was made just once.
- On the 500-truck fleet, 2,500 unrelated entries from 64 callers at once, and none was refused. In a rush of 24 forecasts, work lists and searches for partners, all were answered, and no rotation or mileage report took over 0.5 s. Thirty callers who hung up didn't hold up the next forecast.
- A truck with 4 to 60 couplings a day for five years. Its 219,005 intervals at the most took 4 s, and added up.
- A replaced token, which was refused at once, also with a key that it had used before.
- Misplaced and repeated JSON fields, depths such as 7.90 and 1e999999999, times under a microsecond apart, and the largest ids and offsets. Nothing got a 500.

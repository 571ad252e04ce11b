# Notes

## Rules that must always hold
1. A tire is never in two positions at once, and a position never holds two tires.
2. A trailer is never behind two trucks at once, so no mile is counted twice.
3. A tire gains miles only while it's on the road: on a truck, or on a trailer that a truck is pulling. Spares and tires in the storeroom gain none.
4. The whole miles divided among a truck's intervals add up to its odometer difference, and no interval gets fewer than none.
5. A guess is never passed off as a fact. Miles that were split between two readings are marked as an estimate.
6. A tire at or below its own limit, which for a steer tire is the higher of the two, is always shown as worn out, with no miles left.
7. A suggested partner matches in size, isn't worn out, and has an estimated depth within the tread tolerance. A steer tire's partner wouldn't be worn out as a steer tire.
8. The steer limit never changes any mileage, rate of wear or estimated depth. Without one, a steer tire is treated as any other is.
9. A tire with under 2,000 miles of measured wear never changes any tire's rate.
10. While a vehicle stays on the road unread, and rates of wear stay the same, time alone never puts off its tires' dates, or takes them away. Time can change a rate, when a scrapped tire stops counting.
11. A tire on the road within 0.5 mm of its limit always has a job.
12. No tire is in two jobs of a work list. Until something else is entered, the `ready` jobs' moves are all accepted, whichever of them are made and in any order.
13. Once a job's moves are made, its wheel has no worn-out tire, and two tires on it match in size and are within the tolerance. A `due` job never replaces a due tire with a shallower one.

## Other rules

### Entries
- Entries may come late and in any order. Their times run from 1970 to five minutes from now, since a clock may be fast.
- A fitting or a coupling includes its start and not its end, so the next can begin at the same moment.
- A move is refused if one of its tires has been moved since. Older history is entered as fittings.
- Serials and sizes are compared without spaces or case. Depths are in millimeters, to one place.
- A vehicle with any history can't be deleted.

### Reports
- A tire's total is marked as an estimate if any of its parts is, even where the guesses cancel out, as in a rotation on one truck.
- Forecasts, work lists and searches for partners run four at a time on each server, and so do mileage and interval reports. One waits up to 90 s for its turn.

### The forecast
- A tire's wear is the depth that it lost between measurements, over the miles between them. A gap between two is left out if it has no miles, or if over a tenth of its time on the road is uncounted. A depth that rises by more than 1 mm begins a new tread, and earlier wear is ignored. The gaps that are left make up the 2,000 miles of rule 9.
- Tires are pooled by size, and `rate_from` says whether a tire goes by its own wear or its pool's. With no rate, its `estimated_mm` is its measured depth, and it has no `miles_left` unless it's worn out.
- A scrapped tire stays in its pool until its latest measurement is over 365 days old. It keeps its mileage, and is never suggested as a partner.
- A vehicle's pace comes from 90 days, including those that it stood still, but not any before a trailer's very first coupling. Uncounted time on the road is taken to be driven at the same speed as the rest. There's no pace if those days have no miles, or under a second on the road.
- The 90 days end now, unless the vehicle has gone unread. Then they end at its latest counted moment on the road, and with no such moment it has no pace. It has gone unread if it has been on the road both in the last 90 days and since that moment, as a truck has since its last reading, or if those days have some uncounted time on the road and no counted miles.
- `due_on` assumes that the tire's present vehicle keeps its pace, including since its latest readings, so it may be in the past. There's no date beyond a century.
- The forecast lists `worn_out` tires, then those `on_the_road`, then those `at_rest` (spares and the storeroom), then the `unmeasured`. Within each, they go by date, miles left and depth.
- A difference in depth that equals the tolerance is within it. Partners in the storeroom come first, then spares, then those on the road, and within each the closest in depth.

### The work list
It goes by the forecast's figures, and its "depth" is `estimated_mm`. Empty positions are ignored, and its days are in UTC.
- A wheel has one job at most, with the first `reason` that applies: `worn_out` if one of its tires is, `due` if one is, and `mismatched` if its two tires differ in size, or in depth by more than the tolerance. An unmeasured tire has no depth to differ in.
- Jobs go in that order of reasons, except that spares come last of all. `due` ones go by the earliest `due_on` on the wheel, and those with none come after those with one. Ties go by vehicle id, axle or spare number, and then left before right.
- Jobs choose tires in that order. A tire is suitable if it meets what README.md says of those that a `ready` job fits, and no earlier job chose it. One that's passed over is left for later jobs, and tires that come off aren't reused.
- A tire's match is the other suitable tire closest to it in depth, within the tolerance. Ties in any choice go to the deeper, then the lower id.
- The first step that applies gives a job's `state`:
  1. If the wheel's tires differ in size, or one is unmeasured, it's `inspect`.
  2. If one of its tires is neither worn out nor due, and has a match, it stays, and the match replaces the other. If both could stay, the deeper does. It's `ready`.
  3. Unless the reason is `mismatched`, all of the wheel's tires are replaced. One tire gets the deepest suitable tire. Two get the deepest that has a match, on the outside, and its match inside. If those exist, it's `ready`.
  4. Otherwise it's `short`.
- `to_buy` counts every tire on the wheels of `short` jobs, apart from `mismatched` ones, for the whole fleet. Neither `vehicle_id` nor paging changes it, or any job's choice.

### Entries from a fast clock
- A move that's dated in the next five minutes changes a tire's `place` at once, and so its limit.
- If a tire's fitting or latest measurement is dated ahead, the time that it has left runs from then.
- `POST /moves` refuses a tire until the time of its last move has come. Until then no job chooses a tire that's coming off, and a job that would be `ready` to take off one that's going on is `inspect`, and chooses nothing.

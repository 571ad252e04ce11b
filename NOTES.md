# Notes

## Open questions
None.

## Rules that must always hold
1. A tire is never in two positions at once, and a position never holds two tires.
2. A trailer is never behind two trucks at once, so no mile is counted twice.
3. A tire gains miles only while it's on the road: on a truck, or on a trailer that a truck is pulling. Spares and tires in the storeroom gain none.
4. The whole miles divided among a truck's intervals add up to its odometer difference, and no interval gets fewer than none.
5. A guess is never passed off as a fact. Miles that were split between two readings are marked as an estimate.
6. A suggested partner matches in size, is above its wear limit, and has an estimated depth within the tread tolerance. A steer tire's partner wouldn't be worn out as a steer tire.
7. A tire that's at or past its wear limit is never shown as having miles left, and never suggested as a partner.
8. While a vehicle stays on the road unread, and rates of wear stay the same, time alone never puts off its tires' dates, or takes them away. Time can change a rate: a scrapped tire leaves its size's pool when its latest measurement passes 365 days, and if it was the only worn one, tires that had only its rate lose their dates.
9. A tire with under 2,000 miles of measured wear never changes any tire's rate.
10. No tire is in two jobs of a work list. Until something else is entered, the `ready` jobs' moves are all accepted, whichever of them are made and in any order.
11. Once a job's moves are made, its wheel has no worn-out tire, and two tires on it match in size and are within the tolerance.
12. A steer tire at or below its limit is always shown as worn out.
13. The steer limit never changes any mileage, rate of wear or estimated depth.
14. With no steer limit, a steer tire is treated as any other tire is.
15. A `due` job never replaces a due tire with a shallower one.
16. A tire on the road within 0.5 mm of its limit always has a job.

## Other rules
- Entries may come late and in any order. Their times run from 1970 to five minutes from now.
- A fitting or a coupling includes its start and not its end, so the next can begin at the same moment.
- A move is refused if one of its tires has been moved since. Older history is entered as fittings.
- A truck pulls one trailer on each hitch, so that a forgotten uncoupling is noticed.
- Between two readings, a truck is taken to drive at a steady speed. A change between two equal readings is no estimate, since the truck stood still.
- A tire's total is marked as an estimate if any of its parts is, even where the guesses cancel out, as in a rotation on one truck.
- Serials and sizes are compared without spaces or case. Depths are in millimeters, to one place.
- A scrapped tire can't be on a vehicle, keeps its mileage, and is never listed in a forecast or suggested as a partner. It counts in its size's pool as any other does, while its latest measurement is at most 365 days old. Older ones mustn't slow the forecast as they pile up.
- A vehicle with any history can't be deleted.
- A steer tire is one whose `place` is on axle 1 of a truck, single or dual. A move that's dated in the next five minutes changes its `place` at once.
- A steer tire's wear limit is the higher of `steer_limit_mm`, if there is one, and `wear_limit_mm`. Every other tire's is `wear_limit_mm`, wherever it has been before. A tire's `status`, `miles_left` and `due_on` go by its own limit.
- A tire's rate of wear is the depth that it lost between measurements, over the miles between them. A gap between two is left out if it has no miles, or if over a tenth of its time on the road is uncounted. A depth that rises by more than 1 mm begins a new tread, and earlier wear is ignored.
- A tire's wear counts only once the gaps that make it up total 2,000 miles. Until then it gives no rate of its own, adds nothing to its size's pool, and isn't the tire whose 1 mm gives that size a rate.
- Until a tire has worn 1 mm, it goes by the pooled wear of the tires of its size (`rate_from`). Until one of those has worn 1 mm, or if together they've lost no depth, it has no `miles_left`.
- `estimated_mm` and `miles_left` include the miles up to the latest odometer readings. `due_on` assumes that the tire's present vehicle keeps its pace, including since those readings, so it may be in the past, though never before the last measurement. If a fast clock dated that measurement or the tire's fitting, the time that's left runs from then. There's no date without a pace, or beyond a century.
- A vehicle's pace comes from the last 90 days, unless it has gone unread. Then it comes from the 90 days that end at its latest counted moment on the road. It has gone unread if it has been on the road both in the last 90 days and since that moment, as a truck has since its last reading, or if those days have some uncounted time on the road and no counted miles. So a laid-up truck's tires stay overdue until its odometer is read.
- There's no pace if a vehicle has no counted moment, or if its 90 days have no miles or under a second on the road.
- A pace includes the days that a vehicle stood still. Uncounted time on the road is taken to be driven at the same speed as the rest. The time before a trailer's very first coupling is left out.
- The forecast lists `worn_out` tires, then those `on_the_road`, then those `at_rest` (spares and the storeroom), then the `unmeasured`. Within each, they go by date, miles left and depth.
- Trucks may be read as often as anyone likes. No reading is refused or dropped to keep the reports working.
- Forecasts, work lists and searches for partners run four at a time on each server, and so do mileage and interval reports. One that has waited 90 s for its turn gets 429.
- The tread tolerance is about `estimated_mm` alone, which is the measured depth if there's no rate. A difference equal to it is within it. Partners in the storeroom come first, then spares, then those on the road, and within each the closest in depth.

The work list goes by the forecast's figures, and its "depth" is `estimated_mm`:
- A wheel is a single position, a spare, or the two positions on one side of a dual axle. Empty positions are ignored.
- A tire is due if its `due_on` is past or at most `days` after today (in UTC). One that's `on_the_road` is also due if its depth is at most 0.5 mm above its own limit, whatever its date.
- A wheel has one job at most, with the first `reason` that applies: `worn_out` if one of its tires is, `due` if one is, and `mismatched` if its two tires differ in size, or in depth by more than the tolerance. An unmeasured tire has no depth to differ in.
- Jobs go in that order of reasons, except that spares come last of all. `due` ones go by the earliest `due_on` on the wheel, and those with none come after those with one. Ties go by vehicle id, axle or spare number, and then left before right.
- Jobs choose tires in that order. A usable tire is in the storeroom, isn't scrapped or worn out, has the wheel's size, and wasn't chosen by an earlier job. It's at least 2.0 mm above the limit that it would have on that wheel, and wouldn't be worn out there. For a `due` job, it's also at least 1.0 mm deeper than each due tire on the wheel. One that's passed over is left for later jobs, and tires that come off aren't reused.
- A fast clock can date a fitting or a removal in the next five minutes, and `POST /moves` refuses that tire until the time has come. So until then a tire that's coming off isn't usable, and a job that would be `ready` to take off a tire that's going on is `inspect`, and chooses nothing.
- A tire's match is the other usable tire closest to it in depth, within the tolerance. Ties in any choice go to the deeper, then the lower id.
- The first step that applies gives a job's `state`:
  1. If the wheel's tires differ in size, or one is unmeasured, it's `inspect`.
  2. If one of its tires is neither worn out nor due, and has a match, it stays, and the match replaces the other. If both could stay, the deeper does. It's `ready`.
  3. Unless the reason is `mismatched`, all of the wheel's tires are replaced. One tire gets the deepest usable tire. Two get the deepest that has a match, on the outside, and its match inside. If those exist, it's `ready`.
  4. Otherwise it's `short`.
- `to_buy` counts every tire on the wheels of `short` jobs, apart from `mismatched` ones, for the whole fleet. Neither `vehicle_id` nor paging changes it, or any job's choice.

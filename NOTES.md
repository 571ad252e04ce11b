# Notes

## Open questions
- **Does one server keep one fleet?** It's built that way. Everyone who's signed in can read all of it.
- **What if an odometer is replaced or rolls over?** A reading that runs backwards is refused as a slip, so such a truck's readings have to be entered with the old total added on.

## Rules that must always hold
1. A tire is never in two positions at once, and a position never holds two tires.
2. A trailer is never behind two trucks at once, so no mile is counted twice.
3. A tire gains miles only while it's on the road: on a truck, or on a trailer that a truck is pulling. Spares and tires in the storeroom gain none.
4. The whole miles divided among a truck's intervals add up to its odometer difference, and no interval gets fewer than none.
5. A guess is never passed off as a fact. Miles that were split between two readings are marked as an estimate.
6. A suggested partner matches in size and falls within the tread tolerance.
7. A tire that's at or past the wear limit is never shown as having miles left, and never suggested as a partner.

# Notes
## Open questions
- **Does "pass" cover meeting an oncoming boat, as well as overtaking?** Taken as both. The canal is one boat wide except at its two ends and its passing places. A wide reach is a long passing place.
- **Where does the wait of a rider who was put ashore count?** Once, at the pier where they started. It is all the time since their original start that they weren't on a boat.
- **What is "too close"?** The operator says, in seconds: another boat left the same pier, the same way, less than the rule's minimum headway ago.
- **Does the timetable fix every trip?** Only each boat's start. Waiting for a later timetabled departure would be a hold with no boat too close ahead.

## Rules that must always hold
1. A boat never carries more than its passenger limit.
2. A boat never overtakes or meets another where the canal is too narrow.
3. Riders put ashore by an early turn keep their original starting time.
4. A boat is held only when the one ahead is too close.
5. No rider is lost or counted twice.
6. A boat never goes under a bridge that it doesn't fit under.

# Notes

## What must always hold
1. No water is lost or invented. At every hour, all runoff is stored, traveling or discharged, in whole cubic meters. What's stored stays stored until it's released, and a release is taken out of what's stored.
2. Water never arrives sooner than its travel times allow.
3. A town with a missing upstream reading is marked incomplete, and is never given an all clear.
4. A town whose level will be passed is always warned, even while readings are missing.
5. The catchments that are named as feeding a town or a surge add up to exactly its water, releases included.
6. A river never flows in a circle, even if two hydrologists edit it at once.
7. Only hydrologists and admins change the network or enter releases, observers report only for their own catchments, and officers see only their own district's towns.
8. Every cubic meter released leaves its reservoir in its hour, exactly once, and makes exactly that much space.
9. A missing reading that turns up never takes a warning away, or turns an all clear into a warning.
10. An hour that's shown has the same flow, whatever `hours` is. Nor does `hours` change a town's `status`, `is_incomplete` or `missing_readings`.
11. A withdrawn reading counts exactly as one that was never reported, so withdrawing it never turns a warning into an all clear.
12. A reading, a figure or a release always names its own hours, so sending it again in a later hour never counts it twice.
13. Whatever `hours` is, a town is warned exactly when it has a spell in `over_level` or a `next_over_level`.

## Other rules
- A runoff share is the part of a catchment's rain that reaches the river. Each catchment has one downstream link at most, so rivers join but never split.
- A town's level is a flow, in cubic meters an hour. A surge is a flow above a threshold that a hydrologist sets for each catchment, which is 0 until they do.
- Rain enters its catchment's stretch of river in the hour after it fell, and flows out in that same hour unless a reservoir keeps it. A town is at the foot of its catchment, below any reservoir there.
- Runoff is rounded once for each reading, with halves going up. A missing reading adds no water.
- A flow that equals a town's level doesn't pass it, and one that equals a surge threshold isn't a surge.
- A reservoir's figure replaces its space from that hour on, and counts for the 7 days that follow. In an hour with no figure that counts, the reservoir begins full, whatever was released before. A release doesn't renew a figure.
- Hours that are still to come go by the figure that counts now, even if it's about to lapse. So an all clear can turn into a warning at the turn of an hour, with no new rain, if a figure isn't renewed.
- A reservoir's figures are used back to 14 days plus its journey to the outlet, and before that it's taken to be full. The balance begins a week ago, so it uses 21 days. Flows and the balance are exact through any two reservoirs in a row, or through 14 with daily figures. Beyond that, a flow may be too high, but is never too low.
- In each hour, the release leaves first and adds that much space, on top of any figure for that hour. The reservoir then keeps what fits of the inflow, and the rest spills and flows on with the release. Space that's left carries into the next hour, until a new figure replaces it.
- A release is taken at its word, in any catchment, since nobody says how much a reservoir holds. A planned one counts as made unless it's changed.
- If the last release in the network is N hours after the current hour, the forecast and every town's `flow` run N hours longer.
- With `hours`, an outlook's `flow` and `peak` are of just that many hours, beginning with the current one, or of the whole forecast if that's shorter. `over_level` has the spells that begin in them, each with its true `until` and its own peak. An `hours` that isn't a whole number from 1 to 1,000 gets 400, even an empty one.
- A missing reading counts until its rain would have passed the town. At or above a reservoir, it also counts while it could have used up space: from the hour of the figure that the forecast relies on, or if that figure is 0, from the first release under it. An hour with no release entered is never a missing reading.
- There's no grace period, so a town is incomplete from the start of each hour until its observers have reported.
- An edit to the river applies to water that's already on its way. So shortening a travel time, or deleting a catchment that has no tributary, can turn a warning into an all clear, and nobody is told.
- A new share or area applies to all of the catchment's rain, including what reservoirs have already kept.
- The water balance covers the 7 days from its `since`. Its `runoff_m3` is that of the rain reported for them, plus `carried_over_m3`, which was already traveling, whether it fell or was released. Its `released_m3` is for the hours from `since` until `at`. Its `stored_m3` is what reservoirs kept in those hours less what they released, so it may be negative, and isn't all that's in them.
- `contributors` share out the water of those hours in `flow` that are over the level, or of them all if none is. A release is credited to the dam's catchment, and a spill to the sources of its hour's inflow. A reservoir holds back the same share of each source, including a release from further up, apart from rounding. In each hour that can move up to a cubic meter for each source, which may all go to one of them.
- A meeting is a run of hours in which two or more tributaries surge into one catchment. That catchment's own rain isn't a surge, though it's part of `peak_inflow`. Its own release leaves below the meeting, and so is in neither.
- A second reading or figure for the same hour replaces the first. Neither may be in the future or over 366 days old. A report has up to 744 readings of 0 to 1,000 mm, in tenths, may take 256 KiB, and is saved whole or not at all.
- A report may mix numbers and nulls, and a null counts as a reading for its limits. Withdrawing a missing reading succeeds and changes nothing. Leaving `mm` out gets 400. No record is kept of a withdrawn reading.
- A figure whose `as_of` is missing or null gets 400, with an error that names it.
- A release is 0 to 1,000,000,000 m³ an hour, for 1 to 744 hours, and is saved whole or not at all. It replaces what those hours had, and 0 cancels. It may begin up to 366 days before the current hour, and end up to 168 hours after that hour's start.
- A meeting or a spell that's already under way is shown from the current hour.
- A catchment can't be deleted while it has a town or a tributary. Deleting it deletes its readings, figures, releases and assignments.
- There may be 2,000 catchments, each of up to 100,000 km². A link takes at least an hour, and water has to leave the network within 336 hours.
- An account's role and district are fixed. To move someone, revoke their token and add a new account.
- Account 1's only token is `ADMIN_TOKEN`, so issuing or revoking one for it is refused. To withdraw it, change that setting and restart.
- Four forecasts are made at a time, and the accounts that are waiting take turns. A request that can't get its turn within a minute fails, and is never sent an older forecast.

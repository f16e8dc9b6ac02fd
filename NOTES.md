# Notes

## What must always hold
1. No water is lost or invented. At every hour, all runoff is stored, traveling or discharged, in whole cubic meters. What's stored stays stored until it's released. Each cubic meter that's released leaves its reservoir in its hour, exactly once, and makes exactly that much space.
2. Water never arrives sooner than its travel times allow.
3. A town with a missing upstream reading is marked incomplete, and is never given an all clear.
4. A town whose level will be passed is always warned, even while readings are missing. A reading that turns up never takes a warning away, or turns an all clear into a warning. One that's withdrawn counts exactly as if it had never been reported, so withdrawing it never turns a warning into an all clear.
5. `hours` never changes an hour's flow, or a town's `status`, `is_incomplete` or `missing_readings`. Whatever it is, a town is warned exactly when it has a spell in `over_level` or a `next_over_level`.
6. The catchments that are named as feeding a town or a surge add up to exactly its water, releases included.
7. A reading, a figure or a release always names its own hours, so sending it again in a later hour never counts it twice.
8. A river never flows in a circle, even if two hydrologists edit it at once.
9. Only hydrologists and admins change the network or enter releases, observers report only for their own catchments, and officers see only their own district's towns.

## Other rules

### The network and edits to it
- There may be 2,000 catchments, each of up to 100,000 km². Each has one downstream link at most, so rivers join but never split. A link takes at least an hour, and water has to leave the network within 336 hours.
- A town is at the foot of its catchment, below any reservoir there.
- A catchment can't be deleted while it has a town or a tributary. Deleting it deletes its readings, figures, releases and assignments.

### Readings
- A report has up to 744 readings, may take 256 KiB, and is saved whole or not at all. Each `mm` is 0 to 1,000, in tenths, or null, and leaving it out gets 400. Each reading replaces what its hour had, and that hour can't be in the future or over 366 days old.
- Withdrawing a missing reading succeeds and changes nothing. No record is kept of a withdrawn reading.
- Rain enters its catchment's stretch of river in the hour after it fell, and flows out in that same hour unless a reservoir keeps it. Runoff is rounded once for each reading, with halves going up.
- A missing reading adds no water. It matters until its rain would have passed the town. At or above a reservoir, it also matters while it could have used up space: from the hour of the figure that the forecast relies on, or if that figure is 0, from the first release under it.
- There's no grace period, so a town is incomplete from the start of each hour until its observers have reported.

### Figures and releases
- A figure sets its reservoir's space from its hour on, and replaces any other for that hour. Its `as_of` can't be in the future or over 366 days old. One that's missing or null gets 400, with an error that names it.
- A release is 0 to 1,000,000,000 m³ an hour, for 1 to 744 hours. It replaces what those hours had, and is saved whole or not at all. It may begin up to 366 days before the current hour, and end up to 168 hours after that hour's start. It's taken at its word, in any catchment, since nobody says how much a reservoir holds.
- In each hour, the release leaves first, and the space that it makes is added to any figure for that hour. What then spills flows on with the release. Space that's left carries into the next hour, until a new figure replaces it. But a release doesn't renew a figure, so an hour with no figure that counts begins full, whatever was released before.
- If the last release in the network is N hours after the current hour, the forecast and every town's `flow` run N hours longer.

### Forecasts
- An `hours` that isn't a whole number from 1 to 1,000 gets 400, even an empty one. A spell's peak is its own, even if that comes after the hours shown.
- `contributors` share out the water of those hours in `flow` that are over the level, or of them all if none is. A release is credited to the dam's catchment, and a spill to the sources of its hour's inflow. A reservoir holds back the same share of each source, including a release from further up, apart from rounding. In each hour that can move up to a cubic meter for each source, which may all go to one of them.
- Contributors and surges are listed largest first, and ties go by id. A page has 20 meetings, unless `limit` is given.
- At a meeting, the catchment's own rain isn't a surge, though it's part of `peak_inflow`. Its own release leaves below the meeting, and so is in neither.
- The water balance covers the 7 days from its `since`. Its `runoff_m3` is that of the rain reported for them, plus `carried_over_m3`, which was already traveling, whether it fell or was released. Its `released_m3` is for the hours from `since` until `at`. Its `stored_m3` is what reservoirs kept in those hours less what they released, so it may be negative, and isn't all that's in them.
- Four forecasts are made at a time, and the accounts that are waiting take turns. A request that can't get its turn within a minute fails, and is never sent an older forecast.

### Accounts
- An account's role and district are fixed. To move someone, revoke their token and add a new account.
- Issuing or revoking a token for account 1 is refused. To withdraw `ADMIN_TOKEN`, change that setting and restart.

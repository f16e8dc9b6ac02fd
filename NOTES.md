# Notes

## Open questions
- **What is a "runoff share"?** It's taken as the part of a catchment's rain that reaches the river. Each catchment has one downstream link at most, so rivers join but never split, as they would in a delta.
- **Are releases from a dam in scope?** The spec only gives reservoirs space, so stored water stays stored. A forecast doesn't know about opened gates, which officers have to hear of some other way.
- **What is a town's "level"?** The spec has no gauge heights, so it's a flow, in cubic meters an hour.
- **What is a "surge"?** It's taken as a flow above a threshold that a hydrologist sets for each catchment. That is 0 until they do, so that no meeting is hidden.
- **How long does a missing reading count?** Until its rain would have passed the town. At or above a reservoir, it also counts while it could have used up space since the figure that the forecast relies on, unless that figure is 0. Otherwise one gap in June would rule out an all clear for good. There's no grace period, so a town is incomplete from the start of each hour until its observers have reported.
- **Are 14 days of reservoir figures enough?** A reservoir's figures are used back to 14 days plus its journey to the outlet, and before that it's taken to be full. Flows are exact through any two reservoirs in a row, or through 14 with daily figures. The balance looks back a week, so it's exact for half as many. Beyond that, a flow may be too high, but is never too low. Going further back makes every forecast slower.
- **Should the hours to come rely on a figure that's about to lapse?** They do now. So an all clear can turn into a warning at the turn of an hour, with no new rain, if a reservoir's figure isn't renewed. Letting it lapse ahead of time would warn sooner, but would also raise false warnings before each weekly figure.
- **Should an edit to the river apply to water that's already on its way?** It does now, so that a mistake can be corrected. But shortening a travel time, or deleting a catchment that has no tributary, can turn a warning into an all clear, and nobody is told. Keeping each setting's history would prevent that.

## What must always hold
1. No water is lost or invented. At every hour, all runoff is stored, traveling or discharged, in whole cubic meters. What's stored stays stored.
2. Water never arrives sooner than its travel times allow.
3. A town with a missing upstream reading is marked incomplete, and is never given an all clear.
4. A town whose level will be passed is always warned, even while readings are missing.
5. The catchments that are named as feeding a town or a surge add up to exactly its water.
6. A river never flows in a circle, even if two hydrologists edit it at once.
7. Only hydrologists change the network, observers report only for their own catchments, and officers see only their own district's towns.

## Other rules
- Rain enters its catchment's stretch of river in the hour after it fell, and flows out in that same hour unless a reservoir keeps it. A town is at the foot of its catchment, below any reservoir there.
- Runoff is rounded once for each reading, with halves going up. A missing reading adds no water.
- A flow that equals a town's level doesn't pass it, and one that equals a surge threshold isn't a surge.
- A reservoir's figure replaces its space from that hour on, and counts for the 7 days that follow. In an hour with no figure that counts, the reservoir is taken to be full. Hours that are still to come go by the figure that counts now.
- The water balance covers the 7 days from its `since`. Its `runoff_m3` is that of the rain reported for them, plus `carried_over_m3`, which was already traveling. Its `stored_m3` is the part of that water that reservoirs kept, and not all that's in them.
- In a warning, `contributors` share out the water of the hours over the level. Otherwise they share out all that's still to come. A reservoir holds back the same share of each source, apart from rounding. In each hour that can move up to a cubic meter for each source, which may all go to one of them.
- A meeting is a run of hours in which two or more tributaries surge into one catchment. That catchment's own rain isn't a surge, though it's part of `peak_inflow`.
- A second reading or figure for the same hour replaces the first. Neither may be in the future or over 366 days old. A report has up to 744 readings of 0 to 1,000 mm, in tenths, may take 256 KiB, and is saved whole or not at all.
- A meeting or a spell that's already under way is shown from the current hour.
- A catchment can't be deleted while it has a town or a tributary. Deleting it deletes its readings, figures and assignments.
- There may be 2,000 catchments, each of up to 100,000 km². A link takes at least an hour, and water has to leave the network within 336 hours.
- An account's role and district are fixed. To move someone, revoke their token and add a new account.
- Account 1's only token is `ADMIN_TOKEN`, so issuing or revoking one for it is refused. To withdraw it, change that setting and restart.
- Four forecasts are made at a time, and the accounts that are waiting take turns. A request that can't get its turn within a minute fails, and is never sent an older forecast.

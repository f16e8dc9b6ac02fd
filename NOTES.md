# Notes

## Open questions
- **What is a "runoff share"?** It's taken as the part of a catchment's rain that reaches the river. Each catchment has one downstream link at most, so rivers join but never split, as they would in a delta.
- **Are releases from a dam in scope?** The spec only gives reservoirs space, so stored water stays stored. A forecast doesn't know about opened gates, which officers have to hear of some other way.
- **What is a town's "level"?** The spec has no gauge heights, so it's a flow, in cubic meters an hour.
- **What is a "surge"?** It's taken as a flow above a threshold that a hydrologist sets for each catchment. That is 0 until they do, so that no meeting is hidden.
- **How long does a missing reading count?** For as long as any value of it could change the town's forecast. Otherwise one gap in June would rule out an all clear for good. There's no grace period, so a town is incomplete from the start of each hour until its observers have reported.

## What must always hold
1. No water is lost or invented. At every hour, all runoff is stored, traveling or discharged, in whole cubic meters.
2. Water never arrives sooner than its travel times allow.
3. A town with a missing upstream reading is marked incomplete, and is never given an all clear.
4. A town whose level will be passed is always warned, even while readings are missing.
5. The catchments that are named as feeding a town or a surge add up to exactly its water.
6. A river never flows in a circle, even if two hydrologists edit it at once.
7. Only hydrologists change the network, observers report only for their own catchments, and officers see only their own district's towns.

# Reviews

## 2027-01-07, of commit eb01663

**No bug was found.** What was tried, on the running server and Postgres:
- 250 random rivers, with 1,000 hours of rain, gaps, releases and up to two reservoirs with figures, against a separately written model. Every outlook with and without `hours`, meeting, missing reading and balance agreed.
- Odd numbers, times, names, cursors and patches. A stranger, an observer, another district's officer, and repeated or reused idempotency keys.
- 100 observers reporting at once, overlapping releases, and two copies of the server closing a circle together. A `kill -9` during releases left each one whole, and a restart in other time zones gave the same outlook.
- Three shapes of river with 2,000 catchments, some with every other reading missing. No request alone took over 2 s. An officer was answered within a second behind 100 requests from one account.

### Gaps for the owner to decide
Each is as NOTES.md says, but could hurt a user. Unless it says otherwise, Hill flows into Dam in 2 hours and Dam into Plain in 3, 1 mm is 50,000 m³, and other readings are 0. The town is in Plain with a level of 400,000, and hour 0 is the current one.

1. **A release that was planned but never made hides a flood.** Dam has a figure of 0 as of hour -100, and Hill has 100 mm for hour 0. The town has a `warning` of 5,000,000. With a release of 100,000 from -90 until -40 on record, it's `all_clear` with a peak of 0. Nobody has to confirm that a plan was carried out, and the outlook doesn't show that it relies on one. Should a plan make space before it's confirmed?
2. **With `hours`, a warning can come with nothing to explain it.** Hill has 12 mm for hour 0. `?hours=5` gives a `warning` with a peak of 0, no spell and no contributors, though 600,000 arrives in the very next hour. Keeping the warning is the safe side of NOTES.md's open question, but an officer could take it for a false alarm. Should the reply say when the next spell begins?
3. **The balance can call stored water discharged, with only two reservoirs.** B flows into the outlet C in 1 hour. B has a figure of 100,000,000 as of -400 and 20 mm for -290. C has a figure of 1,000,000 as of -300 and 20 mm for -150. Both had room, but the balance has stored 0 and discharged 1,000,000, with no sign that it's inexact. It follows from using just 14 days of figures.
4. **In a rush on the largest river, some officers get no outlook.** Of 400 who asked at once, on four cores, 276 were answered and 124 got a 504 after a minute. With 150, all were answered within 34 s. Observers could still report. Is that enough for the state?

The owner has already settled these as rules. They still behave so, and no reply points them out:
- **Editing the river can take a warning away.** Hill's 12 mm for hour -3 gives a `warning` for hour 2. Deleting Hill, or cutting both travel times to 1, gives `all_clear`.
- **An all clear can rest on a figure in its last hour.** Dam has a figure of 10,000,000 as of -168, and Hill has 12 mm for hour 0: `all_clear`. The same entries an hour older give a `warning` of 600,000.
- **Three reservoirs in a row can give a false warning.** A flows into B and B into C, in 1 hour each. Their figures are 100,000,000 as of -400, 1,000,000 as of -300 and 1,000,000 as of -150, and they have 20 mm for -290, -140 and 0. Each had room for its own rain, but a town in C is warned of 1,000,000.

## 2027-01-07, a second review, of commit ebccc38

**No bug was found.** This one looked where the first didn't, on the running server and Postgres:
- A real turn of the hour, with outlooks asked for all through it: a flood on its way, one that's passing, a figure that lapses, a planned release and a retried write.
- A year of readings for 2,000 catchments, which is 17 million. No forecast alone took over 2 s. Then 2,000 observers reported, 200 at a time, during forecasts, edits and releases. Nothing was refused, and every reading was saved.
- Callers who hang up, and 60 who never read a reply of 29 MB. Another caller got an outlook within 2 s. The server's memory peaked at 2.1 GB, and fell back to 30 MB.
- Database connections cut during 40 outlooks. Each got the right answer or a 503, and the next was answered.
- Deleting a catchment while a town, a tributary, rain or a release is added to it. Patches to different fields at once, and two that together pass the 336 hours.
- Paging through a year of readings and releases. One idempotency key used by two accounts, after a refusal and after revocation. The largest figure, and the year 9999.
- 14 reservoirs in a row with daily figures, against a model that forgets nothing. Adding a separate river of 336 hours changed none of 240 outlooks, apart from their length. With 1,000 sources above a reservoir, no share was out by over 7 m³.

### More gaps for the owner to decide
The river is as in the first review.

1. **A figure that's sent again after the hour turns can hide a flood.** Hill has 20 mm for hours -2 and -1, and Dam is sent `{"space_m3": 1000000}` in hour 0. The town has a `warning` of 1,000,000. The same request is repeated in hour 1, and so gives Dam that space a second time. Once hour 1's readings are in, the town is `all_clear` with a peak of 0. With an `Idempotency-Key`, the warning stays. Should `as_of` be required?
2. **A reading that was entered by mistake can't be withdrawn.** Hill has no reading for hour 0, so the town is `incomplete`. Someone sends Hill a 0 that was meant for another catchment, and it's `all_clear`. That can only be replaced with another number, though nobody knows the real one: `"mm": null` gets 400, and `DELETE` gets 405. Should there be a way to make a reading missing again?
3. **Changing a runoff share rewrites how full a reservoir is.** Dam has a figure of 1,000,000 as of hour -100, and Hill has 20 mm for hours -50 and 0. The first storm filled Dam, so the town has a `warning` of 1,000,000. Halving Hill's share, as for drier ground today, might be expected to leave a warning of 500,000. It gives `all_clear` with a peak of 0, since the earlier storm is halved too. NOTES.md only says that an edit applies to water that's on its way. Should a new share apply to rain that's already stored?

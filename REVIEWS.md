# Reviews

## 2027-01-07, of commit eb01663

**No bug was found.** What was tried, on the running server and Postgres:
- 250 random rivers, with 1,000 hours of rain, gaps, releases and up to two reservoirs with figures, against a separately written model. Every outlook with and without `hours`, meeting, missing reading and balance agreed.
- Odd numbers, times, names, cursors and patches. A stranger, an observer, another district's officer, and repeated or reused idempotency keys.
- 100 observers reporting at once, overlapping releases, and two copies of the server closing a circle together. A `kill -9` during releases left each one whole, and a restart in other time zones gave the same outlook.
- Three shapes of river with 2,000 catchments, some with every other reading missing. No request alone took over 2 s. An officer was answered within a second behind 100 requests from one account.

### Gaps for the owner to decide
Each is as NOTES.md says, but could hurt a user. Unless it says otherwise, Hill flows into Dam in 2 hours and Dam into Plain in 3, 1 mm is 50,000 m³, and other readings are 0. The town is in Plain with a level of 400,000, and hour 0 is the current one.

1. **A release that was planned but never made hides a flood.** Dam has a figure of 0 as of hour -100, and Hill has 100 mm for hour 0. The town has a `warning` of 5,000,000. With a release of 100,000 from -90 until -40 on record, it's `all_clear` with a peak of 0. Nobody has to confirm that a plan was carried out, and the outlook doesn't show that it relies on one. Should a plan make space before it's confirmed?
2. **With `hours`, a warning can come with nothing to explain it.** Hill has 12 mm for hour 0. `?hours=5` gives a `warning` with a peak of 0, no spell and no contributors, though 600,000 arrives in the very next hour. Keeping the warning is the safe side of NOTES.md's open question, but an officer could take it for a false alarm. Should the reply say when the next spell begins?
3. **The balance can call stored water discharged, with only two reservoirs.** B flows into the outlet C in 1 hour. B has a figure of 100,000,000 as of -400 and 20 mm for -290. C has a figure of 1,000,000 as of -300 and 20 mm for -150. Both had room, but the balance has stored 0 and discharged 1,000,000, with no sign that it's inexact. It follows from using just 14 days of figures.
4. **In a rush on the largest river, some officers get no outlook.** Of 400 who asked at once, on four cores, 276 were answered and 124 got a 504 after a minute. With 150, all were answered within 34 s. Observers could still report. Is that enough for the state?

The owner has already settled these as rules. They still behave so, and no reply points them out:
- **Editing the river can take a warning away.** Hill's 12 mm for hour -3 gives a `warning` for hour 2. Deleting Hill, or cutting both travel times to 1, gives `all_clear`.
- **An all clear can rest on a figure in its last hour.** Dam has a figure of 10,000,000 as of -168, and Hill has 12 mm for hour 0: `all_clear`. The same entries an hour older give a `warning` of 600,000.
- **Three reservoirs in a row can give a false warning.** A flows into B and B into C, in 1 hour each. Their figures are 100,000,000 as of -400, 1,000,000 as of -300 and 1,000,000 as of -150, and they have 20 mm for -290, -140 and 0. Each had room for its own rain, but a town in C is warned of 1,000,000.

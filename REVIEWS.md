# Reviews

## 2027-01-09, of 5d27982
Two bugs, each of which puts a leg in `over_allowance` that the counts don't convict. Below, North and Harbor are depots, Swift and Rapid are carriers, and both allowances are 0.02. Each example starts with no shipments, and has no plan or count on the way unless it says so.

### Bug 1: when cartons differ in size, one vanished carton convicts a leg
**Input.** Swift carries 1,000 cartons of 10 by itself, and 10 of them arrive with 0. Another 500 cartons of 10 go North, Swift, and 5 of them arrive with 0. The rest arrive whole. So 1 carton in 100 vanishes, with North or without, and the report rightly gives North a rate and a `low` of 0. Now one carton of 1,000 goes North, Swift, and arrives with 0.

**Right answer.** North's `low` stays 0, and it isn't listed (rule 4). Swift had that carton too, and is known to lose whole ones. Swift alone explains 6 lost of 501 beside 10 of 1,000. README.md also says that one vanished carton mustn't convict a leg.

**What it did.** North ranks first, with `loss_rate` 0.1667 and `low` 0.0494, and is the only leg in `over_allowance`. If the 15 small cartons arrive whole instead, North's `low` is 0. So it's small losses, which Swift alone explains, that make North look certain.

It also happens where the small losses are single units. Take cartons of 100: 500 by North that each lose 1, 1,500 by Swift that each lose 1, and 500 by both that each lose 2. One vanished carton of 5,000 by both then lists North, with a `low` of 0.025.

The range is far from 95% on such histories, at both ends. In each row, Swift alone carries 1,000 cartons, and each vanishes with the same chance, whatever its size. There were 200 simulated histories for each row, so about 5 are expected in each of the two middle columns.

| Cartons | True rate | `low` above it | `high` below it | Listed |
|-|-|-|-|-|
| All of 100 | 0.02 | 5 | 1 | 5 |
| 700 of 20, 250 of 100, 50 of 500 | 0.02 | 29 | 45 | 29 |
| 980 of 10, 20 of 1,000 | 0.02 | 71 | 127 | 71 |
| 990 of 10, 10 of 5,000 | 0.01 | 19 | 181 | 19 |

### Bug 2: a leg is listed for units that were counted safe after it handed them on
**Input.** Swift carries ten cartons of 100 by itself, and all arrive whole. Ten more are scanned by North, then by Swift, and then by Swift again with `"counted": 100`. In each of those, 90 arrive. A handler does this by scanning at the door, and scanning again when they count.

**Right answer.** North's `low` is 0, and it isn't listed (rule 4). Every carton that it had was counted whole afterwards, and no count is disputed. Each shipment's own `parts` say that 0 were lost up to that count, and 10 on Swift alone.

**What it did.** North has `loss_rate` 0.1 and `low` 0.0824, and is the only leg in `over_allowance`. Swift's rate is 0. NOTES.md does say that the report passes over a count on a leg's second record. But here that breaks rule 4, which must always hold, and README.md gives no warning of it to someone who's about to send a notice.

### For the owner to decide
Each of these was tried, and may be deliberate. README.md or NOTES.md names most of them, but they matter more now that the report leads to notices.
- **Should a handler be able to send the notice to another leg?** In each of these, ten cartons of 100 go North, Swift, Swift takes 10 from each, and North alone is listed, with a `low` of 0.0824.
  - Swift records a count of 90 as it takes over.
  - North counts 100, and Swift then scans with a `taken_at` in 2001, which puts it before that count. A time from before the carton was packed is accepted.
  - Swift is in the plan and doesn't scan, and Rapid, which is clean elsewhere, makes a stray scan.
- **Should a handler be able to get off the list by scanning cartons that it never had?** With ten robbed cartons, Swift is listed. After it scans 50 of North's clean ones on their way, its `low` is 0.0088 and it isn't.
- **Should one handler be able to block the next one's record?** After North counts 0, Swift's scan with a true count of 90 gets 409 `count_rises`. After North scans a carton 50 times, Swift's scan gets 409 `too_many_stops`.
- **Should a leg get a notice on the strength of a plan alone?** Ten cartons are planned North, Swift, Harbor, only North scans, and 0 arrive. With 30 clean cartons by North and 30 by all three, Swift is listed, even if it was Harbor that kept them.
- **Should one leg's vanished carton take an unrelated leg off the list?** Swift loses 10 from each of ten cartons of 100, and is listed. Rapid then loses one carton of 1,000, on a route of its own. Swift's `low` falls from 0.0824 to 0.0071, or to 0 if that carton had 5,000.
- **Is one carton enough for a notice?** If a leg's only carton vanishes, its `low` is 0.1464, and it's listed.
- **Should large losses be able to go unlisted?** Swift and Harbor together lose half of 50 cartons, and neither is listed (the open question in NOTES.md). Nor is a leg that keeps half of its cartons, while nobody records their arrivals as 0.
- **Should a misspelled query be refused?** `carrier_alowance=0.02` gets 200 with an empty list, which looks like a month with nobody over. A misspelled `since` gives the report for all time. A misspelled field in a body gets 400.

### What else was tried
All of this was on the running server. Both bugs' first inputs were sent through the API, and most other histories were copied into its database. Nothing else was wrong.
- **Input:** odd spellings of allowances, dates, times, numbers, names, ids and cursors.
- **Callers:** strangers and each role on the report and the corrections; one `Idempotency-Key` from several accounts, and twelve times at once; 70 scans of one carton from 16 threads; 100 races of an arrival, a count and a plan.
- **A restart:** the server was killed during writes. Retrying all 3,000 lost none and doubled none.
- **Reports:** 2,190 random histories, with plans, second visits and cartons of 1 to 1,000,000. None failed, and in each the units lost added up and the list matched the ranking.
- **Lists:** paging through `off_plan` and `missed_by` matched each of 5,000 shipments' own records.
- **Size:** with 200 legs and an unoptimized build, a report on 20,000 different routes took 24 s with 5 legs each, and 52 s with 12. With 50 each it got 504 after five minutes, which isn't counted as a bug, since no agency has such routes.

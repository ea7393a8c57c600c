# Reviews
Bugs 1 to 4 below have since been fixed, and a misspelled query is now refused. README.md says what holds today.

## 2027-01-09, of 5d27982
Two bugs, each of which puts a leg in `over_allowance` that the counts don't convict. Below, North and Harbor are depots, Swift and Rapid are carriers, and both allowances are 0.02. Each example starts with no shipments, and has no plan or count on the way unless it says so.

### Bug 1: when cartons differ in size, one vanished carton convicts a leg
**Input.** Swift carries 1,000 cartons of 10 by itself, and 10 of them arrive with 0. Another 500 cartons of 10 go North, Swift, and 5 of them arrive with 0. The rest arrive whole. So 1 carton in 100 vanishes, with North or without, and the report rightly gives North a rate and a `low` of 0. Now one carton of 1,000 goes North, Swift, and arrives with 0.

**Right answer.** North's `low` stays 0, and it isn't listed (rule 4). Swift had that carton too, and is known to lose whole ones. Swift alone explains 6 lost of 501 beside 10 of 1,000. README.md also says that one vanished carton mustn't convict a leg.

**What it did.** North ranks first, with `loss_rate` 0.1667 and `low` 0.0494, and is the only leg in `over_allowance`. If the 15 small cartons arrive whole instead, North's `low` is 0. So it's small losses, which Swift alone explains, that make North look certain.

It also happens where the small losses are single units. Take cartons of 100: 500 by North that each lose 1, 1,500 by Swift that each lose 1, and 500 by both that each lose 2. One vanished carton of 5,000 by both then lists North, with a `low` of 0.025.

The range is far from 95% on such histories, at both ends. In each row, Swift alone carries 1,000 cartons, and each vanishes with the same chance, whatever its size. There were 200 simulated histories for each row, so about 5 are expected in each of the two middle columns.

| Cartons | True rate | `low` above it | `high` below it | Listed |
|-|-|-|-|-|
| All of 100 | 0.02 | 5 | 1 | 5 |
| 700 of 20, 250 of 100, 50 of 500 | 0.02 | 29 | 45 | 29 |
| 980 of 10, 20 of 1,000 | 0.02 | 71 | 127 | 71 |
| 990 of 10, 10 of 5,000 | 0.01 | 19 | 181 | 19 |

### Bug 2: a leg is listed for units that were counted safe after it handed them on
**Input.** Swift carries ten cartons of 100 by itself, and all arrive whole. Ten more are scanned by North, then by Swift, and then by Swift again with `"counted": 100`. In each of those, 90 arrive. A handler does this by scanning at the door, and scanning again when they count.

**Right answer.** North's `low` is 0, and it isn't listed (rule 4). Every carton that it had was counted whole afterwards, and no count is disputed. Each shipment's own `parts` say that 0 were lost up to that count, and 10 on Swift alone.

**What it did.** North has `loss_rate` 0.1 and `low` 0.0824, and is the only leg in `over_allowance`. Swift's rate is 0. NOTES.md does say that the report passes over a count on a leg's second record. But here that breaks rule 4, which must always hold, and README.md gives no warning of it to someone who's about to send a notice.

### For the owner to decide
Each of these was tried, and may be deliberate. README.md or NOTES.md names most of them, but they matter more now that the report leads to notices.
- **Should a handler be able to send the notice to another leg?** In each of these, ten cartons of 100 go North, Swift, Swift takes 10 from each, and North alone is listed, with a `low` of 0.0824.
  - Swift records a count of 90 as it takes over.
  - North counts 100, and Swift then scans with a `taken_at` in 2001, which puts it before that count. A time from before the carton was packed is accepted.
  - Swift is in the plan and doesn't scan, and Rapid, which is clean elsewhere, makes a stray scan.
- **Should a handler be able to get off the list by scanning cartons that it never had?** With ten robbed cartons, Swift is listed. After it scans 50 of North's clean ones on their way, its `low` is 0.0088 and it isn't.
- **Should one handler be able to block the next one's record?** After North counts 0, Swift's scan with a true count of 90 gets 409 `count_rises`. After North scans a carton 50 times, Swift's scan gets 409 `too_many_stops`.
- **Should a leg get a notice on the strength of a plan alone?** Ten cartons are planned North, Swift, Harbor, only North scans, and 0 arrive. With 30 clean cartons by North and 30 by all three, Swift is listed, even if it was Harbor that kept them.
- **Should one leg's vanished carton take an unrelated leg off the list?** Swift loses 10 from each of ten cartons of 100, and is listed. Rapid then loses one carton of 1,000, on a route of its own. Swift's `low` falls from 0.0824 to 0.0071, or to 0 if that carton had 5,000.
- **Is one carton enough for a notice?** If a leg's only carton vanishes, its `low` is 0.1464, and it's listed.
- **Should large losses be able to go unlisted?** Swift and Harbor together lose half of 50 cartons, and neither is listed (the open question in NOTES.md). Nor is a leg that keeps half of its cartons, while nobody records their arrivals as 0.
- **Should a misspelled query be refused?** `carrier_alowance=0.02` gets 200 with an empty list, which looks like a month with nobody over. A misspelled `since` gives the report for all time. A misspelled field in a body gets 400.

### What else was tried
All of this was on the running server. Both bugs' first inputs were sent through the API, and most other histories were copied into its database. Nothing else was wrong.
- **Input:** odd spellings of allowances, dates, times, numbers, names, ids and cursors.
- **Callers:** strangers and each role on the report and the corrections; one `Idempotency-Key` from several accounts, and twelve times at once; 70 scans of one carton from 16 threads; 100 races of an arrival, a count and a plan.
- **A restart:** the server was killed during writes. Retrying all 3,000 lost none and doubled none.
- **Reports:** 2,190 random histories, with plans, second visits and cartons of 1 to 1,000,000. None failed, and in each the units lost added up and the list matched the ranking.
- **Lists:** paging through `off_plan` and `missed_by` matched each of 5,000 shipments' own records.
- **Size:** with 200 legs and an unoptimized build, a report on 20,000 different routes took 24 s with 5 legs each, and 52 s with 12. With 50 each it got 504 after five minutes, which isn't counted as a bug, since no agency has such routes.

## 2027-01-09, a second review, of 4e65d8c
Two more bugs, worst first. In each, one vanished carton gets a leg listed in `over_allowance` for another leg's losses, and clears the leg that took them. Neither needs cartons of different sizes or a second scan, so README.md's warnings don't cover them. Bugs 1 and 2 are still open.

The legs and allowances are as above. Every carton has 100 sent, and each example starts with no shipments, and has no plan or count on the way unless it says so.

### Bug 3: a carton that vanishes partway puts the later legs' losses on the earlier ones
**Input.** 99 cartons go North, Swift, and Swift takes 10 from each, so 90 arrive. The report rightly has the two as one indistinguishable entry, and lists neither. One more carton is scanned by North, and vanishes before Swift gets it. It's recorded as an arrival of 0, as README.md says to do.

**Right answer.** North isn't listed, and Swift's range includes 0.1 (rule 4). No carton was counted between them, so nothing says which took the 990 units. The counts are explained exactly if North lost 1 carton in 100, which is under its allowance, and Swift lost 10%.

**What it did.** North has `loss_rate` 0.109 and `low` 0.0887, and is the only leg listed. Swift has a rate of 0 and a `high` of 0.0183, so it seems sure to be within its allowance. More cartons make it worse: with 1,000 in place of the 99, North's `low` is 0.0985 and Swift's `high` is 0.0021.
- **It's the same if Swift scans that carton and counts 0.**
- **A plan doesn't prevent it.** North carries 100 cartons by itself, which arrive whole. Another 99 are planned and scanned North, Swift, Harbor, and Harbor takes 10 from each. One more has that plan, is scanned only by North, and arrives with 0. Swift is listed, with a `low` of 0.0887, and Harbor's `high` is 0.0183. README.md warns that the vanished carton can fall on the wrong leg, but here the other 99 cartons' losses do too.
- **Taking the suggested count is slow to undo it.** After the first input, ten more cartons are counted at 100 as Swift takes over, and 90 arrive in each. North is still listed, with a `low` of 0.0251.
- **It's the usual result.** In 200 simulated histories of 200 cartons, North lost each carton with a chance of 1%, and Swift each unit with a chance of 10%. North was listed in 172, and in as many Swift's `high` was below 0.1.

### Bug 4: one vanished carton moves a busy route's losses onto a clean leg
**Input.** 1,000 cartons go Harbor, Swift, and Harbor takes 5 from each, so 95 arrive. Another 20 go North, Swift, and 20 go by North alone, and all of those arrive whole. The report rightly lists Harbor alone, with a `low` of 0.0486. Now one more carton is scanned by North and by Swift, and arrives with 0.

**Right answer.** Swift's `low` stays 0, and it isn't listed (rule 4). The counts can be explained without it: Harbor loses 5%, and North lost one of its 41 cartons. Swift had 21 of those, so it's an even chance that the lost one was among them. Harbor's range still includes 0.05.

**What it did.** Swift has `loss_rate` 0.0476 and `low` 0.0357, and is the only leg listed. Harbor drops off the list, with a `high` of 0.0151.

In 200 simulated histories on those routes, Harbor lost each unit with a chance of 5%, North each carton with a chance of 1 in 40, and Swift nothing. Swift was listed in 54, and Harbor's `high` was below 0.05 in 63. At most about 5 of each are expected.

### For the owner to decide
Each of these was tried, and may be deliberate.
- **Should it matter which cartons a handler chooses to count?** Of 100 cartons that go North, Swift, North takes 10 from five. Swift truthfully counts just those five, as anyone might who counts only what looks light, and takes 5 from each of the other 95. North lost 0.5%, but is listed with a `low` of 0.0482, and Swift's `high` is 0.0021.
- **Should a monthly report miss cartons that are written off later?** `since` goes by the day of packing, and there's no end date. Ten of Swift's cartons are packed on 28 December, are traveling at that month's report, and are recorded as 0 in January. The report since 1 January leaves them out too, so neither month lists Swift.
- **Should the last leg be able to clear itself?** There's no count on the way out, so what goes missing at the event before it's counted falls on that leg. If Swift counts 100 as it takes over ten cartons, and event staff record 90, Swift is listed.
- **Should an empty `reference` match everything?** `GET /shipments?reference=` lists every shipment, so a scanner that sends a blank and takes the first result gets the wrong carton.
- **Should names that look the same be one leg?** `North Depot` can be added again with two spaces or a no-break space, and `North` with a zero-width space after it, which would split a leg's evidence.

### What else was tried
All of this was on the running server. Both bugs' first inputs were sent through the API, and the large and random histories were copied into its database. Nothing else was wrong.
- **Order:** 400 random histories, with cartons that vanish partway, gave the same ranks, rates and ranges after the legs were renumbered and the cartons shuffled. No report failed.
- **Two copies of the server on one database,** with 200,000 shipments stored: 32 callers recorded 6,000 more, at times beside eight reports at once. Each report's `units_lost` matched its `shipments_arrived`. A token that was revoked on one copy got 401 on the other, even for a retry.
- **A failing database:** its connections were cut six times during writes and reports. Those calls got 503, and retrying the writes lost none and doubled none.
- **Mix-ups:** one `Idempotency-Key` on another body or shipment, a stop's id under another shipment, and searches for 23 odd references.
- **Size:** networks with three hub depots and up to 200 legs, 1,000 routes and 200,000 cartons took at most 7 s for a report.

# The Leg That Loses Things

An agency ships promotional samples to events through several depots and carriers, and cartons often arrive light. They're usually counted only at each end, so nobody can see who is responsible. This service compares the losses on routes that overlap, and estimates how much each *leg* (a depot or a carrier) loses.

Packers record what they send. Each leg's handlers record that they took a carton over (a *scan*), and may count it as they do. Event staff count what arrives. The logistics manager gets a report that ranks the legs, lists those that lose more than their contracts allow, and names the handover where an extra count would tell most.

It's an HTTP service that keeps its data in Postgres. Its bookkeeping is largely proved, but **its rates and ranges are only tested,** as [the last section](#whats-proved-and-whats-tested) explains.

## Try it
You need Stet, curl, and Postgres 14 or later. This serves http://127.0.0.1:8080 from a development database:

    export ADMIN_TOKEN=$(openssl rand -hex 16)
    stet run &

Once it's listening, run the rest in the same shell. The example needs an empty database, since it takes ids to start at 1. It adds three legs, and sends ten cartons of 100 through all three, which each arrive with 90. Ten more go by North alone, and arrive whole.

    api() { curl -s -X "$1" "127.0.0.1:8080$2" -H "Authorization: Bearer $ADMIN_TOKEN" -H 'Content-Type: application/json' ${3:+-d} ${3:+"$3"}; echo; }
    api POST /legs '{"name": "North", "kind": "depot"}'
    api POST /legs '{"name": "Swift", "kind": "carrier"}'
    api POST /legs '{"name": "Harbor", "kind": "depot"}'
    for n in $(seq 1 10); do
      api POST /shipments "{\"reference\": \"C-$n\", \"sent\": 100}"
      for leg in 1 2 3; do api POST /shipments/$n/stops "{\"leg_id\": $leg}"; done
      api PUT /shipments/$n/arrival '{"units": 90}'
    done > /dev/null
    for n in $(seq 11 20); do
      api POST /shipments "{\"reference\": \"C-$n\", \"sent\": 100}"
      api POST /shipments/$n/stops '{"leg_id": 1}'
      api PUT /shipments/$n/arrival '{"units": 100}'
    done > /dev/null
    api GET '/report?depot_allowance=0.02&carrier_allowance=0.02'

The report ranks Swift and Harbor first, as one entry that loses 10%. Nothing tells those two apart yet, so `over_allowance` is empty, and `next_count` suggests that Harbor count as it takes over from Swift. Harbor does that on the next ten cartons, and finds 90 in each:

    for n in $(seq 21 30); do
      api POST /shipments "{\"reference\": \"C-$n\", \"sent\": 100}"
      for leg in 1 2; do api POST /shipments/$n/stops "{\"leg_id\": $leg}"; done
      api POST /shipments/$n/stops '{"leg_id": 3, "counted": 90}'
      api PUT /shipments/$n/arrival '{"units": 90}'
    done > /dev/null
    api GET '/report?depot_allowance=0.02&carrier_allowance=0.02'

Swift now has the first entry to itself, and is shown to lose more than its 2%:

    "over_allowance":[{"id":2,"name":"Swift","kind":"carrier"}]

For real use, `stet release` builds the program into out/. It needs ADMIN_TOKEN and DATABASE_URL, and also reads HOST, PORT and HOSTS (the names that it answers to). ADMIN_TOKEN is the first manager's token, and that manager adds the legs and everyone else's accounts.

## A manager's monthly job
1. **Write off the cartons that never turned up.** `GET /shipments?traveling=true` lists those that have no arrival. Record an arrival of 0 for each one that's lost. Nothing times out, so until you do, a leg that keeps whole cartons looks clean.
2. **Check the records that disagree.** `GET /shipments?disputed=true` lists the cartons that arrived with more than a count on the way had found. `GET /shipments?off_plan=true` lists those whose scans don't fit the route that was booked. Correct whichever record is wrong.
3. **Ask for the report,** with the first day of the period, and the share of units that the contracts let each kind of leg lose:

       api GET '/report?since=2027-01-01&depot_allowance=0.01&carrier_allowance=0.02'

4. **Send a notice to each leg in `over_allowance`,** once you've checked [where a notice can be wrong](#where-a-notice-can-be-wrong).
5. **Ask for the count that `next_count` suggests,** so that next month's report can settle what's still in doubt.

### Reading the report
- **`over_allowance`** lists each leg whose `low`, as shown in the ranking, is above the allowance for its kind. A `low` that equals the allowance isn't over it, and a high `loss_rate` isn't enough. The list is in the ranking's order.
- **`ranking`** has an entry for each leg, worst first. Legs that always appear together share one entry, marked `indistinguishable`, whose figures are for all of them together.
- **`loss_rate`** is the most likely share of units lost on one pass, so 0.1 is 10%. If the routes allow several explanations equally, it's from the one that needs the least loss.
- **`low` and `high`** are the ends of a 95% range, which covers both chance and what the routes can't tell apart. **If `low` is 0, the counts can be explained without that leg,** however high it ranks. The exception is a loss of under 1 unit in 20,000, which is rounded to 0.
- **`next_count`** says that the leg `to` should count as it takes over from `from`. Its `low` and `high` are what two of the explanations expect to be missing by then, over `legs_before`. It's null if no handover divides a loss that's in doubt.
- **`scans_missed`** is how many planned scans an entry's legs missed between them. **`shipments_off_plan`** is how many shipments didn't keep to their plan, and **`shipments_disputed`** is how many have a disputed count. All three count only the shipments in the period that have arrived.
- **`units_unattributed`** is how many units went missing before the first leg's count, or with no leg scanned or missed.
- **`legs_without_evidence`** lists the legs that haven't yet carried anything that was counted at both ends of its trip.

The report follows the records as they are now, so a correction changes it. `since` leaves out what was packed before that day. Each allowance is optional, and is from 0 to 1 with at most four decimal places, so 0.02 is 2%. Any other value gets 400. Allowances aren't stored, and change nothing in the report but `over_allowance`.

## Where a notice can be wrong
### A leg that isn't listed hasn't been cleared
- **Its `low` may only be waiting for more cartons.** A leg is also never listed if it has no evidence, or if its kind's allowance wasn't given.
- **No leg of an `indistinguishable` entry is listed, however much they lose,** since that entry's `low` is for its legs together. A count between them, or a route with just one of them, tells them apart.
- **One nearly empty carton can widen other legs' ranges enough to take them off the list,** even legs that weren't on its route.
- **A leg that loses whole cartons on a route of its own is hard to convict if a busier route starts with it and loses as many.** Those cartons may have been going further, and even a finished plan doesn't show that they weren't. The suggested count helps to settle this case and the one above.
- **`since` goes by the day of packing, and a period has no end date.** A carton that's written off in a later month is missed, unless you look back to when it was packed.

### Records and plans are taken on trust
- **What a handler records before the arrival is believed, unless it's disputed.** A handler who takes 10 from a carton of 100 and then records a count of 90 puts that loss on the legs before. A handler can do the same by backdating a scan to before an earlier leg's count, since `taken_at` may even be from before the carton was packed.
- **Nothing checks that a leg really had a carton that it scanned.** A leg can get off the list by scanning other legs' clean cartons.
- **One handler can block the next one's record.** After a false count of 0, a true count gets 409 `count_rises`, and after 50 scans another gets 409 `too_many_stops`. A manager can delete the false records.
- **There's no count on the way out.** What goes missing at the event, before its staff count the carton, falls on the last leg.
- **A plan can get a leg a notice by itself.** If it names a leg that never had the carton, that leg shares the blame for its losses, or the credit for its safe arrival. If there's no plan, a leg that doesn't scan drops out of the evidence.
- **When 0 arrive, only the first planned leg after the last scan is taken to have missed its scan.** So a leg that keeps a whole carton without scanning escapes if the leg before it didn't scan either. Say that the plan is North, Swift, Harbor, only North scans, and Harbor keeps the carton. The loss falls on North and Swift, and Harbor isn't even shown as missed.
- **One scan that doesn't fit takes a carton off plan.** That clears every leg that skipped its scan, and the loss falls on those that scanned. Until the arrival, any handler can do it, by mistake or on purpose. A manager can delete the stray scan or correct the plan.
- **Two legs can have names that look the same,** such as one with a doubled, no-break or zero-width space. If both are used for one depot, its evidence is split between them.

### The ranges can mislead
- **Chance will now and then list a leg that loses just its allowance,** since `low` is one end of a 95% range.
- **A few cartons can be enough for a notice.** If a leg's only carton vanishes, its `low` is about 0.15.
- **Counting only the cartons that look light puts too much blame on the legs before.** Those legs are then judged by their worst cartons. Count every carton at a handover, or choose them without looking.
- **The estimate assumes that a leg is alike on every route,** both in the share of units that it takes and in how often it loses a whole carton. It also assumes that the scans and plans between them name every leg. If a leg takes handfuls on one route and whole cartons on another, or its handful is all that a small carton holds, its partner on the second route may be blamed.
- **`high` leaves out a way of losing that hasn't been seen.** Until some carton in the period has vanished, it's too low if cartons can vanish. The same goes for handfuls, until one has been taken.
- **The size of a handful is an average over many routes.** The range is too narrow for a leg whose handfuls are much larger, or grow with the carton, if no one carton stands out. One carton that's a few units short can also give a leg a `low` just above 0.

## The API
Each route takes a bearer token, apart from `GET /healthz`. A manager may do anyone's job.

| Route | Who may call it | What it takes or does |
|-|-|-|
| `POST /legs` | manager | It takes `name`, and `kind` (`depot` or `carrier`). |
| `POST /accounts` | manager | It takes `name`, `role` (`packer`, `handler`, `event_staff` or `manager`), and a handler's `leg_id`. |
| `POST` or `DELETE /accounts/:id/token` | manager | It issues a token in place of the last, or revokes it. |
| `GET /accounts` | manager | It lists the accounts. |
| `POST /shipments` | packer | It takes `reference`, `sent`, and optionally a `plan`. |
| `POST /shipments/:id/stops` | that leg's handler, until the arrival | It records a scan, and takes `leg_id`, and optionally `counted` and `taken_at` (for a late record). |
| `PUT /shipments/:id/stops/:stop_id/count` | that leg's handler, until the arrival | It takes `units`, as found when the leg took over. |
| `PUT /shipments/:id/arrival` | event staff | It takes `units`. |
| `PUT /shipments/:id/sent` | manager | It takes `units`. |
| `PUT /shipments/:id/plan` | manager | It takes `plan`. |
| `DELETE` a stop, its count, an arrival or a plan | manager | It removes that record, at the paths above. |
| `GET /shipments/:id` | any account | It shows `stops`, `off_plan`, `missed_leg_ids`, the `shortage`, and the `parts` of that between counts. |
| `GET /shipments`, `GET /legs` | any account | Shipments can be filtered by `reference`, `traveling`, `disputed`, `off_plan` and `missed_by` (a leg's id). |
| `GET /report` | manager | It takes `since`, `depot_allowance` and `carrier_allowance`. Any other name gets a 400 whose `field` is that name. |

Lists take `limit`, and a page's `next` as `after`. They ignore a filter that's misspelt or empty, so `?reference=` lists every shipment. A body with an unknown field gets 400. A write can be retried safely under an `Idempotency-Key` header.

## The fine rules
NOTES.md has the rules that must always hold, and a few smaller ones.

### After the arrival, and disputed counts
While a shipment has an arrival, only a manager can add a scan or a count on the way, and its handlers get 409 `already_arrived`. Deleting the arrival lets them record again, so to correct one, send it again instead.

A count on the way that's lower than the arrival is *disputed*, whichever was recorded first. It's kept and shown, and its stop has `disputed` true, but `parts` and the report treat that stop as uncounted. The scan and the other counts stand. A correction can begin or end a dispute, and a traveling shipment has no disputed count. The filter `disputed=true` lists the shipments that have one, and `false` lists the rest.

### Plans and missed scans
A shipment's `plan` is the route that was booked: 1 to 50 leg ids in order, with none twice in a row. Each position in it is a *place*. A packer gives the plan when packing, and after that only a manager changes it, even once the carton has arrived. A plan never gets a scan, a count or an arrival refused.

In route order, each scan takes a place of its leg in the plan, later than the previous scan's. Scans in a row by one leg may share a place instead. Of several ways, the one that fills the most places is used, and then the one that puts each scan in turn earliest. If there's no way, the shipment is `off_plan`: it misses nothing, and is judged by its scans alone.

Otherwise, an empty place before the last scan's is *missed*. Of those after it, none is missed while the carton is traveling, all are if anything arrived, and only the first is if 0 arrived. `parts` and the report treat a missed place as an uncounted scan by that leg. It's in `missed_leg_ids`, but isn't in `stops` and doesn't use up the 50. A late scan or a correction can change what's missed. The filters `off_plan` and `missed_by` cover traveling shipments too.

### Cartons that vanish or arrive nearly empty
A carton that vanishes, or is counted empty without dispute, is evidence of one lost carton, whatever its size. It doesn't show who took units from cartons that didn't vanish. So the report works out how often each leg loses a whole carton, and what share it takes from the rest. A leg's rate and range cover both together, and `units_lost` and `parts` count every unit. A carton of very few units may have been emptied one unit at a time, and the report allows for that.

Where the counts can't settle who lost something, the range widens. The *first reading* takes the records at face value, and gives `loss_rate`. A *second reading* treats these cartons differently, and `low` and `high` cover both.
- **A carton that lost far more than the others on its route,** such as 70 of 100 where the rest are whole, is so many units taken in the first reading, and most of one lost carton in the second.
- **A carton that vanished** has finished its route in the first reading. In the second, it may have been on any longer route that starts the same way, and what a recount had found missing is part of the same loss. Either way, only the legs that had it can have lost it.

The estimate is a maximum likelihood fit, and the ranges are profile likelihood intervals, widened where units are taken in handfuls.

### Recounts
A *recount* is an undisputed count above 0 on a leg's later scan in a row. It clears the earlier legs of the units that it found. What was already missing may be theirs or the counting leg's, and what goes missing afterwards may be the counting leg's or a later one's. It's still one visit, so scanning or counting again doesn't water down a rate.

### Sizes and times
There's room for 200 legs, and a shipment may have 1,000,000 units and 50 stops.

With 200 legs on 1,000 routes and 400,000 shipments, some of which vanished partway, a report took about 30 s and 220 MB. It's several times quicker if no carton has vanished or lost far more than the rest. The time grows with the number of legs and of different routes, and was 110 s for 50,000 routes. A report gets 504 after five minutes, which happened with 20,000 different routes of 50 legs each.

When few shipments match `off_plan` or `missed_by`, the search reads every plan that could. Among 400,000 planned shipments, that took 1 to 3 s with 5 legs each, and 8 to 14 s with 50.

## What's proved, and what's tested
**No rate or range is proved, so neither is that a leg deserves its rank or its notice.**

`stet prove --thorough` checks the proofs, and `stet test --thorough --scripts` runs the tests.

### What's proved
These hold for every input, except where they say "only tested". The numbers are those of the rules in NOTES.md. A *stretch* is the part of a trip from one count to the next, where a recount doesn't end one. Disputed counts are left out, and missed places count as scans.

1. **A traveling shipment is no loss.** It shows no shortage, and changes nothing in the report but `shipments_traveling`. `units_lost` is the total shortage of those that have arrived.
2. **A shortage divides exactly.**
   - An arrived shipment's `parts` run from each undisputed count to the next, with the legs that came between. They're whole, never negative, and add up to its shortage.
   - No plan changes the shortage, the stops that are shown, or the counts at each end of a part.
   - A stop is marked `disputed` exactly when its count is lower than the arrival. `shipments_disputed` is the number of shipments with such a count, and the rest of the report is the same as if those counts had never been made.
3. **Legs that always appear together share an entry.**
   - Two legs share one exactly when they've been on the same stretches, leaving out those that began empty, and no recount has placed a loss on a side that has just one of them. The stretches and their recounts are just those that the records give.
   - So if no leg counted on a later scan in a row, and no shipment had one of two legs without the other between the same counts, then no entry has one without the other.
   - An entry is marked `indistinguishable` exactly when it has several legs.
   - Each leg that has been on such a stretch is in exactly one entry, and the rest are listed as without evidence.
   - Entries are in order of rate, and equal rates share a rank.
4. **Blame follows the counts.** This is only tested.
5. **The suggested count is at a real handover.** A shipment that has arrived went straight from the one leg to the other, with no count or a disputed one. Either leg may have been missed. That a count is suggested at all, and that the explanations disagree there, are only tested.
6. **Each role keeps to its job.**
   - The writes for packers, handlers and event staff each let in only that role and managers. They always let those in, unless the lookup of their token fails.
   - A handler only gets to write for their own leg. Handlers and event staff only get to write a count after finding none there.
   - Those roles' access to write is used only by their four routes: packing, scanning, counting on the way and counting an arrival. That packing and counting an arrival leave an existing plan alone is only tested.
7. **A handler can't add to a shipment that has arrived.** They only get to write after finding that it has no arrival. That it still has none when the write commits rests on the database, and is only tested.
8. **No count on the way blocks an arrival, and no plan gets a write refused.** The check on a shipment's counts accepts them exactly when nothing is higher than what was sent, and no count on the way is higher than an earlier one. So it accepts any arrival up to `sent`, and gives the same answer whatever the plan. That nothing else refuses a write because of a plan is only tested.
9. **Skipped scans move no blame,** on a carton with no leg planned twice, one scan at each place, and an arrival above 0. Leaving out its uncounted scans changes none of its parts. The report's ranking (but for `scans_missed`), its suggested count and its `over_allowance` stay the same.
10. **Allowances change nothing in the report but `over_allowance`.** Raising one, or leaving it out, adds no leg to that list.
11. **A carton that vanishes is evidence of one lost carton.** This is only tested.

These are proved too:
- **`over_allowance` follows from the ranking.** It has exactly the legs with an entry to themselves whose `low` is above the allowance given for their kind, once each and in the ranking's order. So it never has a leg without evidence, one whose `low` is 0, or one that always appears together with another.
- **Plans are followed as described above.** A shipment is off plan exactly when its scans have no way through its plan, and otherwise they take the best way. `missed_leg_ids` has just the missed places, in order, and each is put in its planned position among the scans. `shipments_off_plan` and `scans_missed` count those, for the shipments that have arrived.

### Where the proofs stop
- **They don't cover the SQL, the query or the JSON.** They start from the records and allowances as they were read, and end at the reply before it's encoded. So it's only tested that `since` picks the right shipments, and that a write stores what it should.
- **They trust sign-in.** It's only tested that a token gives the right role and leg, and that the routes for managers refuse everyone else.
- **They leave out four of the report's totals:** `units_handled`, `units_unattributed`, `shipments_arrived` and `shipments_traveling`.
- **They don't say that a request gets an answer.** If the search for the rates didn't converge, the report would fail with a 500. After five minutes it gets 504.

On every write, both the program and the database check that nothing is higher than what was sent, and that no count on the way is higher than an earlier one.

### What's only tested
- **The rates and ranges (rule 4)** are compared with a plain fit that gives each leg its own rate, on generated routes with groups and second visits. They're also compared with a search of every pair of rates for two legs, and with simulated losses whose rates are known. On extreme data, a leg that others could stand in for has to have a `low` of 0. The plain fit doesn't work out the widening for handfuls or for a second reading, which have examples and simulations.
- **Vanished cartons and recounts (rules 4 and 11)** are tried in simulated agencies whose legs lose both ways, with cartons of 1 to 1,000 units, recounts, and scans that stop where a carton vanished. Each end of the ranges may miss the true rate at most 1 time in 30, and a leg that loses 10% on a route of its own has to be listed 19 times in 20. In drawn histories, a vanished carton's size mustn't matter, one vanished or nearly empty carton mustn't move other losses, and a leg that the counts on each side clear mustn't be blamed. Where a recount is put in its visit is compared with a search of every place.
- **The suggested count (rule 5)** is checked by the plain fit, which has to find explanations that fit the counts and disagree there, by as much as its `low` and `high` say. **That test of its range covers only the first reading,** so it doesn't check what a second reading adds. Wherever the plain fit finds such a handover, a count has to be suggested. The best handover is chosen by a heuristic, which is tried on examples and by following it to a thief.
- **Who may do what (rules 6 and 7), the filters, the SQL and the JSON** are tested by random calls from every role, which are compared with a plain model. That gives each status, the stored rows, the parts, what each shipment missed, what the `disputed`, `off_plan` and `missed_by` filters list, the records that the report should use, and the legs that are over allowances drawn at the edge of each `low`. It follows a plan by trying every way. Every route, including any that's added later, has to refuse each role that isn't listed for it.
- **The report's query** is tested by examples of good and bad allowances, and by drawn misspellings of its names.
- **Sign-in, races and retries** are tested by examples and simulation. A handler's record is raced against the arrival, and has to be in the arrival's reply or be refused. A scan is raced against a new plan. On each of today's routes, a token is ended while its request is under way.

# The Leg That Loses Things

An HTTP service on Postgres that compares losses across overlapping shipping routes, to find the depot or carrier responsible. Packers record what's sent, handlers record custody, and event staff count what arrives. The logistics manager gets a ranked list of *legs* (depots and carriers), and the handover where an extra count would tell most.

## Running it
Postgres 14 or later has to be installed.

    export ADMIN_TOKEN=$(openssl rand -hex 16)
    stet run        # serves http://127.0.0.1:8080, on a development database

`stet release` builds it into out/. That program needs ADMIN_TOKEN and DATABASE_URL, and also reads HOST, PORT and HOSTS (the names that it answers to).

With the same ADMIN_TOKEN in another shell, send some cartons along two routes:

    api() { curl -s -X "$1" "127.0.0.1:8080$2" -H "Authorization: Bearer $ADMIN_TOKEN" ${3:+--json} ${3:+"$3"}; echo; }
    api POST /legs '{"name": "North", "kind": "depot"}'
    api POST /legs '{"name": "Swift", "kind": "carrier"}'
    api POST /legs '{"name": "Harbor", "kind": "depot"}'
    for n in 1 2 3 4 5 6; do
      api POST /shipments "{\"reference\": \"C-$n\", \"sent\": 100}"
      api POST /shipments/$n/stops '{"leg_id": 1}'
    done
    for n in 1 2 3; do
      api POST /shipments/$n/stops '{"leg_id": 2}'
      api POST /shipments/$n/stops '{"leg_id": 3}'
      api PUT /shipments/$n/arrival '{"units": 90}'
    done
    for n in 4 5 6; do api PUT /shipments/$n/arrival '{"units": 100}'; done
    api GET /report

The report ranks Swift and Harbor first, as one indistinguishable entry that loses 10%, and suggests a count as Harbor takes over from Swift.

## Routes
Each takes a bearer token, apart from `GET /healthz`. ADMIN_TOKEN is the first manager's, and a manager may do anyone's job.

| Route | Who | Body or query |
|-|-|-|
| `POST /legs` | manager | `name`, `kind` (`depot` or `carrier`) |
| `POST /accounts` | manager | `name`, `role` (`packer`, `handler`, `event_staff` or `manager`), and a handler's `leg_id` |
| `POST` or `DELETE /accounts/:id/token` | manager | Issues a token in place of the last, or revokes it |
| `POST /shipments` | packer | `reference`, `sent`, and optionally a `plan` |
| `POST /shipments/:id/stops` | that leg's handler, until the arrival | `leg_id`, and optionally `counted` and `taken_at` (for a late record) |
| `PUT /shipments/:id/stops/:stop_id/count` | that leg's handler, until the arrival | `units`, as found when the leg took over |
| `PUT /shipments/:id/arrival` | event staff | `units` |
| `PUT /shipments/:id/sent` | manager | `units` |
| `PUT /shipments/:id/plan` | manager | `plan` |
| `DELETE` a stop, its count, an arrival or a plan | manager | At the paths above |
| `GET /shipments/:id` | any account | Has its `stops`, `off_plan`, `missed_leg_ids`, its `shortage`, and the `parts` of that between counts |
| `GET /shipments`, `GET /legs` | any account | Shipments can be filtered by `reference`, `traveling`, `disputed`, `off_plan` and `missed_by` (a leg's id) |
| `GET /accounts` | manager | |
| `GET /report` | manager | `since=2027-01-31` leaves out what was packed earlier. `depot_allowance` and `carrier_allowance` ask for the legs that are over them. Any other name gets a 400 whose `field` is that name |

Lists take `limit`, and a page's `next` as `after`. A write can be retried safely under an `Idempotency-Key` header. There's room for 200 legs, and a shipment may have 1,000,000 units and 50 stops.

## How far a handler is trusted
While a shipment has an arrival, only a manager can add custody or a count on the way. Its handlers get 409 `already_arrived`. Deleting the arrival lets them record again, so to correct one, send it again instead.

**What a handler records before the arrival is taken on trust, unless it's disputed.** A handler who takes 10 from a carton of 100 and then records a count of 90 puts that loss on the legs before. Nor is there any check that a leg really had a carton that it recorded.

A count on the way that's lower than the arrival is *disputed*, whichever was recorded first. It's kept and shown, and its stop has `disputed` true, but `parts` and the report treat that stop as uncounted. The custody and the other counts stand. This follows from the records as they are now, so a correction can begin or end it, and a traveling shipment has no disputed count.

The report's `shipments_disputed` is how many shipments in its period have such a count. `GET /shipments?disputed=true` lists all that have one, and `false` lists the rest.

## Plans and missed scans
A leg that doesn't record custody (a *scan*) drops out of the evidence, unless the shipment has a `plan`. That's the route that was booked: 1 to 50 leg ids in order, with none twice in a row. A packer gives it when packing, and after that only a manager changes it, even once it has arrived. It never makes a scan, a count or an arrival be refused.

**A plan is taken on trust.** If it names a leg that never had the carton, that leg shares the blame for its losses, or the credit for its safe arrival.

In route order, each scan takes a place of its leg in the plan, later than the previous scan's. Scans in a row by one leg may share a place instead. Of several ways, the one that fills the most places is used, and then the one that puts each scan in turn earliest. If there's no way, the shipment is `off_plan`: it misses nothing, and is judged by its scans alone.

Otherwise, an empty place before the last scan's is *missed*. Of those after it, none is missed while the carton is traveling, all are if anything arrived, and only the first is if 0 arrived. `parts` and the report treat a missed place as that leg's custody, uncounted. It's in `missed_leg_ids`, but isn't in `stops` and doesn't use up the 50. This follows from the records as they are now, so a late scan or a correction can change it.

Two of these rules can hide a leg that loses things, and leave its losses on others:
- **When 0 arrive, only the first empty place after the last scan's is missed.** So a leg that keeps a whole carton without scanning escapes if the leg before it didn't scan either. Say that the plan is North, Swift, Harbor, only North scans, and Harbor keeps the carton. The loss falls on North and Swift, and Harbor isn't even shown as missed.
- **One scan that doesn't fit takes a carton off plan.** That clears every leg that skipped its scan, and the loss falls on those that scanned. Until the arrival, any handler can do it, by mistake or on purpose. `GET /shipments?off_plan=true` lists those cartons, and a manager can delete the stray scan or correct the plan.

The filters `off_plan` and `missed_by` cover traveling shipments too. When few match, they read every plan that could. Among 400,000 planned shipments that took 1 to 3 s with 5 legs each, and 8 to 14 s with 50.

## Cartons that vanish, and counts on a second scan
**A carton that vanishes, or is counted empty without dispute, is evidence of one lost carton, whatever its size.** It doesn't show who took units from cartons that didn't vanish. So the report works out how often each leg loses a whole carton, and what share it takes from the rest. A leg's rate and range cover both together, and `units_lost` and `parts` count every unit. A carton of very few units may have been emptied one unit at a time, and the report allows for that.

**Where the counts can't settle who lost something, the range widens.** These cartons are read in two ways, and `low` and `high` cover both. `loss_rate` is from the first.
- **One that lost far more than the others on its route,** such as 70 of 100 where the rest are whole, may be so many units taken, or most of one lost carton.
- **One that vanished** may have finished its route, or may have been on any longer route that starts the same way. Either way, only the legs that had it can have lost it.

**An undisputed count on a leg's later scan in a row clears the earlier legs of the units that it found.** What was already missing may be theirs or the counting leg's, and what goes missing afterwards may be the counting leg's or a later one's. It's still one visit, so scanning or counting again doesn't water down a rate.

## Reading the report
- **`ranking`** has an entry for each leg, worst first. Legs that always appear together share one entry, marked `indistinguishable`, whose figures are for all of them together.
- **`loss_rate`** is the most likely share of units lost on one pass, so 0.1 is 10%. If the routes allow several explanations equally, it's from the one that needs the least loss.
- **`low` and `high`** are a 95% range, which covers both chance and what the routes can't tell apart. **If `low` is 0, the counts can be explained without that leg,** however high it ranks. The exception is a loss of under 1 unit in 20,000, which is rounded to 0.
- **`next_count`** says that the leg `to` should count as it takes over from `from`. Its `low` and `high` are what two of the explanations expect to be missing by then, over `legs_before`. It's null if no handover divides a loss that's in doubt.
- **A carton that never turns up** is traveling until someone records an arrival of 0. Until then, a leg that keeps whole cartons looks clean.
- **`scans_missed`** is how many places an entry's legs missed between them, and **`shipments_off_plan`** is how many shipments didn't keep to their plan. Both count only those in the period that have arrived.
- **`units_unattributed`** went missing before the first leg's count, or with no leg scanned or missed. **`legs_without_evidence`** haven't yet carried anything that has been counted at both ends of its trip.

The estimate is a maximum likelihood fit, and the ranges are profile likelihood intervals, widened where units are taken in handfuls.

With 200 legs on 1,000 routes and 400,000 shipments, some of which vanished partway, a report took about 30 s and 220 MB. The time grows with the number of legs and of different routes, and was 110 s for 50,000 routes. It's several times less if no carton has vanished or lost far more than the rest.

### Where the ranges can still mislead
- **Counting only the cartons that look light puts too much blame on the legs before.** Those legs are then judged by their worst cartons. Count every carton at a handover, or choose them without looking.
- **`since` goes by the day of packing.** A carton that's written off in a later month is missed, unless you look back to when it was packed.
- **The fit assumes that a leg loses at the same rate on every route, in each of the two ways,** and that the records and plans are honest, and between them name every leg. If a leg takes handfuls on one route and whole cartons on another, or its handful is all that a small carton holds, its partner on the second route may be blamed.
- **`high` leaves out a way of losing that hasn't been seen.** Until some carton in the period has vanished, it's too low if cartons can vanish. Likewise for handfuls, until one has been taken.
- **The size of a handful is an average over many routes.** The range is too narrow for a leg whose handfuls are much larger, or grow with the carton, if no one carton stands out. One carton that's a few units short can also give a leg a `low` just above 0.
- **A few cartons can be enough.** If a leg's only carton vanishes, its `low` is about 0.15.
- **A guilty leg may go unlisted.** One nearly empty carton can widen the ranges of the legs around it. And a leg that loses whole cartons on a route of its own is hard to convict if a busier route starts with it and loses as many, since even a finished plan doesn't show that a vanished carton was going no further. The suggested count helps to settle both.

## Legs that are over their allowance
Give the share of units that the contracts let each kind of leg lose:

    api GET '/report?depot_allowance=0.01&carrier_allowance=0.02&since=2027-01-01'

Each is optional, and is from 0 to 1 with at most four decimal places, so 0.02 is 2%. Anything else gets 400. They aren't stored, and change nothing in the report but `over_allowance`:

    "over_allowance": [{"id": 4, "name": "Rapid", "kind": "carrier"}, {"id": 1, "name": "North", "kind": "depot"}]

That lists each leg whose `low`, as shown in the ranking, is above the allowance for its kind. Equal isn't over, and a high `loss_rate` isn't enough. The list is in the ranking's order, obeys `since`, and follows the records as they are now.

**A leg that isn't listed hasn't been cleared.** Its `low` may only be waiting for more cartons. And a leg is never listed if its kind's allowance wasn't given, if it has no evidence, or if it's in an `indistinguishable` entry. **That entry's `low` is for its legs together, so none of them is listed, however much they lose.** Swift and Harbor in the first example are such a pair. A count between them, or a route with just one of them, tells them apart.

The list is as sure as `low` is. That's one end of a 95% range, so chance will now and then list a leg that loses just its allowance. It also trusts the records and plans, so before sending a notice, see what those can hide, and where the ranges can still mislead, above.

## What's proved, and what's tested
**No rate or range is proved, so neither is that a leg deserves its rank or its notice.**

The numbers are those of the rules in NOTES.md. A *stretch* is the part of a trip between one count and the next. Disputed counts are left out, and missed places count as custody. In the report, a count that a leg made partway through its own visit (a *recount*) doesn't end a stretch, unless it's 0.

Proved, for every input, except where it says "only tested":
1. **A traveling shipment is no loss.** It shows no shortage, and changes nothing in the report but `shipments_traveling`. `units_lost` is the total shortage of those that have arrived.
2. **A shortage divides exactly.**
   - An arrived shipment's `parts` run from each undisputed count to the next, with the legs that came between. They're whole, never negative, and add up to its shortage.
   - No plan changes the shortage, the stops that are shown, or the counts at each end of a part.
   - A stop is marked `disputed` exactly when its count is lower than the arrival. `shipments_disputed` is the number of shipments with such a count, and the rest of the report is the same as if those counts had never been made.
3. **Legs that always appear together share an entry.**
   - Two legs share one exactly when they've been on the same stretches, leaving out those that began empty, and no recount has placed a loss on a side that has just one of them. That the report picks out the right recounts is only tested. An entry is marked `indistinguishable` exactly when it has several legs.
   - Each leg that has been on such a stretch is in exactly one entry, and the rest are listed as without evidence.
   - Entries are in order of rate, and equal rates share a rank.
4. **Blame follows the counts.** This is only tested.
5. **The suggested count is at a real handover.** A shipment that has arrived went straight from the one leg to the other, with no count or a disputed one. Either leg may have been missed. That a count is suggested at all, and that the explanations disagree there, are only tested.
6. **Each role keeps to its job.**
   - The writes for packers, handlers and event staff each let in only that role and managers. They always let those in, unless the lookup of their token fails.
   - A handler only gets to write for their own leg. Handlers and event staff only get to write a count after finding none there.
   - Those roles' access to write is used only by their four routes: packing, scanning, counting on the way and counting an arrival. That packing and counting an arrival leave an existing plan alone is only tested.
7. **A handler can't add to a shipment that has arrived.** They only get to write after finding that it has no arrival. That it still has none when the write commits rests on the database, and is only tested.
8. **No count on the way blocks an arrival, and no plan gets a write refused.** The check on a shipment's counts accepts them exactly when nothing is higher than what was sent, and no count on the way is higher than an earlier one. So it accepts any arrival up to `sent`, and gives the same answer whatever the plan. That nothing else refuses a write because of a plan is only tested.
9. **Skipped scans move no blame,** on a carton with no leg planned twice, one scan at each place, and an arrival above 0. Leaving out its uncounted scans changes none of its parts. The report's ranking (but for `scans_missed`), its suggested count and its `over_allowance` stay the same.
10. **Allowances change nothing in the report but `over_allowance`.** Raising one, or leaving it out, adds no leg to that list.
11. **A carton that vanishes is evidence of one lost carton.** This is only tested.

Also proved:
- **`over_allowance` follows from the ranking.** It has exactly the legs with an entry to themselves whose `low` is above the allowance given for their kind, once each and in the ranking's order. So it never has a leg without evidence, one whose `low` is 0, or one that always appears together with another.
- **Plans are followed as described above.** A shipment is off plan exactly when its scans have no way through its plan, and otherwise they take the best way. `missed_leg_ids` has just the missed places, in order, and each is put in its planned position among the scans. `shipments_off_plan` and `scans_missed` count those, for the shipments that have arrived.

Where the proofs stop:
- **They don't cover the SQL, the query or the JSON.** They start from the records and allowances as they were read, and end at the reply before it's encoded. So it's only tested that `since` picks the right shipments, and that a write stores what it should.
- **They trust sign-in.** It's only tested that a token gives the right role and leg, and that the routes for managers refuse everyone else.
- **They leave out four of the report's totals:** `units_handled`, `units_unattributed`, `shipments_arrived` and `shipments_traveling`.
- **They don't say that a request gets an answer.** If the search for the rates didn't converge, the report would fail with a 500. After five minutes it gets 504.

Checked on every write, by the database too: nothing is higher than what was sent, and no count on the way is higher than an earlier one.

Only tested:
- **The rates and ranges (rule 4):** against a plain fit that gives each leg its own rate, on generated routes with groups and second visits; against a search of every pair of rates for two legs; against simulated losses with known rates; and on extreme data, where a leg that others could stand in for has to have a `low` of 0. The plain fit doesn't work out the widening for handfuls or for a second reading, which have examples and simulations.
- **Vanished cartons and recounts (rules 4 and 11):** in simulated agencies whose legs lose both ways, with cartons of 1 to 1,000 units, recounts, and scans that stop where a carton vanished. Each end of the ranges may miss the true rate at most 1 time in 30, and a leg that loses 10% on a route of its own has to be listed 19 times in 20. In drawn histories, a vanished carton's size mustn't matter, one vanished or nearly empty carton mustn't move other losses, and a leg that the counts on each side clear mustn't be blamed. Where a recount is put in its visit is set beside a search of every place.
- **The suggested count (rule 5):** the plain fit finds explanations that fit the counts and disagree there, by as much as the report says. Wherever it finds such a handover, a count has to be suggested. Which handover is best is a heuristic, tried on examples and by following it to a thief.
- **Who may do what (rules 6 and 7), the filters, the SQL and the JSON:** random calls by every role are set beside a plain model, which gives each status, the stored rows, the parts, what each shipment missed, what the `disputed`, `off_plan` and `missed_by` filters list, the records that the report should use, and the legs that are over allowances drawn at the edge of each `low`. It follows a plan by trying every way. Every route, including any that's added later, has to refuse each role that isn't listed for it.
- **Reading an allowance from the query,** and refusing a bad one or an unknown name: by examples and drawn misspellings.
- **Sign-in, races and retries:** by examples and simulation. A handler's record is raced against the arrival, and has to be in the arrival's reply or be refused. A scan is raced against a new plan. On each of today's routes, a token is ended while its request is under way.

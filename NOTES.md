# Notes

## What must always hold
README.md uses these numbers to say what's proved of each rule, and what's only tested.

1. A shipment that's still traveling never counts as a loss, even if a count on the way found it short.
2. The counts on the way divide a shipment's shortage into whole units, none negative, that add up to it exactly. A plan never changes a count or a shortage. The parts and the report's findings are the same as if its disputed counts had never been made.
3. Legs that always appear together are reported as one indistinguishable group, and none of them is singled out. "Together" means between the same two counts, on shipments that have arrived, whether a leg scanned or was missed. A count on a leg's later scan in a row only tells two legs apart if units went missing on a side of it that has just one of them, and the leg that counted is on both sides.
4. Blame follows the counts. A leg isn't called certain to lose things while they can be explained without it, by the legs that were scanned or missed, and it's never blamed for units that an undisputed count found still there after it last had the carton. A leg that the counts do convict is listed, whether it takes handfuls or whole cartons. Where they can't settle who lost something, the range widens instead.
5. The suggested count is at a real handover, where the remaining explanations disagree. One to or from a missed place is real.
6. Nobody records what isn't their job, and only a manager changes what was recorded, which includes the plan of a carton that's been packed.
7. While a shipment has an arrival, nothing that a handler sends changes it or its share in the report, even a request that races the arrival.
8. No count on the way keeps an arrival of at most `sent` from being recorded, and no plan gets a scan, a count or an arrival refused.
9. Take a carton with no leg planned twice, one scan at each place, and an arrival above 0. Leaving out any of its uncounted scans changes neither its parts, nor the report's groups, rates, ranges or suggested count.
10. An allowance changes nothing in the report but `over_allowance`, and raising one never adds a leg to that list.
11. A carton that vanishes, or is counted empty without dispute, is evidence of one lost carton, whatever its size. It doesn't show who took units from cartons that didn't vanish.

## Other rules
Neither SPEC.md nor README.md gives these.

### Records
- A shipment holds one product, so a mixed carton is sent as one shipment for each.
- A shipment's scans are in order of `taken_at`, and then of recording. `taken_at` can't be in the future, and a manager who adds a scan after the arrival has to give one that's no later than that. A handler is then refused whatever its `taken_at`.
- A write gets 409 `count_rises` if it would leave the arrival above `sent`, or a count on the way above `sent` or an earlier count, even a disputed one.
- Repeating a count changes nothing, and a different one gets 409 unless a manager sends it. A correction replaces the old value, and no history is kept.
- References are unique as they're spelled, and are searched for that way. Legs' names are unique whatever their case or outer spaces. Legs and shipments can't be renamed or deleted.
- Packing with a `plan` of null is packing with none, but a `PUT` of null gets 400. Deleting a plan that isn't there changes nothing. `off_plan=false` also lists shipments with no plan.
- A token that's revoked or replaced gets 401 from then on, even for a request whose body was still on its way.

### The report
- Scans in a row by one leg are one visit, unless a missed place comes between them. A leg that's really visited twice gets two chances to lose things.
- A group's rate is for one pass through each of its legs. If routes return to only some of them, the counts may pin the loss on one. They're still reported as one group, but may then need no extra count.
- Legs that a carton passes after it was counted empty get no credit for it, unless that count is disputed.
- A leg that's missed at two places is in `missed_leg_ids` twice, and adds 2 to `scans_missed`. A place that's missed after a count of 0 adds to it too, if its leg has an entry.
- Rates are rounded to 0.0001.
- An allowance gets 400 if it's empty, is sent twice or has a fifth place, even a 0. An empty `since` is the same as none. The query's names have to be in lower case, but may be percent-encoded.

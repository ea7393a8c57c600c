# Notes

## Open questions
- **What if a carton arrives with more than was sent?** The spec only speaks of shortages. A count that would make a shipment grow is refused, so one of the counts has to be corrected first. If cartons really do gain units, as when two are mixed up, that needs a rule.
- **Should a carton that never turns up be written off?** The spec says that a traveling shipment is never a loss, so nothing times out. Someone has to record an arrival of 0.
- **Does a shipment hold several products?** Here it's one number of like units. Send a mixed carton as one shipment for each product.

## What must always hold
1. A shipment that's still traveling never counts as a loss, even if a count on the way found it short.
2. The counts on the way divide a shipment's shortage into whole units, none negative, that add up to it exactly.
3. Legs that always appear together are reported as one indistinguishable group, and none of them is singled out.
4. A leg isn't called certain to lose things while the counts can be explained without it.
5. The suggested count is at a real handover, where the remaining explanations disagree.
6. Nobody records what isn't their job, and only a manager changes what was recorded.

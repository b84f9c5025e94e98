# Notes

## Open questions about the spec
- **Does a day with no uploaded data lengthen an earlier gap?** It does here: a gap is every calendar day between two uses. Leaving those days out would shorten a monthly merchant's gap after an outage, and close their item too soon. The cost is that a long outage makes items close later.
- **How much longer than the longest gap is enough?** Here it's a week longer, because months, quarters and working days drift by a few days. The spec only says "longer".
- **Is a day silent for a merchant who has no rows in it?** It is here, once the collector has marked the day complete. A merchant who only calls at month's end has no rows on most days.
- **Is a use that's reported late a "new use"?** Here it counts on the day that it happened, so the order of uploads never matters. It leaves an item finished if the silence since that day is already long enough.

## Rules that must always hold
1. I'm never told that I've finished until I've been silent for longer than my longest earlier gap, and if I call at month's end, until a whole month's end has passed without a call.
2. If I use a retired call or field again, my item reopens.
3. A day whose usage wasn't uploaded never counts as my silence.
4. I'm never told to move to something that's itself being retired.
5. My feed has the retirements that my own traffic runs into, and no others.
6. No other merchant can see my feed or my threads, or write in them.
7. Only the migration team changes retirements, and only the collector changes usage.

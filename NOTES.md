# Notes

## Open questions about the spec
None.

## Rules that must always hold
1. I'm never told that I've finished until I've been seen silent for more days in a row than my longest earlier gap. If I've ever used the retired call or field at a month's end, I'm not told until a whole later month's end has been uploaded without a use. Once those have happened and my silence is long enough, I am told.
2. If I use a retired call or field again, my item reopens.
3. A day whose usage wasn't uploaded never counts as my silence.
4. I'm never told to move to something that's itself being retired, whether as a replacement or as an alternative. My feed never shows guidance while the replacement, or any alternative that's saved with it, is being retired.
5. My feed has the retirements that my own traffic runs into, and no others. Their alternatives make no difference to which items I have, or to how they're judged.
6. No other merchant can see my feed or my threads, or write in them.
7. Only the migration team changes retirements, and only the collector changes usage.
8. Writing again never costs me my place in the queue.
9. If I make no more use, each coming day is completed in turn and no earlier day changes, I finish exactly on my `earliest_finish`, and never before.
10. Once the days that my item needs are filled in with no use by me, it's no longer held up.
11. A readiness report counts each affected merchant once, just as their own feed shows them. One that can't cover everyone fails.
12. A correction loses no saved alternative unless it sends a list without it, and sending `saved_alternatives` back as `alternatives` changes nothing.
13. A field's outlook never goes by a later date than its whole call's.

## Other rules
- `days_in_gaps` goes by an item's real longest gap, even where a short history has that taken as 30 days. A partial day on which the merchant made a use is in none of their gaps.
- A day that the collector has marked complete is silence for every merchant with no rows in it.
- A use that's reported late counts on the day that it happened, so the order of uploads never matters. It leaves an item finished if the item would have finished had the report come on time.
- Days are UTC. Counts for today are taken, and reopen an item at once. Those for a later day are refused.
- A batch is refused whole if it's empty, names a merchant's call twice, or has any odd row, such as one with a used field on a call whose count is 0.
- Usage is kept for every call, retired or not. So a merchant who stopped long before a retirement was posted gets it as a finished item.
- A feature has one retirement at most, but a call and its fields may each have their own. Retiring a call retires its fields, and retiring a field leaves its call.
- A replacement that's already being retired is refused. If it's retired later, notices recommend its replacement instead, and so on.
- Whether a correction changes the replacement, and so empties the guidance, goes by the one that was posted or last corrected, and not by one that's recommended in its place.
- An alternative that goes with the very retirement that offers it counts as being retired, so it withholds the guidance too.
- While a replacement is being retired, a correction with `guidance` alone is refused even if the saved text or the new one is empty. So is one that sends that replacement again.
- The name of a call or a field has 1 to 200 bytes, with no ASCII control character below the space, and no space at either end. One that the team gives may have no other hidden character either, such as a no-break or zero-width space.
- Feeds and the list of retirements are paged by date, so a retirement whose date is corrected between two pages may be on both or on neither.
- Merchants aren't registered: any id of up to 64 letters, digits, `_` and `-` may be uploaded or given a key.
- A thread can only start on an item that's in the merchant's feed when the message arrives. It stays usable if the item finishes or is withdrawn. Posting a withdrawn retirement again starts new threads.
- A message, or `guidance`, has up to 4,000 characters. A merchant can't add to a thread that has 1,000 messages, but the team can.
- A message shows which side wrote it, and not which member of the team.
- Threads with the same `waiting_since` are listed by merchant and then by retirement. One that was already waiting when the service began to save that time counts from its latest message as of then.

# Retirement Notices by Usage

A payment processor retires old calls and fields, and merchants ignore notices that mostly concern other people. This HTTP service shows each merchant only the retirements that their own traffic runs into, and decides from later traffic when they have finished migrating.

It has three kinds of user:
- The **migration team** posts each retirement, with a date and a replacement, and reads a report on who will be ready. What it retires is a *feature*: a whole call, or one of its fields.
- A **collector** uploads each day's usage counts, and says when a day is complete.
- Each **merchant** reads a *feed*, which has an *item* for each retired feature that they have used. An item is `open` while they seem to be using it, `fading` once they have been silent for unusually long, and `finished` once the silence is long enough to trust. A new use reopens it. Each item has a private thread for questions to the team.

## From a retirement to a finished item
Run these commands in one bash session, from the project's top. They need openssl, and at least bash 4 and curl 7.82. The replies are shown with line breaks added, and with `…` for an id or for parts that are left out.

**Start the server.** Each of the two settings is a list of `name:token`, separated by commas. `HOST` and `PORT` default to 127.0.0.1:8080. `DATA`, the folder for its data, defaults to data/, but this example uses a new one.

```bash
stet build
TEAM=$(openssl rand -hex 16) COLLECTOR=$(openssl rand -hex 16) URL=127.0.0.1:8080
DATA=$(mktemp -d) TEAM_TOKENS=tess:$TEAM COLLECTOR_TOKENS=nightly:$COLLECTOR tmp/main &
SERVER=$!
curl -s --retry 5 --retry-connrefused -o /dev/null $URL/healthz
```

**The team retires a field.** On 1 May 2026, `source` will give way to `payment_method`.

```bash
POSTED=$(curl -s $URL/retirements -H "Authorization: Bearer $TEAM" --json '{
  "feature": {"call": "POST /v1/charges", "field": "source"}, "retires_on": "2026-05-01",
  "replacement": {"call": "POST /v1/charges", "field": "payment_method"},
  "alternatives": [{"call": "POST /v1/checkout"}], "guidance": "Send payment_method instead."}')
ID=$(echo "$POSTED" | sed 's/.*"id":"\([^"]*\)".*/\1/')
echo "$POSTED"
```
```json
{"id": "…", "feature": {"call": "POST /v1/charges", "field": "source"},
 "retires_on": "2026-05-01", "due_on": "2026-05-01",
 "replacement": {"call": "POST /v1/charges", "field": "payment_method"},
 "alternatives": [{"call": "POST /v1/checkout"}],
 "guidance": "Send payment_method instead.", "is_guidance_withheld": false,
 "saved_alternatives": [{"call": "POST /v1/checkout"}]}
```

**The collector uploads each day, and marks it complete.** The merchant `acme` sent `source` daily from 1 February through 10 March.

```bash
upload() {  # Takes a day, and the field that acme sent on it.
  curl -s $URL/days/$1/counts -H "Authorization: Bearer $COLLECTOR" --json '{"counts": [
    {"merchant": "acme", "call": "POST /v1/charges", "count": 40, "fields": {"'$2'": 10}}]}'
  curl -s -X PUT $URL/days/$1/complete -H "Authorization: Bearer $COLLECTOR"
}
for day in 2026-02-{01..28} 2026-03-{01..10}; do upload $day source; done
```
```json
{"day": "2026-02-01", "coverage": "partial"}
{"day": "2026-02-01", "coverage": "complete"}
…
```

**The merchant reads their feed,** with a key that the team issues. It has one open item, which shows the retirement, the evidence for its status, and the day on which it would finish if they stopped now.

```bash
KEY=$(curl -s -X POST $URL/merchants/acme/keys -H "Authorization: Bearer $TEAM" |
  sed 's/.*"key":"\([^"]*\)".*/\1/')
curl -s $URL/merchants/acme/feed -H "Authorization: Bearer $KEY"
```
```json
{"items": [{
   "retirement": {"id": "…", "feature": {"call": "POST /v1/charges", "field": "source"}, …,
     "guidance": "Send payment_method instead.", "is_guidance_withheld": false},
   "status": "open", "last_used": "2026-03-10", "days_used": 38, "longest_gap_days": 0,
   "silent_days": 0, "silent_days_needed": 7, "unbroken_days": 0, "unbroken_days_needed": 1,
   "is_month_end_rhythm": false, "awaits_month_end": true, "last_count": 10, "recent_count": 350,
   "earliest_finish": "2026-04-03", "earliest_finish_if_filled": "2026-04-03",
   "outlook": "has_time"}],
 "next": null}
```

**The merchant moves to the new field, and the team asks who will be ready.** The collector has uploaded the days through 10 April, but missed 30 March.

```bash
for day in 2026-03-{11..29} 2026-03-31 2026-04-{01..10}; do
  upload $day payment_method > /dev/null
done
curl -s $URL/retirements/$ID/readiness -H "Authorization: Bearer $TEAM"
```
```json
{"retirement": {…},
 "latest_complete_day": "2026-04-10",
 "merchants": 1,
 "by_status": {"open": 0, "fading": 1, "finished": 0},
 "by_outlook": {"ready": 0, "overdue": 0, "at_risk": 1, "has_time": 0},
 "earliest_finish": "2026-05-03",
 "to_contact": [{"merchant": "acme", "status": "fading", …, "recent_count": 50,
   "earliest_finish": "2026-05-03", "earliest_finish_if_filled": "2026-04-03", "outlook": "at_risk"}],
 "days_to_fill": [{"day": "2026-03-30", "merchants": 1}],
 "days_in_gaps": []}
```

The item is only fading, because a month-end job may have sent `source` on the day that's missing.

**The collector fills in that day, and the item is finished.** The last command stops the server.

```bash
upload 2026-03-30 payment_method > /dev/null
curl -s $URL/merchants/acme/feed -H "Authorization: Bearer $KEY"
kill $SERVER
```
```json
{"items": [{"retirement": {…}, "status": "finished", "last_used": "2026-03-10", …,
   "silent_days": 31, …, "awaits_month_end": false, …,
   "earliest_finish": null, "earliest_finish_if_filled": null, "outlook": "ready"}],
 "next": null}
```

## Routes
A feature is written `{"call": …}` for a whole call, or `{"call": …, "field": …}` for one of its fields.

| Route | Who | What it does |
|-|-|-|
| `POST /retirements` | team | Retires a `feature`, with `retires_on`, a `replacement` and optional `alternatives` and `guidance` |
| `GET /retirements`, `GET /retirements/:id` | team | Shows them, soonest first |
| `PATCH /retirements/:id` | team | Corrects `retires_on`, `replacement`, `alternatives` or `guidance` |
| `DELETE /retirements/:id` | team | Withdraws one |
| `GET /retirements/:id/merchants?status=&outlook=` | team | Shows the *team's view*, which has each affected merchant's item |
| `GET /retirements/:id/readiness?limit=` | team | Reports who will be ready, whom to contact and which lost days to fill |
| `POST`, `GET /merchants/:merchant/keys`, `DELETE …/keys/:id` | team | Issues, lists and revokes a merchant's keys |
| `GET /unanswered` | team | Lists the threads where the merchant wrote last, in order of `waiting_since`: the time of their first message since the team last wrote there |
| `POST /days/:day/counts` | collector | Uploads a batch of a day's `counts`: up to 5,000 rows and 2 MiB |
| `PUT`, `DELETE /days/:day/complete` | collector | Says that all of the day's batches are in, or takes that back |
| `GET /days` | team, collector | Lists the days that have data, as `partial` or `complete` |
| `GET /merchants/:merchant/feed?status=&outlook=` | that merchant, team | Shows the feed, soonest retirement first |
| `GET /merchants/:merchant/threads` | that merchant, team | Lists the merchant's threads |
| `GET`, `POST /merchants/:merchant/threads/:id` | that merchant, team | Reads the thread on retirement `:id`, or adds a `text` to it |
| `GET /healthz` | anyone | Says that the server is up |

A list is `{"items": […], "next": …}` and takes `limit`, up to 200. A page may be short or empty, so pass `next` as `from` until it's null. An error is `{"error": code, "message": …}`. Send an `idempotency-key` header to make a write safe to retry. A new key is shown just once, so a repeat of that write gets 409.

## Uploading usage
**A row is a merchant's whole total for one call and day, so never split that total between batches.** It replaces any earlier row, with all its fields, even on a complete day. A count of 0 takes the use back.

**A row under a wrong date can make a long gap** in a merchant's history, and so put off their finish by months. That lasts until a count of 0 for that date takes the row back.

**Names are compared exactly.** `post /v1/charges` isn't `POST /v1/charges`, and retiring the field `card` doesn't cover `card.number`. A retirement that matches no traffic is accepted, so a report with `merchants` 0 may mean a misspelling.

One odd row refuses its whole batch, since dropping the row would turn a use into silence. A merchant can cause one, so the collector has to filter out any field whose name is empty, is over 200 bytes, or has a control character or a space at either end, and keep a row to 1,000 fields. It should keep the row itself, and every field that the interface really has.

## How an item is judged
An item's *silence* is the number of complete days since the merchant last used the feature. A *run* is complete days in a row since then, so a missing or partial day ends one. A *gap* is the calendar days between two of their uses of it. A *month's end* is a month's last four days and the next one's first three.

- **finished**: the silence is at least a week longer than the longest gap, and some run is longer than that gap too. If the first and last uses are 30 days apart or less, that gap is taken as 30, since the call may be monthly. If any day of use, however old, fell at a month's end, then a whole month's end that began after the last use has to have passed too, with all seven days complete. Until then `awaits_month_end` is true. For a field, only that field's days of use count.
- **fading**: not finished, but the silence is longer than every gap that ended within 62 days of the last use. If most days of use came at a month's end, it has to be over 30 days too.
- **open**: anything else.

A run is needed because a lost day may have held the call. Any run since the last use will do, so a later outage doesn't undo a finish. The price is that a day that's never filled in can hold up a merchant with long gaps for a long time: with a gap of 91 days, a lost day can put off their finish by nearly three months, and they never finish while a day is lost every three months. So upload and complete lost days, however late.

Counts can't show for certain that a merchant has a month-end job, so any use at a month's end is taken as a sign of one. That only covers a job that runs at every month's end. Any other, such as a quarterly job or one on the 15th, can still hide among daily calls. Its item can then finish, and reopens when the job next runs.

**Some regular jobs can be `finished` before their next run, even with no daily calls to hide them.** A job on the 30th can, since February has none. So can a job on each last Friday, when two of those are five weeks apart, and a job that has been seen at just one quarter's end.

Each item shows the evidence: `last_used`, `last_count`, `days_used`, `longest_gap_days`, `silent_days`, `silent_days_needed`, `unbroken_days`, `unbroken_days_needed`, `is_month_end_rhythm` and `awaits_month_end`. `unbroken_days` is the longest run, or 0, and `unbroken_days_needed` is the gap that it has to beat, plus one.

## When an item will finish
Wherever a retirement is shown it has `due_on`. That's its `retires_on`, or for a field whose whole call is retired too, the earlier of the two dates. It follows corrections and withdrawals at once. Lists are still in order of `retires_on`.

A day is *lost* if it's missing or partial and comes before the latest complete day. Each item also shows:
- `earliest_finish`: the day whose completion would finish it, if each day after the latest complete one is completed in turn, and lost days stay lost. If no day is complete, that starts after the last use.
- `earliest_finish_if_filled`: the same, had every day since the last use been completed in turn. It may be long past. Both dates are null once the item is finished.
- `outlook`, the first that applies: `ready` if it's finished, `overdue` if the last use is on or after `due_on`, `at_risk` if `earliest_finish` is, and else `has_time`. A list that's given both `status` and `outlook` has the items that match both.
- `recent_count`: the uses of the feature from the 35th latest complete day onward, partial days included, or all of them if fewer days are complete. It stops at 9223372036854775807.

**Both dates, and `has_time`, suppose that the merchant has stopped.** One who still calls every day can have `has_time` until shortly before the retirement, so read it beside `status` and `recent_count`. Nothing here depends on today's date, so if uploads are behind, an item can have `has_time` even after the retirement. Check that `latest_complete_day` is recent too.

An item is *held up* if `earliest_finish_if_filled` is before `earliest_finish`. It then *needs* each lost day after its last use, up to and including `earliest_finish_if_filled`.

## Who will be ready
The readiness report covers every merchant with an item for one retirement, as of one moment. Its `earliest_finish` is the latest among the items. `to_contact` has the unfinished merchants: open before fading, then the highest `recent_count` first, then by id. `days_to_fill` has each day that some item needs, most needed first and then oldest first. `limit` (1 to 200, default 50) cuts just those two lists and `days_in_gaps`, and never a count.

A lost day before a merchant's last use can hold them up too, by making a gap look longer than it was. `days_in_gaps` has each lost day inside the longest gap of some unfinished item, with how many such `merchants` it has, in the same order as `days_to_fill`. If several of an item's gaps tie for longest, all of them count. **Filling such a day helps only if it held a use.**

## Alternatives
A retirement's `alternatives` are up to five other features that a merchant may move to. Wherever the retirement is shown they're in the order that the team gave, or `[]`.

**An alternative is left out while it's the replacement that's shown, or is itself being retired,** by name or with its whole call. That's so for merchants and the team alike, and nothing takes its place. It's still accepted and saved, and shows again when neither is so. The routes under `/retirements` also show `saved_alternatives`, the whole saved list in order. A feed never has that, whoever reads it.

A correction that sends `alternatives` replaces the whole list, including any that are left out, and `[]` clears it. **So to edit the list, start from `saved_alternatives`.** Any other correction keeps the list. A request gets 400 if its `alternatives` is null or otherwise not a list of features, has more than five, names one twice, or has a name that a replacement couldn't have.

## Guidance
A retirement's `guidance` is the team's advice on how to move. It goes with the replacement that was posted, or last corrected, and with the saved alternatives. **It's withheld while any of those is itself being retired,** by name or with its whole call. A feed then shows `guidance` as `""`, whoever reads it. The routes under `/retirements` still show the text, so that the team can rewrite it. Both have `is_guidance_withheld` true, unless there's no text. If the later retirement is withdrawn, the text shows again.

A correction that sends no `guidance` empties the text if it changes the replacement, or drops an alternative that's being retired. Any other keeps it. While the replacement is being retired, a correction with `guidance` but no `replacement` gets 409 `replacement_retired`, so send both.

The service doesn't read the words of guidance, so it can't tell if they name something else that's being retired.

## Sizes and timings
**A report can cover 50,000 merchants who have called daily for a year, with 10 fields in each row.** These times were measured by hand, with a row for every day:

| Request | History | Time |
|-|-|-|
| A report | 5,000 merchants for a year, with 10 fields a row, or with 100 | About 1 s, or 10 s |
| A report | 50,000 merchants for a year, with 10 fields, even while that year is uploaded again | Typically 8 to 12 s |
| A report | The same, in rows that an older build saved | 14 to 19 s |
| A page of 50 items | Three years, in a store of 2.2 million rows | 65 ms |
| A filtered feed | 500 such histories | 1 s |
| One item | Three years, with 100 fields a row, or with 1,000 | 0.03 s, or 0.4 s |
| One item | Three years, with 1,000 fields whose names are the longest allowed | 2 s |

Times depend on the machine. On a slower day, the report on 50,000 merchants took 12 to 23 s, and once almost 30 s.

With the 2.2 million rows, uploads took about 110,000 rows a second, and the server stayed under 150 MB. Rows of up to 32 fields are now saved in a packed form that's quicker to read. Those that an older build saved stay slower until they're uploaded again.

**A busy call will outgrow its report.** A report's time grows with all the rows that were ever uploaded for the call, even if just a field is retired, and usage is never pruned. One that needs over 30 s or 256 MiB fails with a 5xx, and never gives part. Uploads go on meanwhile. Three years for 50,000 merchants ran out of time before rows were packed, so don't count on that size now. With short histories a report covered 200,000 merchants, but not a million.

**Once a report no longer fits, page through the team's view,** `GET /retirements/:id/merchants`. It has the same items, takes a `status` or an `outlook`, and reads just `limit` merchants for a page. It has no totals or lists of lost days, but `GET /days` shows which days are complete. It's stopped after 30 s too, so give it a small `limit` if rows are very wide.

**If a report gets 429, 503 or 504, ask again.** That's rare, and happens in these ways:
- The store compacts its files a minute after a start, every few hours, and about once a minute during heavy uploads. It then ends a read that's still going 10 s later, or now and then sooner. A report starts again by itself, as of a new moment, but both tries have to fit in the 30 s. So one that takes over 15 s can fail.
- Several large reports at once can run out of time, or be refused. One is refused too if the server is shutting down.

A feed or a page of the team's view doesn't start again, so one that runs for 10 s, as with the widest rows, can get 503 from a compaction. Ask again for that too.

**A small `limit` doesn't bound a feed's time.** A feed reads the merchant's history of each retired call until it has enough items. With three years of the widest rows on 20 calls, an empty feed took 11 s with `limit=1`.

**`/healthz` doesn't check the data.** It can answer 200 while a damaged file makes other requests fail.

## What's proved, and what's only tested
In short, it's proved that an item is judged by its merchant's own usage and by the rules above, that no replacement or alternative that's offered is itself being retired, and that only the right role changes each kind of data. That lists miss nothing, that data survives crashes, and how fast it all is are only tested.

The proofs trust the store, the calendar in the standard library, sign-in to say who is calling, and the collector to say which days are complete. They don't rule out that a request fails. It's only tested that each route passes on the caller, merchant, retirement, day and batch that it was given, and then saves and sends what was worked out.

`stet prove --thorough` checks the proofs, and `stet test --thorough --scripts` runs the tests.

### Items and feeds
These are proved, for a feed and for the team's view:
- There's an item just if the merchant has used the feature, and it has any `status` and `outlook` that were asked for.
- An item is judged by all the days on which that merchant used the feature and all the days that are marked complete, and by no others.
- It's finished, fading or open exactly as "How an item is judged" says. So only complete days are silence, and it never finishes before a run has outlasted every earlier gap.
- A use that no complete day follows leaves it open, whatever came before.
- The evidence that it shows, and its `recent_count`, are true of those days.
- Its outlook goes by `due_on`, so a field's never goes by a later date than its whole call's.

It's only tested that the pages visit every retirement or merchant, once each and in order.

### Forecasts
These are proved, if all the uploaded days are before the year 4000:
- With no more use, each coming day completed in turn and no earlier day changed, an item finishes exactly on its `earliest_finish`, and never before. Had no day since its last use been lost, it would finish exactly on `earliest_finish_if_filled`.
- Both dates are null just when it's finished, and its `outlook` is as described above.
- Once the days that it needs are complete, with no use, it's no longer held up.

### Reports
It's proved that, of the merchants whom a report goes through, it counts just those who have used the feature, and judges each as their own feed does. `merchants`, `by_status`, `by_outlook` and `earliest_finish` are true of those items, whatever the `limit`.

It's only tested that it finds each of the call's merchants just once, and that it sees one moment. So are `to_contact`, `days_to_fill`, `days_in_gaps` and `latest_complete_day`.

### Replacements, alternatives and guidance
These are proved:
- The replacement that's shown is never being retired, by name or with its whole call. It's the one that was posted or last corrected, unless that's now being retired.
- There's always a replacement to show unless replacements lead round in a circle, and no change makes one. A new store has none, but saved data isn't searched for one.
- A replacement isn't being retired when it's set, or when its guidance is changed to anything but `""`.
- The alternatives that are shown are the saved ones, in order, without the replacement that's shown or any that are being retired. `saved_alternatives` is all of them, in order.
- A feed shows the saved guidance just while neither the replacement that it goes with nor any saved alternative is being retired, and otherwise none. `is_guidance_withheld` is true just when that hides some text.
- No retirement's alternatives make a difference to whether a feed has an item, or to how it's judged.
- A correction that sends no `guidance` empties or keeps the text just as "Guidance" says. So it never lets withheld words into a feed.
- A correction keeps all the saved alternatives unless it sends a list, which then replaces them. A list that's sent alone is never refused for what's being retired, and changes nothing else but the guidance. If it's the saved list, nothing changes at all.

It's only tested that a retired replacement gives way to the one at the end of its own chain, and not just to any that isn't being retired.

### Uploads
These are proved:
- No usage is saved for a day that hasn't begun. A day is marked complete only once it's over and `GET /days` lists it.
- A batch is refused if it names a merchant's call twice, or has a used field on a call whose count is 0.
- Saving a batch makes its counts the ones that items are judged by, and changes no other usage.

It's only tested that it takes an upload to list a day. So are the other reasons to refuse a batch, such as an odd name.

### Roles, privacy and threads
These are proved:
- Only the team changes retirements and keys, and only the collector changes usage and days.
- A merchant's counts, threads and messages can be opened only for that merchant and the team. That each one belongs to that merchant is checked on every read.
- Another merchant's usage makes no difference to a feed's item, or to whether there is one.
- Only a thread's merchant and the team add to it, and messages are never edited or removed.
- A thread that starts to wait is given the time of that change as its place in the queue, and no change moves the place of one that's still waiting.

It's only tested that no reply or refusal tells a merchant about another's usage or threads, even that they exist. How long a reply takes isn't tested. Which threads wait, and that `/unanswered` shows their places in order, is only tested too.

### The whole service
The rules above on who may change what, on which days may be saved or completed, on setting a replacement or its guidance, and on keeping messages are proved for every route. They're also checked before each change is saved.

It's partly proved that no change walks through stored usage, which would make other writers wait. The proof covers only the table's `all()`, which is how the code walks through it today, and says nothing of how long a write takes.

The rest is only tested:
- A plain model is compared with every field of every item's evidence and forecast, in the feed, the team's view and the report, through paging, late and retracted uploads, days that are taken back, and crashes.
- Tests cover when a thread may start, which names and lists of alternatives are refused, keys and sign-in, who may read the team's lists, and that valid requests are accepted.
- Others cover what survives races, crashes and disk faults, and open data that two earlier builds saved.
- A script checks that retiring more of a call's fields hardly slows a read.
- slow/large_report.stet checks that a report at the promised size gets 200 during uploads and after a restart. It takes about ten minutes, so it's run by hand. That a report starts again when the store ends its read was only tried by hand.

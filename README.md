# Retirement Notices by Usage

An HTTP service that shows merchants only the interface retirements that their own traffic runs into, and decides from later traffic when each has finished migrating. The migration team posts retirements, a collector uploads daily usage counts, and each merchant gets a feed with a private thread for each item.

## Running it

    stet build
    export TEAM=$(openssl rand -hex 16) COLLECTOR=$(openssl rand -hex 16)
    TEAM_TOKENS=tess:$TEAM COLLECTOR_TOKENS=nightly:$COLLECTOR tmp/main &

Each of those settings is a list of `name:token`, separated by commas. `HOST` and `PORT` default to 127.0.0.1:8080, and `DATA`, the folder for its data, to data/. Once it's listening:

    curl 127.0.0.1:8080/retirements -H "Authorization: Bearer $TEAM" --json '{
      "feature": {"call": "POST /v1/charges", "field": "source"}, "retires_on": "2027-09-01",
      "replacement": {"call": "POST /v1/charges", "field": "payment_method"},
      "alternatives": [{"call": "POST /v1/checkout"}]}'

    curl 127.0.0.1:8080/days/2026-12-31/counts -H "Authorization: Bearer $COLLECTOR" --json '{"counts": [
      {"merchant": "acme", "call": "POST /v1/charges", "count": 40, "fields": {"source": 12}}]}'
    curl -X PUT 127.0.0.1:8080/days/2026-12-31/complete -H "Authorization: Bearer $COLLECTOR"

    KEY=$(curl -s -X POST 127.0.0.1:8080/merchants/acme/keys -H "Authorization: Bearer $TEAM" |
      sed 's/.*"key":"\([^"]*\)".*/\1/')
    curl 127.0.0.1:8080/merchants/acme/feed -H "Authorization: Bearer $KEY"

## Routes
A *feature* is a whole call, `{"call": …}`, or one of its fields, `{"call": …, "field": …}`.

| Route | Who | What it does |
|-|-|-|
| `POST /retirements` | team | Retires a `feature`, with `retires_on`, a `replacement` and optional `alternatives` and `guidance` |
| `GET /retirements`, `GET /retirements/:id` | team | Shows them, soonest first |
| `PATCH /retirements/:id` | team | Corrects `retires_on`, `replacement`, `alternatives` or `guidance` |
| `DELETE /retirements/:id` | team | Withdraws one |
| `GET /retirements/:id/merchants?status=&outlook=` | team | Shows each affected merchant's progress |
| `GET /retirements/:id/readiness?limit=` | team | Reports who will be ready, whom to contact and which lost days to fill |
| `POST`, `GET /merchants/:merchant/keys`, `DELETE …/keys/:id` | team | Issues, lists and revokes a merchant's keys |
| `GET /unanswered` | team | Lists the threads where the merchant wrote last, in order of `waiting_since`: the time of their first message since the team last wrote there |
| `POST /days/:day/counts` | collector | Uploads a batch of a day's `counts`: up to 5,000 rows and 2 MiB |
| `PUT`, `DELETE /days/:day/complete` | collector | Says that all of the day's batches are in, or takes that back |
| `GET /days` | team, collector | Lists the days that have data, as `partial` or `complete` |
| `GET /merchants/:merchant/feed?status=&outlook=` | that merchant, team | Shows the feed, soonest retirement first |
| `GET /merchants/:merchant/threads` | that merchant, team | Lists the merchant's threads |
| `GET`, `POST /merchants/:merchant/threads/:id` | that merchant, team | Reads the thread on retirement `:id`, or adds a `text` to it |
| `GET /healthz` | anyone | Says that the server is up |

A list is `{"items": […], "next": …}` and takes `limit`, up to 200. A page may be short or empty, so pass `next` as `from` until it's null. An error is `{"error": code, "message": …}`. Send an `idempotency-key` header to make a write safe to retry. A new key is shown just once, so a repeat of that write gets 409.

One odd row refuses its whole batch, since dropping the row would turn a use into silence. A merchant can cause one, so the collector has to filter out any field whose name is empty, is over 200 bytes, or has a control character or a space at either end, and keep a row to 1,000 fields. It should keep the row itself, and every field that the interface really has.

## Guidance
A notice's `guidance` goes with the replacement that was posted, or last corrected, and with the saved alternatives. **It's withheld while any of those is itself being retired,** by name or with its whole call. A feed then shows `guidance` as `""`, whoever reads it. The routes under `/retirements` still show the text, so that the team can rewrite it. Both have `is_guidance_withheld` true, unless there's no text. If the later retirement is withdrawn, the text shows again.

A correction that sends no `guidance` empties the text if it changes the replacement, or drops an alternative that's being retired. Any other keeps it. While the replacement is being retired, a correction with `guidance` but no `replacement` gets 409 `replacement_retired`, so send both.

The service doesn't read the words of guidance, so it can't tell if they name something else that's being retired.

## Alternatives
A retirement's `alternatives` are up to five other features that a merchant may move to. Wherever the retirement is shown they're in the order that the team gave, or `[]`. The one that was posted above is shown as:

    {"id": …, "feature": {"call": "POST /v1/charges", "field": "source"},
     "retires_on": "2027-09-01", "due_on": "2027-09-01",
     "replacement": {"call": "POST /v1/charges", "field": "payment_method"},
     "alternatives": [{"call": "POST /v1/checkout"}],
     "guidance": "", "is_guidance_withheld": false,
     "saved_alternatives": [{"call": "POST /v1/checkout"}]}

**An alternative is left out while it's the replacement that's shown, or is itself being retired,** by name or with its whole call. That's so for merchants and the team alike, and nothing takes its place. It's still accepted and saved, and shows again when neither is so. The routes under `/retirements` also show `saved_alternatives`, the whole saved list in order. A feed never has that, whoever reads it.

A correction that sends `alternatives` replaces the whole list, including any that are left out, and `[]` clears it. **So to edit the list, start from `saved_alternatives`.** Any other correction keeps the list. A request gets 400 if its `alternatives` is null or otherwise not a list of features, has more than five, names one twice, or has a name that a replacement couldn't have.

## How an item is judged
Its *silence* is the number of complete days since the merchant last used the feature. A *run* is complete days in a row since then, so a missing or partial day ends one. A *gap* is the calendar days between two of their uses of it. A *month's end* is a month's last four days and the next one's first three.

- **finished**: the silence is at least a week longer than the longest gap, and some run is longer than that gap too. If the first and last uses are 30 days apart or less, that gap is taken as 30, since the call may be monthly. If any day of use, however old, fell at a month's end, then a whole month's end that began after the last use has to have passed too, with all seven days complete. Until then `awaits_month_end` is true. For a field, only that field's days of use count.
- **fading**: not finished, but the silence is longer than every gap that ended within 62 days of the last use. If most days of use came at a month's end, it has to be over 30 days too.
- **open**: anything else.

A run is needed because a lost day may have held the call. Any run since the last use will do, so a later outage doesn't undo a finish. The price is that a day that's never filled in can hold up a merchant with long gaps for a long time: with a gap of 91 days, a lost day can put off their finish by nearly three months, and they never finish while a day is lost every three months. So upload and complete lost days, however late.

Counts can't show for certain that a merchant has a month-end job, so any use at a month's end is taken as a sign of one. That only covers a job that runs at every month's end. Any other, such as a quarterly job or one on the 15th, can still hide among daily calls. Its item can then finish, and reopens when the job next runs.

Each item shows the evidence: `last_used`, `last_count`, `days_used`, `longest_gap_days`, `silent_days`, `silent_days_needed`, `unbroken_days`, `unbroken_days_needed`, `is_month_end_rhythm` and `awaits_month_end`. `unbroken_days` is the longest run, or 0, and `unbroken_days_needed` is the gap that it has to beat, plus one.

## Who will be ready
Wherever a retirement is shown it has `due_on`. That's its `retires_on`, or for a field whose whole call is retired too, the earlier of the two dates. It follows corrections and withdrawals at once. Lists are still in order of `retires_on`.

A day is *lost* if it's missing or partial and comes before the latest complete day. Each item also shows:
- `earliest_finish`: the day whose completion would finish it, if each day after the latest complete one is completed in turn, and lost days stay lost. If no day is complete, that starts after the last use.
- `earliest_finish_if_filled`: the same, had every day since the last use been completed in turn. It may be long past. Both dates are null once the item is finished.
- `outlook`, the first that applies: `ready` if it's finished, `overdue` if the last use is on or after `due_on`, `at_risk` if `earliest_finish` is, and else `has_time`. A list that's given both `status` and `outlook` has the items that match both.
- `recent_count`: the uses of the feature from the 35th latest complete day onward, partial days included, or all of them if fewer days are complete. It stops at 9223372036854775807.

**Both dates, and `has_time`, suppose that the merchant has stopped.** One who still calls every day can have `has_time` until shortly before the retirement, so read it beside `status` and `recent_count`. Nothing here depends on today's date, so check that `latest_complete_day` is recent too.

An item is *held up* if `earliest_finish_if_filled` is before `earliest_finish`. It then *needs* each lost day after its last use, up to and including `earliest_finish_if_filled`.

The readiness report covers every merchant with an item, as of one moment. Say that a call is retired on 1 May, `acme` made it daily through 10 March, and 30 March was lost. With the retirement's `id` in `ID`:

    curl "127.0.0.1:8080/retirements/$ID/readiness?limit=10" -H "Authorization: Bearer $TEAM"

    {"retirement": {"id": …, "due_on": "2026-05-01", …},
     "latest_complete_day": "2026-04-10",
     "merchants": 1,
     "by_status": {"open": 0, "fading": 1, "finished": 0},
     "by_outlook": {"ready": 0, "overdue": 0, "at_risk": 1, "has_time": 0},
     "earliest_finish": "2026-05-03",
     "to_contact": [{"merchant": "acme", "status": "fading", …, "recent_count": 50,
       "earliest_finish": "2026-05-03", "earliest_finish_if_filled": "2026-04-03", "outlook": "at_risk"}],
     "days_to_fill": [{"day": "2026-03-30", "merchants": 1}],
     "days_in_gaps": []}

So have the collector upload and complete 30 March. If `acme` made no call that day, they're then `ready`.

The report's `earliest_finish` is the latest among the items. `to_contact` has the unfinished merchants: open before fading, then the highest `recent_count` first, then by id. `days_to_fill` has each day that some item needs, most needed first and then oldest first. `limit` (1 to 200, default 50) cuts just those two lists and `days_in_gaps`, and never a count.

A lost day before a merchant's last use can hold them up too, by making a gap look longer than it was. `days_in_gaps` has each lost day inside the longest gap of some unfinished item, with how many such `merchants` it has, in the same order as `days_to_fill`. If several of an item's gaps tie for longest, all of them count. **Filling such a day helps only if it held a use.**

**A report can cover 50,000 merchants** who have called daily for a year with 10 fields in each row. That typically took 8 to 12 s, even while the year was being uploaded again. For 5,000 it took about 1 s, or about 10 s with 100 fields. Its time grows with all the rows that were ever uploaded for the call, even if just a field is retired. With short histories it covered 200,000 merchants, but not a million. One that needs over 30 s or 256 MiB fails with a 5xx, and never gives part. Uploads go on meanwhile.

**If a report gets 429, 503 or 504, ask again.** That's rare, and happens in these ways:
- The store compacts its files a minute after a start, every few hours, and about once a minute during heavy uploads. It then ends a read that's still going 10 s later, or now and then sooner. A report starts again by itself, as of a new moment, but both tries have to fit in the 30 s. So one that takes over 15 s can fail. Rows that were saved by a build without `due_on` are slower to read until they're uploaded again, and a report on 50,000 such merchants took 14 to 19 s.
- Several large reports at once can run out of time, or be refused. One is refused too if the server is shutting down.

A feed or a page of the team's view doesn't start again, so one that runs for 10 s, as with the widest rows, can get 503 from a compaction. Ask again for that too.

## What's proved, and what isn't
The proofs trust the store, the calendar in the standard library, sign-in to say who is calling, and the collector to say which days are complete. They don't rule out that a request fails. It's only tested that each route passes on the caller, merchant, retirement, day and batch that it was given, and then saves and sends what was worked out.

**Proved of how an item is judged:**
- It's judged by all the days on which that merchant used the feature and all the days that are marked complete, and by no others. That's so in the feed and in the team's view.
- It finishes only after a silence at least a week longer than every earlier gap, and of at least 37 days if the first and last uses are 30 days apart or less. Only complete days are silence.
- It finishes only after a run that's longer than every earlier gap, and of at least 31 days if the first and last uses are 30 days apart or less.
- If any day of use fell at a month's end, it finishes only after a month's end that began after the last use, and whose every day is complete. `awaits_month_end` is true just while that's still to come. A month's end is the four days before a 1st and the three from it on.
- It does finish once the silence and a run are that long and it awaits no month's end. Until then it's fading or open just as described above.
- A use that no complete day follows leaves it open, whatever came before.
- Its outlook goes by `due_on`, which is as described above. So a field's never goes by a later date than its whole call's.
- The evidence that it shows, and its `recent_count`, are true of those days.

**Proved of a forecast,** if all the uploaded days are before the year 4000:
- With no more use, each coming day completed in turn and no earlier day changed, an item finishes exactly on its `earliest_finish`, and never before. Had no day since its last use been lost, it would finish exactly on `earliest_finish_if_filled`.
- Both dates are null just when it's finished, and its `outlook` is as described above.
- Once the days that it needs are complete, with no use, it's no longer held up.

**Proved of a report:** it goes through the call's merchants, counts just those who have used the feature, and judges each as their own feed does. `merchants`, `by_status`, `by_outlook` and `earliest_finish` are true of those items, whatever the `limit`. That it finds each of the call's merchants, and just once, is only tested. So are `to_contact`, `days_to_fill`, `days_in_gaps` and `latest_complete_day`, and that it sees one moment.

**Proved of what's shown,** for each retirement or merchant that a page visits. That the pages visit them all, once each and in order, is only tested.
- There's an item just if the merchant has used the feature, and it has any `status` and `outlook` that were asked for.
- Another merchant's usage makes no difference to a feed's item, or to whether there is one.
- The replacement that a notice shows is never being retired, by name or with its whole call. It's the one that was posted or last corrected, unless that's now being retired. There's always one to show, unless replacements lead round in a circle.
- A notice's alternatives are the saved ones, in order, without the replacement that it shows or any that are being retired. `saved_alternatives` is all of them, in order.
- No retirement's alternatives make a difference to whether a feed has an item, or to how it's judged.
- A feed shows the saved guidance just while neither the replacement that it goes with nor any saved alternative is being retired, and otherwise none. `is_guidance_withheld` is true just when that hides some text.

**Proved of privacy:** a merchant's counts, threads and messages can be opened only for that merchant and the team. That each one belongs to that merchant is checked on every read. It's only tested that no other merchant can learn which calls they made on which days, or that they have a thread.

**Proved of every route's changes.** These rules are also checked before each change is saved, except the two on circles and the queue.
- Only the team changes retirements and keys, and only the collector changes usage and days.
- No usage is saved for a day that hasn't begun. A day is marked complete only once it's over and `GET /days` lists it. That it takes an upload to list a day is only tested.
- A replacement isn't being retired when it's set, or when its guidance is changed to anything but `""`.
- No change makes replacements lead round in a circle. A new store has none, but saved data isn't searched for one.
- Only a thread's merchant and the team add to it, and messages are never edited or removed.
- A thread that starts to wait is given the time of that change as its place in the queue, and no change moves the place of one that's still waiting. Which threads wait, and that `/unanswered` shows their places in order, is only tested.

**Proved of a correction:**
- If it sends no `guidance`, it empties the text when it changes the replacement or drops an alternative that's being retired, and otherwise keeps it. So it never lets withheld words into a feed.
- It keeps all the saved alternatives unless it sends a list, which then replaces them. A list that's sent alone is never refused for what's being retired, and changes nothing else but the guidance. If it's the saved list, nothing changes at all.

**Proved of a batch:** it's refused if it names a merchant's call twice, or has a used field on a call whose count is 0. Saving a batch makes its counts the ones that items are judged by, and changes no other usage. It can also be refused for other reasons, such as an odd name or too many rows.

**Partly proved:** no change walks through stored usage, since other writers would have to wait for it. The proof covers only the table's `all()`, which is how the code walks through it today. It says nothing of how long a write takes.

**Only tested:**
- That the routes give the right answers from end to end. A plain model is compared with every field of every item's evidence and forecast, in the feed, the team's view and the report, through paging, late and retracted uploads, days that are taken back, and crashes.
- That no route's reply or refusal tells a merchant about another's usage or messages. How long a reply takes isn't tested.
- That a retired replacement gives way to the one at the end of its own chain, and not just to any that isn't being retired.
- When a thread may start, which names and lists of alternatives are refused, keys and sign-in, who may read the team's lists, and that valid requests are accepted.
- That retiring more of a call's fields hardly slows a read.
- That a report at the promised size gets 200 during uploads and after a restart. That takes about ten minutes, so it's in slow/large_report.stet, which is run by hand. That a report starts again when the store ends its read was only tried by hand.
- What survives races, crashes and disk faults.

With 2.2 million rows over three years, uploads took about 110,000 rows a second, a page of 50 items took 65 ms, and the server stayed under 150 MB. A feed that was filtered through 500 such histories took a second. Time also grows with the fields in each row: three years of one merchant's call took 0.03 s with 100 fields a day, 0.4 s with 1,000, and 2 s if their names were the longest allowed. A read is stopped after 30 s, so with rows that wide, give the team's view a small `limit`.

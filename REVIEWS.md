# Reviews
A later ticket dealt with gaps 1, 5, 6, 11, 15 and 16. README.md says what holds today.

## 7 January 2027, of 6420406
**No bug was found.** All of this was tried on the built server:
- **Answers:** 1,290 items from random histories matched a model that was written for this review, in feeds, the team's view and reports. The histories had lost days, a leap day, uploads out of order, uses and days that were taken back, and ids that begin with one another. Pages were as small as one item.
- **Input:** repeated and misspelled JSON names, nulls, odd numbers, hidden characters, the years 0 and 9999, today and tomorrow, and alternatives that are repeated, retired or the replacement.
- **Strangers and repeats:** each kind of read with no token and with each role, another merchant's paths and cursors, revoked keys, and one idempotency key used by several callers and after a restart.
- **Races and restarts:** racing posts, messages and corrections, and eight kills during uploads and messages. Nothing that had been acknowledged was lost or doubled. A second server on the same data is refused, and so is a live journal or a table that's cut short or missing. Data behind a link opens.
- **Size:** 2 MiB batches, 16 at once; three years of the widest rows; a chain of 2,000 replacements; and a report on 50,000 merchants with a year of daily calls, which took 13 s.

### For the owner to decide
None of these breaks a rule, but each could hurt a user. README.md or NOTES.md already names all but 1 and 8.

1. **A report can fail early during heavy uploads.** With 50,000 merchants, a year of history and 10 fields a row, 1 of 25 reports got 503 after 3 s while the collector sent that year again. With two years, one got 503 after 7 s, just after the uploads ended. The log says that the store ended the read. The next try worked in the first case. README.md gives only 30 s and 256 MiB as reasons to fail, and doesn't say to retry.
2. **A busy call outgrows its report.** With three years for those merchants, the report got 503 after 30 s. Usage is never pruned, so that won't pass. The team's paged view still works.
3. **A mid-month job can hide among daily calls.** A merchant who called daily through 25 March was `finished` and `ready` on 3 April. Their job on 15 April reopened the item, 16 days before the retirement.
4. **A merchant who hasn't begun to move can be `has_time`.** One who called on every uploaded day through 15 March had it, with `earliest_finish` 3 April, although the retirement's date of 1 May had really passed. The report had nobody `at_risk`.
5. **Guidance can recommend an alternative that's being retired.** Charges had the alternative checkout and the guidance "Small shops should move to checkout". Once checkout was retired the feed left it out of the list, but still showed those words, with `is_guidance_withheld` false.
6. **Editing the alternatives drops those that aren't shown.** With links and checkout saved and checkout being retired, the team read `[links]`, added invoices and sent that back. Checkout didn't return when its retirement was withdrawn. No route shows the saved list.
7. **A few lost days can hold an item up for good.** With a gap of 91 days and one day lost each quarter, an item was still `fading` after 17 silent months.
8. **One row under the wrong date puts off a finish.** A daily merchant's row dated 20 January 2025, before a history that began in 2026, moved `earliest_finish` from 3 May 2026 to 21 March 2027. A count of 0 undoes it, but no route shows which day to take back.
9. **One merchant can get a whole batch refused,** with a field such as `"note "`, unless the collector filters it out.
10. **The collector's word is final.** 37 days that were marked complete with just one row each, whose count was 0, finished a merchant who had called once. And a use on 20 March that was reported after June left a finished item finished.

## 7 January 2027, of 88877c5
**No bug was found.** This review looked where the one above didn't, all on the built server:
- **Real calendars:** 11 schedules, such as the last working day, the last Friday and a quarter's end, each begun in each of 24 months. The team's view was read after every day of two years, to see whether anyone who hadn't stopped was `finished`.
- **Threads and lists:** 1,030 messages from 16 callers into one thread, of which just 1,000 were taken. The longest and oddest texts, bad ids and filters, cursors that are made up or come from another list, and a write repeated after a later change.
- **Upgrades:** data from the first build (ee4159e), killed with threads waiting, opened whole, and the queue was as NOTES.md says. That build then refused the newer data, and lost none of it.
- **A failing disk:** a write that the system refused got 507 and saved nothing, and the next worked with no restart. A flipped bit in a table or the journal gave a 500 or a refusal to start in all 10 tries, and never a wrong report.
- **Load:** reports on 50,000 merchants worked beside 130,000 feeds, beside messages, and in 512 MB while a million rows were uploaded. Feeds and uploads stayed under a second during four reports.
- **Size:** the densest 2 MiB batches, and taking back 5,000 of the widest rows at once, which took 3 s. One merchant's 64 slow feeds at once didn't slow another's short feed or an upload, but a report took 22 s meanwhile.

### For the owner to decide
None of these breaks a rule, but each could hurt a user. The numbers go on from the list above.

11. **A report can leave out the lost days that hold a merchant up.** One called daily from 1 January to 10 April 2026, and 15 January to 15 March were lost. With days complete through 10 May and a retirement on 1 June, they were `at_risk`, both dates were 16 June, and `days_to_fill` was `[]`. Filling those days made them `ready` at once. Only days after the last use are listed.
12. **A second batch can erase a use.** A row for 11 April with 12 uses of `source` reopened a finished item. A later row for that merchant, call and day, with 5 calls and no fields, got 200 and made it `finished` again. So a collector mustn't split a merchant's day between batches. NOTES.md says that a row is the whole total, but README.md doesn't.
13. **A regular job can be told that it's finished, even with no daily calls to hide it.**
    - One that ran on every 30th for 11 months was `finished` from 8 to 29 March 2026, since February has none.
    - One that ran on the last Friday of January to April 2026 was `finished` on 28 May, the day before its next run. A second Tuesday does the same. The week's margin is a day short of a five-week month.
    - One that had run at just one quarter's end was `finished` for 54 days.
14. **A name that's nearly right tells nobody.** With traffic on `POST /v1/charges`, retiring `post /v1/charges` got 201, and its report had `merchants` 0. So did that name with two spaces. Retiring the field `card` gave no item to a merchant whose row had just `card.number`, and a feed could still recommend `card.number`.
15. **A field's outlook ignores an earlier date for its whole call.** With the call retired on 1 March and its field on 1 September, a merchant who used both through 15 March had `has_time` in the field's report. Their feed did show the call's item as `overdue`.
16. **A report can fail early on an idle server too,** which adds to 1. With a year for 50,000 merchants, start the server, correct a row or a day, and ask for the report 60.3 s after the start. It got 503 after 12 to 14 s in all 3 tries, and the log says that the store ended the read. Each next try worked. Of six such reports at once on four cores, four ran out of time.
17. **A small `limit` doesn't bound a feed's time.** A merchant had three years of the widest rows on 20 calls, each with a retired field that they never used. Their empty feed took 11 s with `limit=1`.
18. **A corrected date can hide an item from someone who's paging.** A merchant read the first of their two items, and the team moved the other to an earlier date. The next page was empty, with `next` null.
19. **`/healthz` says 200 while data is damaged.** It did so while a flipped bit in a table made the report fail with 500.

# Reviews

## 7 January 2027, of 6420406
**No bug was found.** All of this was tried on the built server:
- **Answers:** 1,290 items from random histories matched a model that was written for this review, in feeds, the team's view and reports. The histories had lost days, a leap day, uploads out of order, uses and days that were taken back, and ids that begin with one another. Pages were as small as one item.
- **Input:** repeated and misspelled JSON names, nulls, odd numbers, hidden characters, the years 0 and 9999, today and tomorrow, and alternatives that are repeated, retired or the replacement.
- **Strangers and repeats:** each kind of read with no token and with each role, another merchant's paths and cursors, revoked keys, and one idempotency key used by several callers and after a restart.
- **Races and restarts:** racing posts, messages and corrections, and eight kills during uploads and messages. Nothing that had been acknowledged was lost or doubled. A second server on the same data is refused, and so is a live journal or a table that's cut short or missing. Data behind a link opens.
- **Size:** 2 MiB batches, 16 at once; three years of the widest rows; a chain of 2,000 replacements; and a report on 50,000 merchants with a year of daily calls, which took 13 s.

### For the owner to decide
None of these breaks a rule, but each could hurt a user. README.md or NOTES.md already names all but 1 and 8.

1. **A report can fail early during heavy uploads.** With 50,000 merchants, a year of history and 10 fields a row, 1 of 25 reports got 503 after 3 s while the collector sent that year again. With two years, one got 503 after 7 s, just after the uploads ended. The log says that the store ended the read. The next try worked in the first case. README.md gives only 30 s and 256 MiB as reasons to fail, and doesn't say to retry.
2. **A busy call outgrows its report.** With three years for those merchants, the report got 503 after 30 s. Usage is never pruned, so that won't pass. The team's paged view still works.
3. **A mid-month job can hide among daily calls.** A merchant who called daily through 25 March was `finished` and `ready` on 3 April. Their job on 15 April reopened the item, 16 days before the retirement.
4. **A merchant who hasn't begun to move can be `has_time`.** One who called on every uploaded day through 15 March had it, with `earliest_finish` 3 April, although the retirement's date of 1 May had really passed. The report had nobody `at_risk`.
5. **Guidance can recommend an alternative that's being retired.** Charges had the alternative checkout and the guidance "Small shops should move to checkout". Once checkout was retired the feed left it out of the list, but still showed those words, with `is_guidance_withheld` false.
6. **Editing the alternatives drops those that aren't shown.** With links and checkout saved and checkout being retired, the team read `[links]`, added invoices and sent that back. Checkout didn't return when its retirement was withdrawn. No route shows the saved list.
7. **A few lost days can hold an item up for good.** With a gap of 91 days and one day lost each quarter, an item was still `fading` after 17 silent months.
8. **One row under the wrong date puts off a finish.** A daily merchant's row dated 20 January 2025, before a history that began in 2026, moved `earliest_finish` from 3 May 2026 to 21 March 2027. A count of 0 undoes it, but no route shows which day to take back.
9. **One merchant can get a whole batch refused,** with a field such as `"note "`, unless the collector filters it out.
10. **The collector's word is final.** 37 days that were marked complete with just one row each, whose count was 0, finished a merchant who had called once. And a use on 20 March that was reported after June left a finished item finished.

# Reviews

## 2027-01-07, at 86f4580
I found one minor bug, in very large surveys, and no wrong slope, flag, total or order, lost write or way round a role.

### Bug: a ranking fails on a limit that README.md doesn't give
- **Input.** Manholes in one line, each with an area of 1, a pipe to the next manhole and another to the one after that. Every invert is 0 and every pipe is 1000 long, so all are flagged. Load them by psql, as test/large_network.py does, and ask for `GET /flagged.csv?rank=area` with no other request under way.
- **The right answer.** The ranked list, or a refusal by a limit that README.md gives. The ticket asks it to "give any limit". It gives only 30 seconds and 1 GiB, and says that 400,000 flagged pipes with the longest names were ranked and 600,000 got 507.
- **What happened.** After 3 to 5 seconds, 500 with "this needs more CPU time than a request's limit of 2000 ms: ask for less at a time". The same request on the same survey sometimes works and sometimes doesn't. The unranked list came each time that I asked, up to 600,000 pipes, and no ranking of 300,000 or fewer failed this way.

| Pipes | Codes, streets and materials | Rankings that got 500 |
|-|-|-|
| 400,000 | 40 and 100 characters | 1 of 15 |
| 600,000 | 40 and 100 characters | 4 of 4 |
| 600,000 | 8 and 10 characters | 3 of 6 |
| 800,000, with falls that leave 1% flagged | 8 and 10 characters | 3 of 3 |

### For the owner to decide
README.md or NOTES.md names each of these gaps. I tried them, and each could hurt a user.
1. **One mistaken pipe sends a trunk sewer to the bottom of the ranked list.** T1, T2 and T3 drain in a line to an outfall, and the pipe from T3 is first, with 900,000 m². Record a second pipe from T3 back to T2, and the pipes from T2 and T3 go last with empty areas, below a lane that drains nothing. This is NOTES.md's open question.
2. **A disabled supervisor can come back by an invitation that they sent.** One invited a second address as a surveyor and was then disabled. That address set its password afterwards, signed in and removed a pipe. `invited_by` shows the link, if someone looks.
3. **The slow shape of network can time out at 100,000 manholes,** where README.md says that it took 17 seconds. Two lines of 25,000 manholes both feed each of the other 50,000. That took 20 seconds with the codes in order, and got 504 both times with them shuffled. At 20,000 manholes it took 1.4 seconds. No real sewer is likely to have this shape.
4. **A stranger who knows an invited address can end its code** by asking for another, once it's ten minutes old. The first code then gets 403, and the newest mail has the one to use.
5. **A code such as OKT-1 or MAI-1 isn't marked in the spreadsheet,** so one that's set to German may turn it into a date. I saw the cell, and didn't open it in one.

Two more aren't named anywhere:
- `street = "Oak Street"` misses a pipe whose street was typed with two spaces or a no-break space, in a search and so in the spreadsheet.
- If the relay refuses an invitation's mail, only the log says so. The supervisor got 201, and the person stays `invited`.

### What else I tried
- 150 random surveys with loops, ties, extreme measurements, own inverts and minimums by diameter. Totals, loops, the ranked list and paged searches all matched a separate model.
- Trees, street grids with some pipes backwards, rings, twin trunks and random networks. With 20,000 manholes each was ranked in half a second or less, and with 100,000 in under 3 seconds.
- Odd streets, codes, filters, corrections, minimums, addresses and values of `rank`, and every sort a row at a time.
- A stranger and each role on the main routes, a code used twice, and requests to change the head.
- 16 crews at once, 200 races of an own invert with its manhole's correction, 20 rankings at once, and rankings while crews added and removed pipes.
- Killing the server during writes, and starting it with a new head. No write that had been acknowledged was lost.
- A relay that refused, deferred or stalled on some mails. The others went out at once.

### What README.md calls proved
"No network is refused" was said of all the code that works out totals, but isn't claimed of the ranking's. In a copy, I made that code panic for any network of 777 manholes, and `stet prove` still passed. I saw no such failure in the program, and README.md now says which part is proved.

## 2027-01-07, at 265b45c
A second review of the same code, which looked where the one above didn't. I found no new bug. The bug above hasn't been fixed, and I didn't try it again.

### For the owner to decide
README.md or NOTES.md touches on each of these. I tried them, and each could hurt a user.
1. **One person's slow searches can hold up every crew.** README.md says that a long filter is slow, but not that others wait for it. I sent 16 searches at once, each of `shortfall_mm=-1 or shortfall_mm=-2 or …` up to 499. Recording a manhole and signing in then took 7 seconds with 20,000 manholes, and 29 with 100,000, while `/healthz` answered at once. Twelve such searches held up nobody, and no write failed. Anyone who's signed in may search.
2. **A removal leaves no trace of what was removed.** Any surveyor may remove another's pipe. The log has who did it and when, but says only `DELETE /pipes/:code`, and the measurements are gone.
3. **Totals and loops have less memory than the 1 GiB that README.md gives for a ranking.** With 500,000 manholes, a million pipes and 40-character codes, `/catchments`, `/catchments/:code` and `/loops` each got 507 at 256 MiB. The reply says to ask for less, but even one total reads the whole network. They worked at 300,000 manholes, and at 500,000 with 10-character codes.
4. **Enabling someone doesn't bring back their invitation, though they show as `invited`.** Invite someone, disable them and enable them. Their code gets 403, and asking for another gets 202 and no mail, even with the first backdated past the ten-minute wait. Inviting them again works.
5. **"In any case" doesn't cover the Turkish i.** `street = "IŞIK SOKAK"` misses Işık Sokak, and `street = "istiklal"` misses İstiklal. That's Unicode's default rule. Greek, ß and accents typed either way all matched.

Two more aren't named anywhere:
- `street = "St John's Road"` misses a street that was typed with a curly apostrophe, as phones often do.
- A misspelled parameter is ignored, so `/flagged.csv?filtre=…` lists every flagged pipe with no warning.

### What else I tried
- 2,000 random filters with `and`, `or`, `not`, nulls and one field against another. The search, the saved search and both spreadsheets had the same pipes as a separate model.
- Huge and tiny numbers, NULs and deep nesting in filters, saved searches of 60 KB, bad cursors, and paging by street under an English collation.
- Fractions, nulls, repeated keys and broken text in bodies, 20 odd addresses, and cells that look like formulas, numbers or dates.
- Loading a town of 20,000 manholes through the routes, by 20 crews while six readers searched and downloaded. Every request succeeded in under a second. Stale statistics in the database didn't slow it either.
- 15 shapes of 100,000 manholes, including 50,000 separate loops, every pipe recorded both ways, one hub and mistyped ends. Loops, a page of totals and the ranking each took under 2 seconds.
- Cutting the database's connections during 40 reads. Each got 503 or the whole right answer, and never part of a spreadsheet.
- 40 downloads of a city at once, and a 15 MB spreadsheet read at 100 KB a second. All succeeded, and the slow one came whole.
- Two copies of the service on one database, with races of invitations, corrections, moved ends and removals. A change of role or a disabling applied to the other copy at once.
- A real upgrade from the build at 3703c40, with a new head. Sessions, an unused invitation, saved searches, slopes and totals all carried over, and the old build then refused to start.
- A relay that needs STARTTLS and `SMTP_LOGIN`, with `@` and `:` in the password, and `stet release`.

As the issue asked, I didn't check again what README.md calls proved.

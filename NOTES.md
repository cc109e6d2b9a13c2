# Notes

## Open questions about the spec
None.

## Rules that must always hold
1. A pipe's slope is its fall over its length in parts per thousand, and its sign always matches the difference between its inverts. A fall of one millimetre is never shown as level.
2. A pipe is flagged as reverse exactly when its downstream invert is higher than its upstream one. Any other is flagged as flat exactly when it's flatter than its own minimum grade.
3. A manhole's accumulated area is its own plus that of every manhole upstream of it, each counted once even where branches rejoin.
4. A loop is reported, and no area is accumulated around it.
5. The repair spreadsheet has every flagged pipe that a search by its filter finds, once, and no other, by the measurements and the minimum grades of the moment that it's downloaded.
6. Apart from those whom the settings add, only people whom a supervisor has invited get in, and only with a password that they chose by a code mailed to them.
7. Once a head supervisor has been settled there's exactly one, and no request can disable, demote or replace them.
8. Nobody becomes a supervisor except by the head or the settings.
9. The case in which a filter spells a flag or a code never changes which pipes it finds.
10. A pipe's own invert is never below its manhole's invert or above its rim, even when crews write at the same time.
11. A pipe is flagged exactly when its shortfall is above 0, and has the same slope, minimum, shortfall and flag when it's looked up, searched for or downloaded.
12. A survey that was recorded before there were own inverts and minimums by diameter keeps every slope and flag until someone uses those.
13. Ranking the spreadsheet never changes which pipes are listed, or a cell that they already had.
14. In the ranked spreadsheet, every pipe with no area is above every pipe that has one, and among the rest no pipe is above one that drains a larger area.
15. The spaces that make a gap between words, and the choice among ', ‘ and ’, never change which pipes a filter finds.
16. The log has all that was recorded for each manhole or pipe that's removed.

## Other rules
- A manhole's or a pipe's code is 1 to 40 capitals, digits, `-`, `_` or `.`, and begins with a capital or a digit. It can't be changed. Recording one again gets 409, so a repeated request never adds a second row.
- Elevations are whole millimetres within 10 km of the datum, and an invert can't be above its rim.
- A pipe is 1 mm to 10 km long, and 1 mm to 100 m across. A manhole's own area is 0 to 1,000 km², in whole square metres.
- A street, a material or a search's name is 1 to 100 characters, with no ASCII line break, tab or other control character.
- An end of a pipe is at its own invert if it has one, and otherwise at its manhole's. An own invert may be at its manhole's invert or its rim, and a pipe that's recorded or corrected with one outside those gets 400.
- Correcting a manhole doesn't move an own invert. A correction that would leave one outside gets 409, names one such pipe, and changes nothing. If it also puts the invert above the rim, it gets 400.
- A correction that moves an end which has an own invert to another manhole has to send that own invert too, as a number or null, or it gets 400. Swapping a pipe's ends moves both.
- A pipe's minimum grade is that of the row of `by_diameter` with the greatest `from_diameter_mm` that isn't above its diameter. With no such row, or no diameter, it's the town's, which is 5‰ until a supervisor changes it.
- `by_diameter` starts empty, and has up to 50 rows. They may be sent in any order, and a bigger pipe may have a steeper minimum. A list replaces the old one, and leaving it out keeps the old one. Null, a bad row or a repeated diameter gets 400, and nothing in that request takes effect.
- A minimum grade is 0 to 1,000‰, with up to four decimal places. A pipe at exactly its minimum isn't flagged. A level pipe is flat, unless its minimum is 0.
- A pipe's shortfall is the fewest whole millimetres of extra fall that would make it ok, whether or not its manholes have room for that.
- A pipe joins two different manholes that are already recorded. Several pipes may join the same two.
- A manhole can't be removed while it has pipes.
- A removal's line is written just after the removal is saved, or after a crash by whichever copy of the service runs next. A crash can repeat it, word for word. Its `time` is when the removal was made, and it leaves out a field that had no value.
- A pipe that closes a loop is accepted, and the loop is then reported. Loops that share a manhole are reported as one.
- A manhole on a loop has no total. One below a loop totals every manhole upstream of it, the loop's included, each once.
- Area drains the way that a pipe was recorded, from its upstream manhole to its downstream one, whatever the inverts say.
- Any surveyor may correct or remove what another recorded. Engineers can't change the survey.
- A write is refused if its sender loses the right to it while it's still being sent.
- A pipe with no recorded diameter, material, street or own invert fails each comparison with it, so `!=` and `not` find that pipe.
- A space is any character that Unicode calls white space, so in a filter's text a tab is one too. A run at the end of a text that's looked for inside another counts as one space. A zero-width character makes no gap and isn't a space, and no other mark counts as an apostrophe.
- A filter's codes match in any case, but a code is recorded, and named in a route's path, in capitals. Codes are in the order of those capitals, so `_` comes after the letters.
- A search that names a flag that doesn't exist can't be saved. One that's already saved can be listed and removed, and running it gets 400.
- A saved search is private, even from supervisors, and its name is unique among its owner's. Its id is random, so that it tells nothing of other people's searches.
- A parameter's name has to match in case too. If a request has several that its route doesn't take, the 400 names the first. It comes after any 401 or 403, and before a bad value's 400 or a saved search's 404.
- The spreadsheet refuses a filter just as a search does. An empty `rank` is the same as none, and any other but `area`, in lower case, gets 400.
- A ranked pipe's area is the total of its upstream manhole as it was recorded, for a reverse pipe too. Each pipe that leaves a manhole shows all of its total, and a filter changes no area. The areas and the other cells are of the same moment.
- Ranked pipes that have the same area, or have none, are in the spreadsheet's usual order: the lowest slope first, and then by code.
- The spreadsheet is CSV. A cell that a spreadsheet would run as a formula, or a code or name that it would turn into a number or a date, such as 007 or SEP-1, begins with `'`. Months are only known by their English names.
- A mailed code works once. An invitation's lasts a week, and a forgotten password's an hour. While a code is unused, asking for another within ten minutes sends nothing.
- Anyone who knows an invited address can ask for a new code, and so renew the invitation without end. The code goes only to that mailbox, and lasts a week again. Once it has expired, only a supervisor can invite them again. A new code ends the one before it.
- Inviting someone again before they've chosen a password ends their old code, and sets their role anew. An invitation outlasts its supervisor, so disable the person to withdraw it.
- Enabling a disabled person who has never chosen a password mails them one new code, even if their invitation had expired. Their old code stays dead, their `invited_by` becomes whoever enabled them, and they keep their role unless that request changes it. Enabling anyone else sends nothing, so someone whom an older build enabled, and left with no code, has to be invited again.
- A password has at least 8 characters and can't be a well-known one. Choosing one signs that person out everywhere, and a session otherwise lasts 30 days.
- Only the head can change, disable or invite again another supervisor.
- Only the head can invite someone as a supervisor, or change a role to supervisor. Any other supervisor gets 403, nothing in that request takes effect, and no mail goes out.
- The head is settled at each start. A new `SUPERVISOR_EMAIL` is added as the head. If it's the address, in any case, of someone active, they become the head and keep their own password. Every earlier head or first supervisor is then an ordinary supervisor at once, in the sessions that they already have too.
- The head doesn't change if `SUPERVISOR_EMAIL` is unset. Nor does it if that names someone who's disabled, still invited or can't be added, and the log then says why.
- Until a start has settled a head, a first supervisor from an older build keeps the head's powers, and `is_head` is true for her. If several were added, that's so for each of them.
- If the database has nobody yet and the settings' supervisor can't be added, as with a short password, the service says why and exits. Once there are people, it logs why and goes on serving.
- A person's `invited_by` is the address of the supervisor who last invited them, and asking for a new code doesn't change it. It's null if the settings added them, or if their last invitation was before the service recorded this.

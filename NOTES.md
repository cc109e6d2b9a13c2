# Notes

## Open questions about the spec
None.

## Rules that must always hold
1. A pipe's slope is its fall over its length in parts per thousand, and its sign always matches the difference between its inverts. A fall of one millimetre is never shown as level.
2. A pipe is flagged as reverse exactly when its downstream invert is higher than its upstream one. Any other is flagged as flat exactly when it's flatter than its own minimum grade. A pipe is flagged exactly when its shortfall is above 0.
3. A pipe has the same slope, minimum, shortfall and flag when it's looked up, searched for or downloaded.
4. A pipe's own invert is never below its manhole's invert or above its rim, even when crews write at the same time.
5. A manhole's accumulated area is its own plus that of every manhole upstream of it, each counted once even where branches rejoin.
6. A loop is reported, and no area is accumulated around it.
7. The repair spreadsheet has every flagged pipe that a search by its filter finds, once, and no other. All of its cells go by the survey and the minimum grades of the moment that it's downloaded.
8. Ranking the spreadsheet only adds the areas and changes the order. Every pipe with no area is above every pipe that has one, and among the rest no pipe is above one that drains a larger area.
9. The case of a flag or a code, the spaces that make a gap between words, and the choice among ', ‘ and ’ never change which pipes a filter finds.
10. Apart from those whom the settings add, only people whom a supervisor has invited get in, and only with a password that they chose by a code mailed to them.
11. Once a head supervisor has been settled there's exactly one, and no request can disable, demote or replace them. Nobody becomes a supervisor except by the head or the settings.
12. The log has all that was recorded for each manhole or pipe that's removed.

## Other rules

### Recording
- A manhole's or a pipe's code is 1 to 40 capitals, digits, `-`, `_` or `.`, in a route's path too, and begins with a capital or a digit. It can't be changed. Recording one again gets 409, so a repeated request never adds a second row.
- Elevations are whole millimetres within 10 km of the datum. A pipe is 1 mm to 10 km long, and 1 mm to 100 m across. A manhole's own area is 0 to 1,000 km², in whole square metres.
- A street, a material or a search's name is 1 to 100 characters, with no ASCII line break, tab or other control character.
- A pipe joins two different manholes, and several pipes may join the same two. A manhole can't be removed while it has pipes.
- A pipe that's sent with an own invert outside its manhole gets 400. Correcting a manhole doesn't move an own invert, and a correction that would leave one outside gets 409, names one such pipe, and changes nothing. If it also puts the invert above the rim, it gets 400. Moving an end that has an own invert to another manhole gets 400 unless that own invert is sent too, as a number or null, and swapping a pipe's ends moves both.
- Any surveyor may correct or remove what another recorded.
- A removal's line is written just after the removal is saved, or after a crash by whichever copy of the service runs next. A crash can repeat it, word for word. Its `time` is when the removal was made, and it leaves out a field that had no value.

### Grades
- A minimum grade is 0 to 1,000‰, with up to four decimal places. A pipe at exactly its minimum isn't flagged. A level pipe is flat, unless its minimum is 0.
- A pipe's minimum grade is that of the row of `by_diameter` with the greatest `from_diameter_mm` that isn't above its diameter. With no such row, or no diameter, it's the town's, which is 5‰ until a supervisor changes it.
- `by_diameter` starts empty, and has up to 50 rows. They may be sent in any order, and a bigger pipe may have a steeper minimum. A list replaces the old one, and leaving it out keeps the old one. Null, a bad row or a repeated diameter gets 400, and nothing in that request takes effect.
- A shortfall doesn't depend on whether the pipe's manholes have room for that much more fall.

### Areas and loops
- Area drains the way that a pipe was recorded, from its upstream manhole to its downstream one, even in a reverse pipe.
- A pipe that closes a loop is accepted. A manhole below a loop counts the loop's manholes in its total.
- In a ranking, each pipe that leaves a manhole shows all of its total, and a filter changes no area.

### Searches and the spreadsheet
- A pipe with no recorded diameter, material, street or own invert fails each comparison with it, so `!=` and `not` find that pipe.
- A space is any character that Unicode calls white space, so in a filter's text a tab is one too. A run at the end of a text that's looked for inside another counts as one space. A zero-width character makes no gap and isn't a space, and no other mark counts as an apostrophe. Case goes by Unicode's default rule, so the Turkish ı and İ don't match I and i.
- Codes are in the order of their capitals, so `_` comes after the letters.
- A search that couldn't be run can't be saved. One that's already saved with a flag that doesn't exist can be listed and removed, and running it gets 400.
- A saved search's name is unique among its owner's. Its id is random, so that it tells nothing of other people's searches.
- A parameter's name has to match in case too. If a request has several that its route doesn't take, the 400 names the first. It comes after any 401 or 403, and before a bad value's 400 or a saved search's 404.
- The spreadsheet refuses a filter just as a search does. An empty `rank` is the same as none, and any other but `area`, in lower case, gets 400.
- In the spreadsheet's usual order, pipes that have the same slope go by code.
- A cell that a spreadsheet would run as a formula, or a code or name that it would turn into a number or a date, such as 007 or SEP-1, begins with `'`. Months are only known by their English names.

### People
- A mailed code works once, and a new one ends the one before it. An invitation's lasts a week, and a forgotten password's an hour. While a code is unused, asking for another within ten minutes sends nothing. If the relay refuses a mail, only the log says so.
- An invitation can be renewed, for a week each time, until its person has chosen a password. It outlasts its supervisor, so disable the person to withdraw it, which ends its code for good. There are three ways to renew one:
  - Until it has expired, anyone who knows the address can ask for a new code, which goes only to that mailbox.
  - A supervisor can invite them again, which sets their role and their `invited_by` anew.
  - A supervisor can enable them if they're disabled, which sets their `invited_by` anew, and keeps their role unless that request changes it. Enabling anyone else sends nothing.
- A person's `invited_by` is null if the settings added them, or if their last invitation was before the service recorded this.
- A password has at least 8 characters and can't be a well-known one. Choosing one signs that person out everywhere, and a session otherwise lasts 30 days.
- A write is refused if its sender loses the right to it while it's still being sent.
- A supervisor who isn't the head gets 403 for appointing a supervisor, or for changing, disabling or inviting again another. Nothing in that request takes effect, and no mail goes out.
- `SUPERVISOR_EMAIL` names the head in any case, and every earlier head is an ordinary supervisor at once, in the sessions that they already have too. The head doesn't change if it's unset, or if it names someone who's disabled, still invited or can't be added, as with a short password. For those three the log says why, and the service goes on unless the database has nobody yet, when it exits. Until a start has settled a head, each first supervisor from an older build counts as one, in `is_head` too.

# Notes

## Open questions about the spec
- **What is the minimum grade?** The spec gives no number. It's one value for the whole town, 5‰ until a supervisor changes it. Many design codes vary it by diameter, and this doesn't.
- **What does "no area is accumulated around a loop" leave for the manholes near one?** A manhole on a loop has no total at all. One below a loop still totals every manhole upstream of it, the loop's included, each once. If the loop is a recording mistake, that total may change when it's mended.
- **Does a pipe have inverts of its own?** Crews record one invert for each manhole, so a pipe takes those of its two manholes. A pipe that enters a drop manhole above the floor looks steeper than it is.
- **Which way does area drain through a reverse pipe?** The way that the crew recorded it, from the upstream manhole to the downstream one, whatever the inverts say.
- **Should an invitation end for good after a week?** Anyone who knows the address can ask for a new code before then, which ends the old code and starts another week, with no limit. Each code goes only to that mailbox. The alternative is that only a supervisor can send another.
- **Should disabling a supervisor withdraw their invitations?** It doesn't, so one who invited a second address of their own can come back as a supervisor. Check `GET /people` when one leaves. The alternative is to withdraw them, or to let only the first supervisor appoint others.
- **What happens when the first supervisor leaves?** Nobody can disable them, not even another who's added by a new `SUPERVISOR_EMAIL`. Their account can only be taken over through their mailbox. The alternative is that the address in the settings outranks any earlier one.
- **Should a search for a flag that doesn't exist be refused?** Flags and codes are compared exactly, so `flag = "Reverse"` and `code = "p-1"` find nothing, with no error. The alternative is a 400, or to match them in any case.

## Rules that must always hold
1. A pipe's slope is its fall over its length in parts per thousand, and its sign always matches the difference between its inverts. A fall of one millimetre is never shown as level.
2. A pipe is flagged as reverse exactly when its downstream invert is higher than its upstream one. Any other is flagged as flat exactly when it's flatter than the minimum grade.
3. A manhole's accumulated area is its own plus that of every manhole upstream of it, each counted once even where branches rejoin.
4. A loop is reported, and no area is accumulated around it.
5. The repair spreadsheet has every flagged pipe, once, and no other, by the measurements and the minimum grade of the moment that it's downloaded.
6. Apart from the first supervisor, only people whom a supervisor has invited get in, and only with a password that they chose by a code mailed to them.

## Other rules
- A manhole's or a pipe's code is 1 to 40 capitals, digits, `-`, `_` or `.`, and begins with a capital or a digit. It can't be changed. Recording one again gets 409, so a repeated request never adds a second row.
- Elevations are whole millimetres within 10 km of the datum, and an invert can't be above its rim.
- A pipe is 1 mm to 10 km long, and 1 mm to 100 m across. A manhole's own area is 0 to 1,000 km², in whole square metres.
- A street, a material or a search's name is 1 to 100 characters, with no ASCII line break, tab or other control character.
- The minimum grade is 0 to 1,000‰, with up to four decimal places. A pipe at exactly the minimum isn't flagged. A level pipe is flat, unless the minimum is 0.
- A pipe joins two different manholes that are already recorded. Several pipes may join the same two.
- A manhole can't be removed while it has pipes.
- A pipe that closes a loop is accepted, and the loop is then reported. Loops that share a manhole are reported as one.
- Any surveyor may correct or remove what another recorded. Engineers can't change the survey.
- A write is refused if its sender loses the right to it while it's still being sent.
- A pipe with no recorded diameter, material or street fails each comparison with it, so `!=` and `not` find that pipe.
- A saved search is private, even from supervisors, and its name is unique among its owner's. Its id is random, so that it tells nothing of other people's searches.
- The spreadsheet is CSV. A cell that a spreadsheet would run as a formula, or a code or name that it would turn into a number or a date, such as 007 or SEP-1, begins with `'`. Months are only known by their English names.
- A mailed code works once. An invitation's lasts a week, and a forgotten password's an hour. While a code is unused, asking for another within ten minutes sends nothing.
- Someone who has lost their invitation can ask for a new code, which lasts a week again. Once it has expired, only a supervisor can invite them again. A new code ends the one before it.
- Inviting someone again before they've chosen a password ends their old code, and sets their role anew. An invitation outlasts its supervisor, so disable the person to withdraw it.
- A password has at least 8 characters and can't be a well-known one. Choosing one signs that person out everywhere, and a session otherwise lasts 30 days.
- Only the first supervisor can change, disable or invite again another supervisor, and nobody can do that to the first.

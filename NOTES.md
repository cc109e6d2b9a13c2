# Notes

## Open questions about the spec
- **Who is the head if `SUPERVISOR_EMAIL` hasn't settled one since the upgrade?** Nothing changes, so the first supervisor keeps her powers, and `is_head` is true for her. If several were added, that's so for each of them, until a start names one.
- **Should the service start with no supervisor at all?** If the database has nobody yet and the settings' supervisor can't be added, as with a short password, it says why and exits. Once there are people, it logs why and goes on serving.

## Rules that must always hold
1. A pipe's slope is its fall over its length in parts per thousand, and its sign always matches the difference between its inverts. A fall of one millimetre is never shown as level.
2. A pipe is flagged as reverse exactly when its downstream invert is higher than its upstream one. Any other is flagged as flat exactly when it's flatter than the minimum grade.
3. A manhole's accumulated area is its own plus that of every manhole upstream of it, each counted once even where branches rejoin.
4. A loop is reported, and no area is accumulated around it.
5. The repair spreadsheet has every flagged pipe, once, and no other, by the measurements and the minimum grade of the moment that it's downloaded.
6. Apart from those whom the settings add, only people whom a supervisor has invited get in, and only with a password that they chose by a code mailed to them.
7. Once a head supervisor has been settled there's exactly one, and no request can disable, demote or replace them.
8. Nobody becomes a supervisor except by the head or the settings.
9. The case in which a filter spells a flag or a code never changes which pipes it finds.

## Other rules
- A manhole's or a pipe's code is 1 to 40 capitals, digits, `-`, `_` or `.`, and begins with a capital or a digit. It can't be changed. Recording one again gets 409, so a repeated request never adds a second row.
- Elevations are whole millimetres within 10 km of the datum, and an invert can't be above its rim.
- A pipe is 1 mm to 10 km long, and 1 mm to 100 m across. A manhole's own area is 0 to 1,000 km², in whole square metres.
- A street, a material or a search's name is 1 to 100 characters, with no ASCII line break, tab or other control character.
- A pipe takes the inverts of its two manholes, so one that enters a drop manhole above the floor looks steeper than it is. That stands until the owner asks otherwise.
- There's one minimum grade for the whole town, which is 5‰ until a supervisor changes it. That stands too until the owner asks otherwise.
- The minimum grade is 0 to 1,000‰, with up to four decimal places. A pipe at exactly the minimum isn't flagged. A level pipe is flat, unless the minimum is 0.
- A pipe joins two different manholes that are already recorded. Several pipes may join the same two.
- A manhole can't be removed while it has pipes.
- A pipe that closes a loop is accepted, and the loop is then reported. Loops that share a manhole are reported as one.
- A manhole on a loop has no total. One below a loop totals every manhole upstream of it, the loop's included, each once.
- Area drains the way that a pipe was recorded, from its upstream manhole to its downstream one, whatever the inverts say.
- Any surveyor may correct or remove what another recorded. Engineers can't change the survey.
- A write is refused if its sender loses the right to it while it's still being sent.
- A pipe with no recorded diameter, material or street fails each comparison with it, so `!=` and `not` find that pipe.
- A filter's codes match in any case, but a code is recorded, and named in a route's path, in capitals. Codes are in the order of those capitals, so `_` comes after the letters.
- A search that names a flag that doesn't exist can't be saved. One that's already saved can be listed and removed, and running it gets 400.
- A saved search is private, even from supervisors, and its name is unique among its owner's. Its id is random, so that it tells nothing of other people's searches.
- The spreadsheet is CSV. A cell that a spreadsheet would run as a formula, or a code or name that it would turn into a number or a date, such as 007 or SEP-1, begins with `'`. Months are only known by their English names.
- A mailed code works once. An invitation's lasts a week, and a forgotten password's an hour. While a code is unused, asking for another within ten minutes sends nothing.
- Anyone who knows an invited address can ask for a new code, and so renew the invitation without end. The code goes only to that mailbox, and lasts a week again. Once it has expired, only a supervisor can invite them again. A new code ends the one before it.
- Inviting someone again before they've chosen a password ends their old code, and sets their role anew. An invitation outlasts its supervisor, so disable the person to withdraw it.
- A password has at least 8 characters and can't be a well-known one. Choosing one signs that person out everywhere, and a session otherwise lasts 30 days.
- Only the head can change, disable or invite again another supervisor.
- Only the head can invite someone as a supervisor, or change a role to supervisor. Any other supervisor gets 403, nothing in that request takes effect, and no mail goes out.
- The head is settled at each start. A new `SUPERVISOR_EMAIL` is added as the head. If it's the address, in any case, of someone active, they become the head and keep their own password. Every earlier head or first supervisor is then an ordinary supervisor at once, in the sessions that they already have too.
- The head doesn't change if `SUPERVISOR_EMAIL` is unset. Nor does it if that names someone who's disabled, still invited or can't be added, and the log then says why.
- A person's `invited_by` is the address of the supervisor who last invited them, and asking for a new code doesn't change it. It's null if the settings added them, or if their last invitation was before the service recorded this.

# Notes

## Open questions about the spec
- **What is the minimum grade?** The spec gives no number. It's one value for the whole town, 5‰ until a supervisor changes it. Many design codes vary it by diameter, and this doesn't.
- **What does "no area is accumulated around a loop" leave for the manholes near one?** A manhole on a loop has no total at all. One below a loop still totals every manhole upstream of it, the loop's included, each once. If the loop is a recording mistake, that total may change when it's mended.
- **Does a pipe have inverts of its own?** Crews record one invert for each manhole, so a pipe takes those of its two manholes. A pipe that enters a drop manhole above the floor looks steeper than it is.
- **Which way does area drain through a reverse pipe?** The way that the crew recorded it, from the upstream manhole to the downstream one, whatever the inverts say.

## Rules that must always hold
1. A pipe's slope is its fall over its length in parts per thousand, and its sign always matches the difference between its inverts. A fall of one millimetre is never shown as level.
2. A pipe is flagged as reverse exactly when its downstream invert is higher than its upstream one. Any other is flagged as flat exactly when it's flatter than the minimum grade.
3. A manhole's accumulated area is its own plus that of every manhole upstream of it, each counted once even where branches rejoin.
4. A loop is reported, and no area is accumulated around it.
5. The repair spreadsheet has every flagged pipe and no other, by the latest measurements.
6. Apart from the first supervisor, only people whom a supervisor has invited get in, and only with a password that they chose by a code mailed to them.

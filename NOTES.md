# Notes

## Rules that must always hold
1. A separation is never below the smallest of its four corner values, or above the largest.
2. A point that would need a node beyond the grid's edge gets no height, and every other point gets one.
3. All the heights of a run come from the grid that it started with, and none from a node that's marked -88.8888.
4. The printed numbers agree exactly, to the tenth of a millimetre. An observation's height is the ellipsoidal height minus the separation, a difference is a height minus the published one, and a residual is a difference minus the bias.
5. A benchmark is flagged when its difference exceeds the tolerance, in either direction, and only then.
6. Each observation file's results are written exactly once, and whole, even if the command is killed, or the grid module restarts and is slow to reload.
7. Wherever a transfer breaks in the middle of a line, no height from that file is written or compared against.
8. A stray pair of quotes never hides a row, or gives its numbers to another benchmark.
9. The same occupations give the same report, however they're ordered, repeated or divided among the files that it uses.
10. A benchmark's height in a report is within the tolerance of every occupation that's kept.
11. A report changes nothing in the campaign folder, and never stops another copy from starting or from keeping rule 6.
12. A run saves just the report that it would have printed, byte for byte, and one that used no observations prints and saves none.
13. The file that `--output` names never holds part of a report. Even if the command is killed or the disk fills, it's either as it was or the whole new report.

## Other rules

### Numbers
- A point exactly on the grid's edge is converted. A billionth of a degree further out, it's refused.
- Exactly the tolerance is within it. Such a difference isn't flagged, such a residual isn't suspect, and an occupation that far from the mean is kept.
- A number in a CSV file or a grid may have an exponent, and is rounded as it's read, by all its digits, with halves going away from zero. A length keeps 4 places and an angle 9. The grid's header keeps 30, until each row's and column's angle is worked out. The tolerance can have at most 4.
- An interpolated separation that falls halfway between two tenths of a millimetre is rounded up.
- Heights are from -100,000 to 100,000 m, and longitudes from -360 to 360. A point and the grid needn't name a meridian the same way.

### The grid
- A grid is refused if it doesn't end with a line break, or changes as it's loaded. Only its first mistake is reported.
- A node is compared with 200 m once it's rounded, as it is with -88.8888. The header's numbers aren't nodes, and a point between nodes may have a separation of -88.8888.
- A grid's longitudes don't wrap, and one that runs past 360 is refused, even a global one that only gets there because its spacing is rounded up. So one across Greenwich has to start at a negative longitude. A global one has to repeat its first column at the end, or points in that last gap are refused.
- A grid is in /dev, /proc or /sys if its path begins that way, which includes /dev/shm. For one behind a link that leads out of the campaign folder, a line from the runtime about its limits comes before the command's own message.
- A crash of the grid module during a conversion or a reload starts that file over, and counts as one of its five attempts. So does a reload that fails. The attempts are a second apart.

### CSV files
- CSV is UTF-8, with commas. Columns are found by name, in any order or case, and other columns, blank rows and spaces around a value, including no-break ones, are ignored. It's a mistake to repeat a column that's used, or to have more or fewer cells in a row than in the header. So is a space outside a value's quotes, a quote in an unquoted value (`5" bolt`), or a line that ends in a lone CR. Inside quotes, a lone CR counts as a line break.
- A missing line break is reported ahead of any other mistake, unless the file is empty or isn't UTF-8. One that's cut inside a character is reported as not UTF-8.
- An observation file with no observations is a mistake, and so is a published file with no benchmarks, or with one that's listed twice. A benchmark may be observed many times.
- Benchmark names have to match exactly, including case. One that isn't published gets a height and the status `unpublished`, and is never flagged, since crews also occupy new marks. So does a name with a typo or an invisible character.
- A name such as `=1+1` is written as it is, and a spreadsheet may take it for a formula.

### The campaign folder
- Subfolders, and names that begin with `.` or `~$`, are ignored. The published file may be in the campaign folder, and the names that it has there at the start are never taken for observations.
- Linux only says whether a file is open if it's on a local disk and belongs to the command's user, or the command is root. Any other file counts as open from a write that the command saw until the next close, and the command says that it's waiting. One whose writes it didn't see, as from before its start, only has to stay the same.
- The system doesn't report what another machine writes into a network folder, or what's written through a link's other name. The command looks for such changes every minute, and the file then has to stay the same for a minute. One that keeps the file's size and time isn't found until the next start.
- A file that changes as it's read has to stay the same for two seconds again.
- A file that can't be read, or whose results can't be saved, is tried again every minute. That includes a symbolic link that leads out of the campaign folder.
- A file that changes keeps its first results, even if it now has a mistake. If it would now get other results, the command says that they no longer match, as it does under another run's grid, tolerance or published heights. Results go by name, so a renamed file counts as a new one.
- Results that were removed are written again at the next start, or when their observation file next changes or is touched.
- An idle watcher notices within five seconds that its folder has gone, or been replaced.

### The report
- A report also leaves out a file that changes as it's read or is gone by then, and a link that leads nowhere or out of the folder. It tries each file once. It uses a file that the system can't say is open, such as another user's.
- The rows of a file that's left out get no messages, and don't count as observed. Each repeat of a row that's set aside or outside the grid gets its own message.
- Positions are never compared, so occupations far apart can confirm each other. A copy of a row with fewer digits counts as another occupation, and can confirm its original.
- The bias comes from the differences as they're printed.
- A report is saved as a hidden file beside FILE, which is then renamed. So both FILE and its folder have to be writable, and a pipe or a device is refused, except for /dev/null. A kill may leave the hidden file until the next save.
- FILE keeps its permissions. If it's a symbolic link, the link stays, and the file that it leads to is replaced or created. Of two runs that save to one FILE, the last to finish wins.
- FILE is only looked at once the report is ready. If the disk fails just after the rename, the exit code is 1 although FILE holds the new report.

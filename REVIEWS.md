# Reviews

## 2027-01-07, at bafc0af
One small bug, in an exit code. I found no wrong height and no lost data, outside the gaps that README.md and NOTES.md already name.

### Bug
**A grid that's refused for where it is exits with 2, the code for a wrong command line.** With a good geoid.asc and pub.csv in the current folder:

    mkdir camp
    ln -s ../geoid.asc camp/geoid.asc
    tmp/main --grid camp/geoid.asc --published pub.csv --tolerance 0.02 camp

- **The right answer** is exit code 1, with the command's own message. NOTES.md says that a link out of the campaign folder is never followed, and that the code is 1 "if the grid or the published heights can't be read or are refused". Published heights behind such a link do give 1.
- **The program** exits with 2, with or without `--report`. It tells the crew to edit package.stet, and says `stopped: the foreign module src/grid can't start: camp/geoid.asc goes through a link that the limits don't allow`. `--grid /dev/stdin < geoid.asc` exits with 2 as well.

### For the owner to decide
README.md or NOTES.md allows each of these. I tried them because they could hurt a crew, and the worst come first.
1. **A file that stops at the end of a line is taken as whole.** I wrote row A, closed the file, and added row B three seconds later. A report in between called B `not_seen`, and exited with 0. The results never got B, though the command did say that they no longer match. A logger that adds a row for each occupation would always meet this. A published file that's cut that way makes its later benchmarks `unpublished`, so they're never flagged.
2. **One occupation can confirm itself.** `A,40.123456789,-105.912345678,100.3` alone gets `occupy`. Add a copy of the file with fewer digits, `A,40.12345679,-105.9123457,100.3`, as a spreadsheet might save it. A then has two occupations and no advice, so nobody goes back to it.
3. **Other marks for no data give wrong heights with no warning.** A node of -99.9999, or of -88.889 (the usual mark, to three places), is interpolated like any other.
4. **A report that found no files replaces yesterday's, and exits with 0.** With the observations in a subfolder, every benchmark is `not_seen`, there's no message, and `--output` saves that. A mistyped CAMPAIGN that names some other folder would do the same, which is close to the ticket's complaint.
5. **An invisible character hides a difference.** `A` followed by a zero-width space, 5 m from A's published height, is `unpublished` and isn't flagged. The report then has two lines that both look like A's.
6. **The command can wait with no message.** With the grid module paused, nothing was converted or said for the 70 s that I waited. A named pipe as the grid isn't refused, but was still waiting a minute after the whole grid had been written to it.
7. **A reload can fail although the grid is the same.** I gave the grid through a link, pointed the link at an identical file, and killed the module. Five attempts failed with `??????????Permission denied`, and the command exited with 1. A restart converted the file.
8. **A global grid is refused if its spacing is rounded up.** With the header `-90 0 0.166666666667 0.166666666667 1081 2161 1`, the last column is a billionth of a degree past 360.

### What I tried
- **Numbers.** 1,500 random reports, on grids at the poles and across both meridians, with many ties and repeats, all matched an independent model in exact fractions.
- **Text and names.** Byte-order marks, CRLF, quotes, Unicode spaces, repeated headers and 35 spellings of a number. File names of 255 bytes, with line breaks or not in UTF-8, and links, pipes and folders named .csv.
- **`--output`.** About 40 spellings of FILE, with links, hard links, `..` and devices. A reader never saw part of a report through 240 saves, six at a time, and 200 kills.
- **Crashes.** The module killed during 60 reports and eight times under one watcher, and after the grid file was replaced. A watcher killed 20 times over 300 files wrote each one's results once.
- **Watching.** A held upload, a write through a hard link, removed results, a campaign inside another, 600 reports beside a watcher, `nohup`, a pause and a closed standard error.
- **Size.** A report takes 4 s on a million occupations of one benchmark, and 1 s on 30,000 files. A burst of 30,000 files is converted in 18 s.
- **Not tried.** Another user's files, a network folder, a second mount, a real full disk and a real NGS grid.

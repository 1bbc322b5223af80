# Reviews

## 2027-01-07, at bafc0af
One small bug, in an exit code. I found no wrong height and no lost data, outside the gaps that README.md and NOTES.md already name.

### Bug
**A grid that's refused for where it is exits with 2, the code for a wrong command line.** With a good geoid.asc and pub.csv in the current folder:

    mkdir camp
    ln -s ../geoid.asc camp/geoid.asc
    tmp/main --grid camp/geoid.asc --published pub.csv --tolerance 0.02 camp

- **The right answer** is exit code 1, with the command's own message. NOTES.md says that a link out of the campaign folder is never followed, and that the code is 1 "if the grid or the published heights can't be read or are refused". Published heights behind such a link do give 1.
- **The program** exits with 2, with or without `--report`. It tells the crew to edit package.stet, and says `stopped: the foreign module src/grid can't start: camp/geoid.asc goes through a link that the limits don't allow`. `--grid /dev/stdin < geoid.asc` exits with 2 as well.

### For the owner to decide
README.md or NOTES.md allows each of these. I tried them because they could hurt a crew, and the worst come first.
1. **A file that stops at the end of a line is taken as whole.** I wrote row A, closed the file, and added row B three seconds later. A report in between called B `not_seen`, and exited with 0. The results never got B, though the command did say that they no longer match. A logger that adds a row for each occupation would always meet this. A published file that's cut that way makes its later benchmarks `unpublished`, so they're never flagged.
2. **One occupation can confirm itself.** `A,40.123456789,-105.912345678,100.3` alone gets `occupy`. Add a copy of the file with fewer digits, `A,40.12345679,-105.9123457,100.3`, as a spreadsheet might save it. A then has two occupations and no advice, so nobody goes back to it.
3. **Other marks for no data give wrong heights with no warning.** A node of -99.9999, or of -88.889 (the usual mark, to three places), is interpolated like any other.
4. **A report that found no files replaces yesterday's, and exits with 0.** With the observations in a subfolder, every benchmark is `not_seen`, there's no message, and `--output` saves that. A mistyped CAMPAIGN that names some other folder would do the same, which is close to the ticket's complaint.
5. **An invisible character hides a difference.** `A` followed by a zero-width space, 5 m from A's published height, is `unpublished` and isn't flagged. The report then has two lines that both look like A's.
6. **The command can wait with no message.** With the grid module paused, nothing was converted or said for the 70 s that I waited. A named pipe as the grid isn't refused, but was still waiting a minute after the whole grid had been written to it.
7. **A reload can fail although the grid is the same.** I gave the grid through a link, pointed the link at an identical file, and killed the module. Five attempts failed with `??????????Permission denied`, and the command exited with 1. A restart converted the file.
8. **A global grid is refused if its spacing is rounded up.** With the header `-90 0 0.166666666667 0.166666666667 1081 2161 1`, the last column is a billionth of a degree past 360.

### What I tried
- **Numbers.** 1,500 random reports, on grids at the poles and across both meridians, with many ties and repeats, all matched an independent model in exact fractions.
- **Text and names.** Byte-order marks, CRLF, quotes, Unicode spaces, repeated headers and 35 spellings of a number. File names of 255 bytes, with line breaks or not in UTF-8, and links, pipes and folders named .csv.
- **`--output`.** About 40 spellings of FILE, with links, hard links, `..` and devices. A reader never saw part of a report through 240 saves, six at a time, and 200 kills.
- **Crashes.** The module killed during 60 reports and eight times under one watcher, and after the grid file was replaced. A watcher killed 20 times over 300 files wrote each one's results once.
- **Watching.** A held upload, a write through a hard link, removed results, a campaign inside another, 600 reports beside a watcher, `nohup`, a pause and a closed standard error.
- **Size.** A report takes 4 s on a million occupations of one benchmark, and 1 s on 30,000 files. A burst of 30,000 files is converted in 18 s.
- **Not tried.** Another user's files, a network folder, a second mount, a real full disk and a real NGS grid.

## 2027-01-07, a second review, at 3a882c0
Two bugs: one crash of the grid module can end the command, and a node can be rounded the wrong way. I found no lost data. No code has changed since the review above, so its bug is still open.

### Bugs
**1. One crash of the grid module ends the command, if the grid takes more than about 14 s to reload.** This uses a global grid at 2.5 minutes (336 MB), and ten busy loops to stand for a slow or busy machine. With a good pub.csv and day1.csv in the current folder:

    python3 -c "
    print('-90 0 0.0416666666666667 0.0416666666666667 4321 8641 1')
    for _ in range(4321): print(' -16.0000' * 8641)" > big.asc
    mkdir camp
    for _ in $(seq 10); do timeout 90 taskset -c 0 sh -c 'while :; do :; done' & done
    taskset -c 0 tmp/main --grid big.asc --published pub.csv --tolerance 0.02 camp &
    # Once it says "watching", kill the module and drop in a file.
    kill -9 $(pgrep -P $(pgrep -P $!))
    cp day1.csv camp/

- **The right answer** is to reload the grid, write day1.csv's results and go on watching. SPEC.md says that results are written "even if the grid module restarts", and README.md says that the module "has no time limit". It crashed just once, and the same grid had loaded at the start, in 23 s.
- **The program** says `the library is still restarting after 10000 ms` five times, at 10, 11, 12, 13 and 14 s into the one reload. It then says `the grid module keeps failing, so day1.csv isn't converted`, and exits with 1. Nothing more is converted until someone restarts it. A report whose module is killed exits with 1 too, and prints nothing.
- **It also happens with no busy loops.** A global grid at one minute (2.1 GB) that took 17 s to load failed in both of two runs. Grids that reloaded in under 14 s survived.

**2. A node that's halfway between two tenths of a millimetre may be rounded down.** It's only 0.1 mm, and only in a grid with five or more places, but it can change a flag. Take the observation `A,40,-106,100`, a published height of 80.3413, a tolerance of 0.02 and this grid:

    40 254 1 1 2 2 1
    19.63865 19.63865
    19.63865 19.63865

- **The right answer** is a separation of 19.6387, a difference of 0.0200 and `ok`. NOTES.md says that a separation that falls halfway is rounded up, and the same number in a CSV file is read as 19.6387.
- **The program** writes a separation of 19.6386, a difference of 0.0201 and `exceeds_tolerance`. Yet 19.63875 does go up. Of 2,000 random halfway nodes of either sign, 135 were rounded differently from the same number in a CSV file.

### For the owner to decide
1. **Two ditto marks lose a row, with no warning.** In a file with a column of notes, the rows `A,40,-106,100.01,"` and `B,40.25,-105.875,200,"` are read as one, since CSV takes all that's between the quotes for A's note. B, which is 75 mm off, is missing from the results, and a report calls it `not_seen` and exits with 0. Only a file that's typed by hand would have this.
2. **Occupations far apart can confirm each other.** `A,40,-106,100` and `A,41,-106,101.9` are 111 km apart, and give A a confirmed height with no message. Positions are never compared, so a mislabeled mark only shows if its height differs.
3. **Renaming the folder that the command was started in stops a later reload.** With relative paths, it goes on converting after the rename. At the module's next crash, it fails five times with `??????????Permission denied`, and exits with 1. This is another way into item 7 above.
4. **A name such as `=1+1` goes into the CSV as it is,** and a spreadsheet would take it for a formula. A terminal's escape codes in a name are printed as they are too.

### What I tried
- **Reloads.** Grids of 37 and 233 million nodes, and 60 crashes under one watcher, which leaked no open files. The grid, its folder and the program were each replaced by a copy before a crash.
- **Failing disks,** by injecting errors into the built program's system calls: a full disk, a failed sync, listing, lock or watch, no hard links, and a system that can't say whether an upload is open. Results and FILE were always whole or untouched.
- **Command lines.** Other orders, repeated options, 13 spellings of the tolerance, about 20 of CAMPAIGN, links that stay inside it, published heights from a pipe, and an empty environment.
- **Streams.** Standard output closed or full, and 100,000 lines of report and messages through a slow pipe, blocking or not.
- **Other programs.** 3,500 reports while a writer kept opening the file, a lease such as a file server holds, an upload through a memory mapping, files swapped as they settle, dates in 1901 and 2090, and results/ moved away.
- **Text.** NULs, decimal commas, line breaks in names, 200,000 columns, a cell of 100 MB and six grid headers.
- **Size.** With 150,000 files and 1.5 million published heights, a report takes 8 s, converting them takes 105 s, and a restart catches up in 16 s.
- **Not tried.** A real second user, network folder, full disk or NGS grid. I didn't check README.md's "What's proved" again.

# GNSS heights on benchmarks
Survey crews occupy benchmarks with satellite receivers, which give heights above the ellipsoid. This command turns those into leveled heights with a geoid grid, and compares them with the published ones. It has two jobs:
- It **watches** a campaign folder, and writes results for each observation file that lands there.
- With `--report`, it **reports** on the whole campaign, with one height for each benchmark, and says which need another occupation or may have moved.

## Watching a campaign
Build the command with `stet build`, which needs Rust's cargo. That writes tmp/main, which has to stay beside tmp/main.foreign. Then run this from the project's top. It uses a tiny, made-up grid.

    mkdir -p tmp/campaign
    printf 'benchmark,height\nA,116.01\nB,215.7\n' > tmp/published.csv
    tmp/main --grid testdata/geoid.asc --published tmp/published.csv --tolerance 0.02 tmp/campaign

It runs until you stop it, which is safe at any time. In another terminal, drop in a file:

    printf '%s\n' benchmark,latitude,longitude,ellipsoidal_height \
      A,40,-106,100 B,40.25,-105.875,200 C,40.5,-105.5,300 D,42,-106,400 > tmp/campaign/day1.csv

Two seconds later, tmp/campaign/results/day1.csv holds:

    benchmark,latitude,longitude,ellipsoidal_height,separation,leveled_height,published_height,difference,status
    A,40.000000000,-106.000000000,100.0000,-16.0000,116.0000,116.0100,-0.0100,ok
    B,40.250000000,-105.875000000,200.0000,-15.7750,215.7750,215.7000,0.0750,exceeds_tolerance
    C,40.500000000,-105.500000000,300.0000,-16.3000,316.3000,,,unpublished
    D,42.000000000,-106.000000000,400.0000,,,,,outside_grid

Heights and the tolerance are in metres. Angles are in decimal degrees, with north and east positive. The leveled height is the ellipsoidal height minus the geoid's separation, which is interpolated from the four grid nodes around the point. The difference is the leveled height minus the published one.

So A is within the tolerance, and B is flagged. C has no published height, and D gets no height because the grid doesn't cover it.

An observation file's name ends in .csv. It's converted once it's closed and has stayed the same for two seconds, or after about two minutes if another machine writes it into a network folder. A file with a mistake gets a message and no results, and is converted when you mend it. Each file's results are written once, so leave results/ in place, since it's also the record of what's done.

If a transfer may stall or break, give the file another name until it's complete. One that breaks exactly at the end of a line looks like a whole file, and is used without its later rows.

## Reporting on the campaign
With `--report`, the command prints one CSV report on all the observation files as they are now, and exits. It ignores results/ and changes nothing, so it can run while another copy is watching the folder.

    mkdir -p tmp/season
    printf '%s\n' benchmark,height A,116.01 B,215.7 C,316.28 D,416.1 E,516 > tmp/marks.csv
    printf '%s\n' benchmark,latitude,longitude,ellipsoidal_height \
      A,40,-106,100.03 B,40.25,-105.875,199.94 C,40.5,-105.5,299.94 A,40,-106,102 > tmp/season/day1.csv
    printf '%s\n' benchmark,latitude,longitude,ellipsoidal_height \
      A,40,-106,100.04 B,40.25,-105.875,199.95 C,40.5,-105.5,299.944 D,41,-105.25,400 > tmp/season/day2.csv
    tmp/main --grid testdata/geoid.asc --published tmp/marks.csv --tolerance 0.02 --report tmp/season

It says `"day1.csv": A: a leveled height of 118.0000 is set aside`, and prints:

    benchmark,occupations,kept,spread,leveled_height,published_height,difference,status,bias,residual,advice
    A,3,2,1.9700,116.0350,116.0100,0.0250,exceeds_tolerance,0.0200,0.0050,
    B,2,2,0.0100,215.7200,215.7000,0.0200,ok,0.0200,0.0000,
    C,2,2,0.0040,316.2420,316.2800,-0.0380,exceeds_tolerance,0.0200,-0.0580,suspect
    D,1,1,,416.0001,416.1000,-0.0999,exceeds_tolerance,0.0200,-0.1199,occupy
    E,0,0,,,516.0000,,not_seen,,,occupy

A is only over the tolerance because the whole campaign is 20 mm high. C may have moved, and D and E need more occupations.

- **An occupation** is a row that gets a leveled height. Repeats with identical numbers count once, in whatever files, even if they were really measured twice. That goes by the benchmark, the position and the ellipsoidal height, once rounded, and longitudes 254 and -106 are the same.
- **A benchmark's height** is the mean of the occupations that are kept. While any is more than the tolerance from the mean, the furthest is set aside, or all that tie for furthest. The height is confirmed if at least two are kept, and more than half. The spread is the highest occupation minus the lowest, kept or not.
- **The status** is as in results, whatever the bias. It can also be `not_seen` if the benchmark has no rows, `outside_grid` if they're all outside, or `conflicting` if no occupation is kept.
- **The bias** is the median difference of the confirmed, published benchmarks, if there are at least three. A residual is the difference minus the bias. The bias is one number, so a tilt across the area isn't removed, and can make sound marks at its edges look suspect.
- **The advice** is `occupy` if the height isn't confirmed, unless the status is `outside_grid`. It's `suspect` if the height is confirmed and the residual exceeds the tolerance either way.

A height and the bias are rounded to four places, with halves going up. Each row that's set aside or outside the grid gets a message on standard error.

A file that has a mistake, can't be read or is known to be open for writing is left out whole, with a message, and the rest is reported. If that leaves no file, or there was none, the command says that there are `no observations to report`, and prints and saves nothing. A file whose rows are all outside the grid still counts as used.

### Saving the report
Add `--output FILE` to save the report as FILE, and print nothing to standard output:

    tmp/main --grid testdata/geoid.asc --published tmp/marks.csv --tolerance 0.02 --report --output tmp/latest.csv tmp/season

FILE is created or replaced, and is always either as it was or the whole new report, even if the command is killed or the disk fills. The messages and exit codes are the same, so a report that left a file out is saved too. A run that has no report to print leaves FILE alone, whereas the shell's `>` would have emptied it.

FILE's folder has to exist already. FILE can't be in the campaign folder or below it, and can't be the grid or the published heights. If you do use `>`, keep that file out of the campaign folder too, or it's taken for an observation file.

## Preparing the files
**Observations and published heights** are CSV files with the columns shown above. Two rules keep a damaged file from giving wrong heights:
- The file has to end with a line break, LF or CRLF, or it's refused, since it may have been cut short. Add one if the file is complete.
- A quoted value may hold commas or line breaks, but not both, since that's how two ditto marks (`"`) would swallow a row. That goes for every column, and for the header. The refusal gives the line where the row begins. To keep a ditto mark, write it as `""""`.

**The grid** is in the US National Geodetic Survey's ASCII format. Its first line has the latitude and longitude of the south-west node, the spacing of the rows and of the columns, the number of rows and of columns, and a 1. The separations follow, with rows from south to north, each from west to east.
- A grid can't have missing nodes. It's refused, with the first such line, if a node is beyond 200 m either way, or is -88.8888 when rounded to four places, which is a common mark for no data. Any other mark within 200 m is taken for a separation.
- The grid has to be an ordinary file, since it's read again after a crash. It's refused if it's a pipe or a device, is named in /dev, /proc or /sys, as /dev/stdin is, or is behind a link that leads out of the campaign folder.

The grid and the published heights are read at the start, and if either is refused, nothing is converted. [NOTES.md](NOTES.md) has the finer rules, such as how numbers are rounded and names are matched.

## When something goes wrong
Messages go to standard error.

| Exit code | What it means |
|-|-|
| 0 | The report used every file. |
| 3 | The report was printed or saved, but left a file out. |
| 2 | The command line is wrong, as it is with `--output` but no `--report`. |
| 1 | The command couldn't go on, and says why. The grid or the published heights can't be read or are refused, the folder has gone or been replaced, or the grid module failed five attempts at one file. A watcher also stops if another is watching the folder, and a report if it has no file to use, or can't be printed or saved. |
| 101 | The grid module crashed during the first load, or the process that restarts it was killed. |

The grid module is the Rust code that holds the grid, in a process of its own. If it crashes, the grid is reloaded from its file, and the command waits for as long as that takes. A reload fails if the grid has been edited, so restart the command to change grids. The module has no time limit, so if it hangs and doesn't crash, the command waits with no message, and converts nothing.

## What's proved
These hold for every input. They're about the numbers between reading and writing, and about which files the command asks to save.
- **Separations.** Each row's separation is interpolated from four nodes that the grid module gave for that row's point. It's between the smallest and largest of their values, and is their bilinear interpolation to the nearest tenth of a millimetre.
- **Edges.** Each observation gets one row, in order, which has a height if the point is within the edges that the module reported, and none otherwise. Nothing is extrapolated.
- **Heights and flags.** In each row, the leveled height is exactly the ellipsoidal height minus the separation, and the difference is exactly that minus the benchmark's published height. It's flagged when it exceeds the tolerance, and only then.
- **Options.** Every file is converted with the tolerance, the published heights and the grid that the command line gives. A run loads the heights and the grid once, and any reload of the grid uses the same path and the first load's checksum. Nothing is converted unless there's at least one published height.
- **Cut files.** Nothing is converted from an observation file that doesn't end with a line break, and nothing is compared against a published file that doesn't.
- **What's saved.** The command saves nothing but results and the report that `--output` asks for. A results file is made from one row for each observation that was read from the file of the same name.
- **No second writing.** Results are only saved under a name that's free, so they never replace earlier results. The command removes none of your files, and replaces only the one that `--output` names.
- **A report's heights.** A benchmark's height is the rounded mean of the occupations that are kept, and is within the tolerance of each. If all the occupations that were counted are within the tolerance of their mean, all are kept.
- **A report's lines.** There's one for each benchmark that's published or has a row in the files that are used, in order of name. Its difference, any residual, its advice and whether it's flagged all follow exactly from the rest of the line and the tolerance.
- **Order and repeats.** The same benchmarks with the same occupations give the same lines, however their rows are ordered, repeated or divided among the files that are used.
- **No report on nothing.** A report is only printed or saved if the files that it used have at least one row.
- **A report only reads the campaign.** It writes no file but the one that `--output` names, makes no folder, and doesn't take the lock that keeps another copy out. Before it saves that file, it checks that the file is outside the campaign folder, and isn't the grid or the published heights.
- **Saving a report.** With `--output`, the report isn't printed, and its exit code is only 0 or 3 if the save succeeded.

## What's checked as it runs
The grid module isn't proved, so the rules on separations and edges rest on a check of each of its answers. The four nodes have to surround the point and lie within the edges that it reported, and none may be -88.8888. It may only refuse a point outside those edges.

The module itself refuses a reload if the grid file's checksum has changed. The runtime never follows a symbolic link that leads out of the campaign folder, even to the grid or the published heights.

## What's only tested
- **Reading and writing CSV.** Apart from the last line break, nothing is proved about how a file is read, how its numbers are rounded, or how rows are written out. Tests try every pair of stray quotes in a small file, to see that none hides a row or gives its numbers to another benchmark. They also see that a file is refused if it's cut just after a line break inside quotes.
- **Reading the grid.** Tests show that the module gets the whole file, reads its edges and nodes correctly, rounds them as a CSV file's numbers are rounded, and answers with nodes that are neighbors. It's compared with a model on made-up grids all over the globe, and with exact fractions on a grid of 8.6 million nodes, which also shows which way half a unit of separation goes. No real NGS file has been tried.
- **Refusing a grid.** Tests show that a grid is refused at the start, with a reason, if it's in a place that can't be used or has a node of -88.8888, however that's spelled.
- **Getting results.** It isn't proved that a file ever gets its results. Tests show which files count as observations, and that each is noticed, even in a burst or when the system doesn't report it, and is left until it's closed and has settled. They check the counts in its message, and that removed results are written again. Other users' files and network folders are only simulated.
- **The campaign folder.** Tests show that a second watcher is kept out, and that the command stops if its folder goes away. They also show that results go in results/ in the folder that the run locked, even if another has taken its place.
- **Crashes of the grid module.** Tests show that a watcher and a report both survive them, and that a watcher keeps to its grid even if the file is edited. The built program is held up for 20 seconds at each stage of a reload, to see that it waits.
- **The disk.** The proofs trust Stet's library to make the saves. Tests show that results and a saved report are whole after a kill, a power cut or a full disk, and that a file gets its results in the end.
- **What a report says.** It isn't proved that every usable file is used, or that every occupation is counted. Nor is it proved that the bias is right, or that a line has one when it should, and a `suspect` depends on both. Tests cover those, as well as just which occupations are set aside, the spread, the status of a benchmark with no height, the messages and the exit code. The numbers are compared with a slow model, and checked on a million rows.
- **Saving a report.** Tests show that FILE has just the bytes that would have been printed, that a run with no report leaves it alone, and that it stays whole when two runs save it at once. They show that a report and a watcher don't disturb each other, and that a FILE that leads into the campaign folder through a link is refused. A link that's changed just as the report is saved, or a second mount of the folder, isn't noticed.

## Changing the program
Start at src/main.stet, which leads to watcher.stet and reporter.stet. Each module opens by saying what it's for, and grid_loading.stet tells how the grid reaches the Rust module. NOTES.md lists the rules that must always hold.

A module's own tests are beside it. Those in src/scenes/ run the whole command on a simulated disk, with a file for each subject, and the scripts in test/ run the built program. A change has to pass `stet prove --thorough`, and then `stet test --thorough --scripts`.

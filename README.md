# GNSS heights on benchmarks
Converts satellite heights to leveled heights for the length of a survey campaign. It loads a geoid grid once, converts each observation file that lands in the campaign folder, and compares the heights with the published ones. With `--report`, it combines all the files into one height for each benchmark.

## Running it
Build it with `stet build`, which needs Rust's cargo. That writes tmp/main, which has to stay beside tmp/main.foreign. This example uses a tiny, made-up grid:

    mkdir tmp/campaign
    printf 'benchmark,height\nA,116.01\nB,215.7\n' > tmp/published.csv
    tmp/main --grid testdata/geoid.asc --published tmp/published.csv --tolerance 0.02 tmp/campaign

It runs until you stop it, which is safe at any time. In another terminal, drop in a file:

    printf '%s\n' benchmark,latitude,longitude,ellipsoidal_height \
      A,40,-106,100 B,40.25,-105.875,200 C,40.5,-105.5,300 D,42,-106,400 > tmp/campaign/day1.csv

Two seconds later, tmp/campaign/results/day1.csv holds:

    benchmark,latitude,longitude,ellipsoidal_height,separation,leveled_height,published_height,difference,status
    A,40.000000000,-106.000000000,100.0000,-16.0000,116.0000,116.0100,-0.0100,ok
    B,40.250000000,-105.875000000,200.0000,-15.7750,215.7750,215.7000,0.0750,exceeds_tolerance
    C,40.500000000,-105.500000000,300.0000,-16.3000,316.3000,,,unpublished
    D,42.000000000,-106.000000000,400.0000,,,,,outside_grid

Heights and the tolerance are in metres. Angles are in decimal degrees, with north and east positive. The difference is the leveled height minus the published one.

**Observation files** end in .csv, and are converted once they're closed and have stayed the same for two seconds. One that another machine writes into a network folder takes about two minutes. A file with a mistake gets a message and no results, and is converted when you mend it. Leave results/ in place, since it's also the record of what's done.

**Every observation file and published file has to end with a line break,** LF or CRLF, or it's refused, since it may have been cut short. Add one if the file is complete. If the published file is refused, the command exits with 1 and converts nothing. A transfer that breaks exactly at the end of a line looks like a whole file, and is used without its later rows. So if a transfer may stall or break, use another name until it's complete.

**A quoted value may hold commas or line breaks, but not both,** since that's how two ditto marks (`"`) would swallow a row. That goes for observation and published files, in every column and in the header. A file that breaks this rule is refused, with the line where the row begins. To keep a ditto mark, write it as `""""`.

**The grid** is in the US National Geodetic Survey's ASCII format. Its first line has the latitude and longitude of the south-west node, the spacing of the rows and of the columns, the number of rows and of columns, and a 1. The separations follow, with rows from south to north, each from west to east. Each is rounded to four places, as a height in a CSV file is, with halves going away from zero.

The grid has to be an ordinary file, since it's read again after a crash. If it's a pipe or a device, is named in /dev, /proc or /sys, as /dev/stdin is, or is behind a link that leads out of the campaign folder, the command says so and exits with 1.

A grid can't have missing nodes. If one is -88.8888 when rounded to four places, a common mark for no data, or is beyond 200 m either way, the command gives the first such line, exits with 1 and converts nothing. Any other mark within 200 m is taken for a separation.

If the Rust module that holds the grid crashes, the grid is reloaded from its file, and the command waits for as long as that takes. If the reload keeps failing, as it does once the grid has been edited, the command exits with 1. The module has no time limit, so if it hangs and doesn't crash, the command waits with no message, and converts nothing.

## Reporting on the campaign
With `--report`, the command prints one CSV report on all the observation files as they are now, and exits. It ignores results/ and changes nothing, so it can run while another copy is watching the folder.

    mkdir tmp/season
    printf '%s\n' benchmark,height A,116.01 B,215.7 C,316.28 D,416.1 E,516 > tmp/marks.csv
    printf '%s\n' benchmark,latitude,longitude,ellipsoidal_height \
      A,40,-106,100.03 B,40.25,-105.875,199.94 C,40.5,-105.5,299.94 A,40,-106,102 > tmp/season/day1.csv
    printf '%s\n' benchmark,latitude,longitude,ellipsoidal_height \
      A,40,-106,100.04 B,40.25,-105.875,199.95 C,40.5,-105.5,299.944 D,41,-105.25,400 > tmp/season/day2.csv
    tmp/main --grid testdata/geoid.asc --published tmp/marks.csv --tolerance 0.02 --report tmp/season

It says `"day1.csv": A: a leveled height of 118.0000 is set aside`, and prints:

    benchmark,occupations,kept,spread,leveled_height,published_height,difference,status,bias,residual,advice
    A,3,2,1.9700,116.0350,116.0100,0.0250,exceeds_tolerance,0.0200,0.0050,
    B,2,2,0.0100,215.7200,215.7000,0.0200,ok,0.0200,0.0000,
    C,2,2,0.0040,316.2420,316.2800,-0.0380,exceeds_tolerance,0.0200,-0.0580,suspect
    D,1,1,,416.0001,416.1000,-0.0999,exceeds_tolerance,0.0200,-0.1199,occupy
    E,0,0,,,516.0000,,not_seen,,,occupy

A is only over the tolerance because the whole campaign is 20 mm high. C may have moved, and D and E need more occupations.

- **An occupation** is a row that gets a leveled height. Repeats with identical numbers count once, in whatever files, even if they were really measured twice. That goes by the benchmark, the position and the ellipsoidal height, once rounded, and longitudes 254 and -106 are the same.
- **A benchmark's height** is the mean of the occupations that are kept. While any is more than the tolerance from the mean, the furthest is set aside, or all that tie for furthest. The height is confirmed if at least two are kept, and more than half. The spread is the highest occupation minus the lowest, kept or not.
- **The status** is as in results, whatever the bias. It can also be `not_seen` if the benchmark has no rows, `outside_grid` if they're all outside, or `conflicting` if no occupation is kept.
- **The bias** is the median difference of the confirmed, published benchmarks, if there are at least three. A residual is the difference minus the bias. The bias is one number, so a tilt across the area isn't removed, and can make sound marks at its edges look suspect.
- **The advice** is `occupy` if the height isn't confirmed, unless the status is `outside_grid`. It's `suspect` if the height is confirmed and the residual exceeds the tolerance either way.

A height and the bias are rounded to four places, with halves going up. Each row that's set aside or outside the grid gets a message on standard error.

A file that has a mistake, can't be read or is known to be open for writing is left out whole, with a message. The rest is reported, and the exit code is 3 instead of 0.

**A report needs at least one file that it can use.** If there's none, or all are left out, it prints and saves nothing, says that there are `no observations to report`, and exits with 1. A file whose rows are all outside the grid still counts as used.

### Saving the report
Add `--output FILE` to save the report as FILE, and print nothing to standard output:

    tmp/main --grid testdata/geoid.asc --published tmp/marks.csv --tolerance 0.02 --report --output tmp/latest.csv tmp/season

FILE is created or replaced, and is always either as it was or the whole new report, even if the command is killed or the disk fills. The messages and exit codes are the same, so a report that left a file out is saved too. A run that has no report to print leaves FILE alone, whereas the shell's `>` would have emptied it. `--output` needs `--report`.

If the report can't be saved, the command says why and exits with 1. FILE's folder has to exist already. **FILE can't be in the campaign folder or below it,** which a report never changes, and can't be the grid or the published heights. If you do use `>`, keep that file out of the campaign folder too, or it's taken for an observation file.

## What's proved
- **Separations.** Each row's separation is interpolated from four nodes that the Rust module gave for that row's point. It's between the smallest and largest of their values, and is their bilinear interpolation to the nearest tenth of a millimetre.
- **Edges.** Each observation gets one row, in order, which has a height if the point is within the edges that the module reported, and none otherwise. Nothing is extrapolated.
- **Heights and flags.** In each row, the leveled height is exactly the ellipsoidal height minus the separation, and the difference is exactly that minus the benchmark's published height. It's flagged when it exceeds the tolerance, and only then.
- **Options.** Every file is converted with the tolerance, the published heights and the grid that the command line gives. A run loads the heights and the grid once, apart from reloading the grid after a crash, from the same path and with the first load's checksum. It converts nothing unless it has at least one published height.
- **What's saved.** The command saves nothing but results and the report that `--output` asks for. A results file has a row for each observation that was read from the file of the same name.
- **Cut files.** Nothing is converted from an observation file that doesn't end with a line break, and nothing is compared against a published file that doesn't.
- **No second writing.** Results are only saved under a name that's free, so they never replace earlier results. The command removes none of your files, and replaces only the one that `--output` names.
- **A report's heights.** A benchmark's height is the rounded mean of the occupations that are kept, and is within the tolerance of each. If all the occupations that were counted are within the tolerance of their mean, all are kept.
- **A report's lines.** There's one for each benchmark that's published or has a row in the files that are used, in order of name. Its difference, any residual, its advice and whether it exceeds the tolerance all follow exactly from the rest of the line.
- **Order and repeats.** The same benchmarks with the same occupations give the same lines, however their rows are ordered, repeated or divided among the files that are used.
- **No report on nothing.** A report is only printed or saved if the files that it used have at least one row.
- **A report only reads the campaign.** It writes no file but the one that `--output` names, makes no folder, and doesn't take the lock that keeps another copy out. Before it saves that file, it checks that the file is outside the campaign folder, and isn't the grid or the published heights.
- **Saving a report.** With `--output`, nothing goes to standard output, and the exit code is only 0 or 3 if the save succeeded.

The proofs stop short in four places, where there are only tests:
- **Reading and writing.** Apart from the last line break, the proofs begin with the numbers that were read, and end before the rows are turned into CSV. They don't show that a file ever gets its results.
- **What goes into a report.** It isn't proved that every usable file is used, or that every occupation in those files is counted.
- **The bias.** It isn't proved that the bias is right, or that a line has one when it should. A `suspect` depends on both.
- **The disk.** The proofs say which saves are asked for, and trust Stet's library to make them. So it isn't proved that results or a saved report are whole after a kill, a power cut or a full disk, or that a saved report has just the bytes that would have been printed.

**Checked at run time.** The Rust module isn't proved, so the rules on separations and edges rest on a check of each of its answers. The four nodes have to surround the point and lie within the edges that it reported, and none may be -88.8888. It may only refuse a point outside those edges. The module itself refuses to reload after a crash if the grid file's checksum has changed. A symbolic link that leads out of the campaign folder is never followed, even to the grid or the published heights.

**Also only tested.**
- That the Rust module is passed the whole of the grid's file, and reads the edges and the nodes' values correctly, and that the four nodes it gives are neighbors. It's compared with a model on made-up grids south of the equator, across it, Greenwich and the 180th meridian, and around the globe, and with exact fractions on a grid of 8.6 million nodes. No real NGS file has been tried.
- That a grid with a node of -88.8888 is refused at the start, however that number is spelled.
- That a grid in a place that can't be used is refused with a reason.
- That a run keeps to its grid when the file is edited, even if the module then crashes.
- How the numbers in a file are rounded, that a grid's are rounded just as a CSV file's are, which way half a unit of separation goes, and the counts in the message for each converted file.
- That a stray pair of quotes never hides a row, or gives its numbers to another benchmark. Every pair of places in a small file is tried.
- That a file that's cut just after a line break inside quotes is refused too.
- Which files are observations, and that results go in results/ in the folder that the run locked, even if another has taken its place.
- That every file is noticed, even in a burst or when the system doesn't report it, and is left until it's closed and has settled. That it gets its results through crashes of the grid module, kills, power cuts and a full disk. Other users' files and network folders are only simulated.
- That removed results are written again, that a second copy is kept out, and that the command stops if its folder goes away.
- In a report: just which occupations are set aside, the spread, which status a benchmark with no height gets, the messages and the exit code. The numbers are compared with a slow model, and checked on a million rows.
- That a slow reload is waited for, whether watching or reporting. The built program is held up for 20 seconds at each stage of one.
- That a report survives crashes of the grid module, and that a report and a copy that's watching don't disturb each other.
- That a run with no report leaves FILE alone, and that FILE stays whole when two runs save it at once.
- That a FILE that leads into the campaign folder through a link is refused. A link that's changed just as the report is saved, or a second mount of the folder, isn't noticed.

# GNSS heights on benchmarks
Converts satellite heights to leveled heights for the length of a survey campaign. It loads a geoid grid once, converts each observation file that lands in the campaign folder, and compares the heights with the published ones.

## Running it
Build it with `stet build`, which needs Rust's cargo. That writes tmp/main, which has to stay beside tmp/main.foreign. This example uses a tiny, made-up grid:

    mkdir tmp/campaign
    printf 'benchmark,height\nA,116.01\nB,215.7\n' > tmp/published.csv
    tmp/main --grid testdata/geoid.asc --published tmp/published.csv --tolerance 0.02 tmp/campaign

It runs until you stop it, which is safe at any time. In another terminal, drop in a file:

    printf '%s\n' benchmark,latitude,longitude,ellipsoidal_height \
      A,40,-106,100 B,40.25,-105.875,200 C,40.5,-105.5,300 D,42,-106,400 > tmp/campaign/day1.csv

Two seconds later, tmp/campaign/results/day1.csv holds:

    benchmark,latitude,longitude,ellipsoidal_height,separation,leveled_height,published_height,difference,status
    A,40.000000000,-106.000000000,100.0000,-16.0000,116.0000,116.0100,-0.0100,ok
    B,40.250000000,-105.875000000,200.0000,-15.7750,215.7750,215.7000,0.0750,exceeds_tolerance
    C,40.500000000,-105.500000000,300.0000,-16.3000,316.3000,,,unpublished
    D,42.000000000,-106.000000000,400.0000,,,,,outside_grid

Heights and the tolerance are in metres. Angles are in decimal degrees, with north and east positive. The difference is the leveled height minus the published one.

**Observation files** end in .csv, and are converted once they're closed and have stayed the same for two seconds. One that another machine writes into a network folder takes about two minutes. A file with a mistake gets a message and no results, and is converted when you mend it. Leave results/ in place, since it's also the record of what's done.

**Every observation file and published file has to end with a line break,** LF or CRLF, or it's refused, since it may have been cut short. Add one if the file is complete. If the published file is refused, the command exits with 1 and converts nothing. A transfer that breaks exactly at the end of a line looks like a whole file, and is used without its later rows. So if a transfer may stall or break, use another name until it's complete.

**The grid** is in the US National Geodetic Survey's ASCII format. Its first line has the latitude and longitude of the south-west node, the spacing of the rows and of the columns, the number of rows and of columns, and a 1. The separations follow, with rows from south to north, each from west to east.

A grid can't have missing nodes. If one is -88.8888 when rounded to four places, a common mark for no data, or is beyond 200 m either way, the command gives the first such line, exits with 1 and converts nothing. Any other mark within 200 m is taken for a separation.

The Rust module that reads the grid has no time limit. If it hangs and doesn't crash, the command waits with no message, and converts nothing.

## What's proved
- **Separations.** Each row's separation is interpolated from four nodes that the Rust module gave for that row's point. It's between the smallest and largest of their values, and is their bilinear interpolation to the nearest tenth of a millimetre.
- **Edges.** Each observation gets one row, in order, which has a height if the point is within the edges that the module reported, and none otherwise. Nothing is extrapolated.
- **Heights and flags.** In each row, the leveled height is exactly the ellipsoidal height minus the separation, and the difference is exactly that minus the benchmark's published height. It's flagged when it exceeds the tolerance, and only then.
- **Options.** Every file is converted with the tolerance on the command line, and with the published heights and the grid from the files that it names. A run asks for each of those two only once, and converts nothing unless it has at least one published height.
- **What's saved.** The command saves nothing but results, and a results file is the CSV of all the rows for the observations that were read from the file of the same name.
- **Cut files.** No results are saved from an observation file that doesn't end with a line break, and nothing is compared against a published file that doesn't.
- **No second writing.** The command never replaces or removes a file. It only saves whole files under free names, so no results are written over.

Apart from that last line break, the proofs begin with the numbers that were read, and end with the rows that are handed to the CSV writer. They say what's in any results that are written, and not that some ever are.

**Checked at run time.** The Rust module isn't proved, so the first two rest on a check of each answer: its four nodes surround the point and lie within the edges that it reported, and it only refuses a point outside them. Each answer is also checked to have no node of -88.8888. The module itself refuses to reload after a crash if the grid file's checksum has changed. The limits in package.stet stop a symbolic link from leading out of the campaign folder.

**Only tested.**
- That the Rust module reads the edges and the nodes' values correctly, and that the four nodes it gives are neighbors. It's compared with a model on made-up grids south of the equator, across it, Greenwich and the 180th meridian, and around the globe, and with exact fractions on a grid of 8.6 million nodes. No real NGS file has been tried.
- That a grid with a missing node is refused at the start, however the mark is spelled.
- That a run keeps to its grid when the file is edited, even if the module then crashes.
- Reading and rounding numbers, reading and writing CSV, which way a half is rounded, and the counts in the summary.
- That a file that's cut just after a line break inside quotes is refused too.
- Which files are observations, and that results go in results/ in the folder that the run locked, even if another has taken its place.
- That every file is noticed, even in a burst or when the system doesn't report it, is left until it's closed and has settled, and does get its results through crashes of the grid module, kills, power cuts and a full disk. Other users' files and network folders are only simulated.
- That removed results are written again, that a second copy is kept out, and that the command stops if its folder goes away.

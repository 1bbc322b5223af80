# Notes

## Open questions
- **Is a point exactly on the grid's edge converted?** It is, since the cell just inside the edge holds it and needs no node beyond. A billionth of a degree further out, it's refused.
- **What if an observation file changes after its results were written?** "Exactly once" wins. The results stay as they are, and the command says that they no longer match. To convert the file again, give it a new name, or remove its results.
- **Which file formats?** The spec names none. The grid is in the ASCII format that the US National Geodetic Survey (NGS) publishes, and the other files are CSV.

## Rules that must always hold
1. A separation is never below the smallest of its four corner values, or above the largest.
2. A point that would need a node beyond the grid's edge gets no height, and every other point gets one.
3. Each observation file's results are written exactly once, and whole, even if the grid module restarts or the command is killed.
4. A height is the ellipsoidal height minus the separation, and a difference is that height minus the published one, exactly, to the tenth of a millimetre.
5. A benchmark is flagged when its difference exceeds the tolerance, in either direction, and only then.
6. All the heights of a run come from the grid that it started with.

# Notes

## Open questions about the spec
None.

## Rules that must always hold
1. At every surveyed distance, the simplified profile, interpolated with rounding up, is never below the ground.
2. Nor is it ever above the ground by more than the tolerance.
3. A simplified profile keeps the first and last samples exactly.
4. A simplified profile has no vertex that it could do without, and none is raised without need.
5. A revision reads back as the samples that I imported, in later versions of the program too. If its files are damaged, I get an error and never other samples.
6. Adding a revision never changes what an earlier one returns.
7. A revision that I've been told of, or have seen, survives a crash or a power cut. An import that's interrupted leaves a whole revision or none.
8. The least clearance that I'm shown is never more than the true one anywhere in its row, nor a whole centimetre less than the true least.
9. Every short place is in a listed breach, no other place is, and exit code 0 means there's none.
10. Heights are never taken for elevations, nor elevations for heights.
11. A span's `was_cm` is the `least_cm` that I get for that span with `-r N` and the same options.
12. A file of elevations gets the same rows and exit code as it did before heights were accepted.
13. An import that creates a store never loses anything that was in my files.
14. A store that an earlier version could use still works, and damage that it reported is still reported.
15. The same samples and tolerance always give the same vertices, in later versions of the program too.

## Other rules
- A number has at most 18 digits, not counting leading zeros. Distances and elevations may be negative, and a tolerance may be 0.
- A survey needs at least one sample. One whose distances repeat or go back is refused, and not sorted.
- A survey may begin with the header `distance_cm,elevation_cm` or `distance,elevation`, in any case. Any other header is refused, since it may mean other units. Blank lines and spaces around a number are ignored, and quotes aren't accepted. The last line needs no line ending.
- A line file is read by the same rules, but has to begin with the header `distance_cm,elevation_cm,sag_cm` or `distance_cm,height_cm,sag_cm`, in any case. The message for a missing or unknown header gives both. A file with nothing in it is refused for having too few supports.
- A line file's first fault is the one that's reported, even if a negative height or the other header comes later. The other header is blamed on the line where it first appears, and a span that's too long on the row that ends it.
- A support that's given by its height stands on the unrounded ground, so its top needn't be at a whole centimetre, and the clearance at the support is exactly its height. The top's elevation may have more than 18 digits.
- With heights, a breach's `was_cm` is still the least from its `from_cm` to its `to_cm`, and not over its whole span. It's empty unless the other revision covers both of the span's supports.
- A path's name is any text that isn't blank and has no control characters. Names are compared exactly, so `Ridge` and `ridge` are two paths.
- Every import makes a new revision, even if its samples are the same as the last one's. Nothing removes a revision.
- A store spelled `db/.`, `db/./.` or `db//.` is the store `db`, and messages call it that.
- The first import creates the store. No other command creates or changes anything.
- Only raw samples are stored. A simplified profile is worked out when it's asked for. None of its vertices can be left out, but they needn't be the fewest possible.
- A simplified profile's vertices are at surveyed distances.
- Where a diff interpolates an elevation, it rounds it up, so that rise may be off by less than a centimetre.
- `clearance` loads its revisions before it reads the line file, so a missing or damaged revision is reported ahead of a bad line. `--since` may name any revision, even the checked one or a later one.
- A revision covers the distances from its first sample to its last, both included. So with elevations, one with a single sample gives a `was_cm` for a breach at just that distance.
- `check` exits with 3 if any revision is damaged, and with 2 if it only met files that it couldn't read.
- A damaged file of samples affects only its own revision. A damaged catalog stops every command, and is left as it is, until the folder is restored from a backup.
- A folder has no catalog if `catalog.0` or `catalog.1` is missing, or both are empty. If they're there but don't read as a catalog, they may still be my own files, so that message also says that this is either a damaged store or no store.
- A `catalog.0` and `catalog.1` that hold only the first few bytes of a new log, or zeros in their place, are taken for what an interrupted import left. They count as a catalog with no revisions.
- If the disk refuses part of a new catalog, the import exits with 2 and saves nothing else.
- Stet's log keeps a few more names for itself. It won't create a store beside `store~`, `catalog~.0`, `catalog~.1`, `from/catalog.0` or `from/store/begun`, and the import exits with 2. When it recovers from a crash, it may write `catalog.torn`.
- A catalog counts as damaged if revisions/ has a receipt (an empty `.stored` file) for a revision that it doesn't list, or any file of samples beyond the one that the next import would write. So restore a backup into an empty folder. Files with other names are ignored.
- That next file of samples, with no receipt, is taken for an interrupted import, and the next import replaces it. A revision has no receipt if its import was killed or exited with 4, or was by the first version. So the loss of such a revision from the very end of the catalog can go unnoticed.
- A store is private to its creator: only they can read its catalog, which every command needs, unless they change the files' permissions. The files of samples get the usual permissions.

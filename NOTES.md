# Notes

## Rules that must always hold
1. At every surveyed distance, the simplified profile, interpolated with rounding up, is never below the ground, nor above it by more than the tolerance.
2. A simplified profile keeps the first and last samples exactly.
3. A simplified profile has no vertex that it could do without, and none is raised without need.
4. A revision reads back as the samples that I imported, whatever is added later. If its files are damaged, I get an error and never other samples.
5. A revision that I've been told of, or have seen, survives a crash or a power cut. An import that's interrupted leaves a whole revision or none.
6. An import that creates a store never loses anything that was in my files, unless they look like what an interrupted import left, as README.md warns.
7. The least clearance that I'm shown is never more than the true one anywhere in its row, nor a whole centimetre less than the true least.
8. Every short place is in a listed breach, no other place is, and exit code 0 means there's none.
9. Heights are never taken for elevations, nor elevations for heights.
10. A span's `was_cm` is the `least_cm` that I get for that span with `-r N` and the same options.
11. A later version of the program can use any store that an earlier one could. It reads back the same samples, reports the damage that the earlier one did, and gives the same vertices for the same samples and tolerance.

## Other rules
### Surveys and line files
- A number has at most 18 digits, not counting leading zeros. Distances and elevations may be negative, and a tolerance may be 0.
- A survey needs at least one sample. One whose distances repeat or go back is refused, and not sorted.
- A survey may begin with the header `distance_cm,elevation_cm` or `distance,elevation`. Any other header is refused, since it may mean other units.
- In both kinds of file, a header may be in any case. Blank lines and spaces around a number are ignored, and quotes aren't accepted.
- The message for a line file with a missing or unknown header gives both headers. One with nothing in it is refused for having too few supports.
- A line file's first fault is the one that's reported, even if a negative height or the other header comes later. The other header is blamed on the line where it first appears, and a span that's too long on the support that ends it.

### Commands
- A path's name is any text that isn't blank and has no control characters. Names are compared exactly, so `Ridge` and `ridge` are two paths.
- A store spelled `db/.`, `db/./.` or `db//.` is the store `db`, and messages call it that.
- Every import makes a new revision, even if its samples are the same as the last one's. Nothing removes a revision.
- Only raw samples are stored. A simplified profile is worked out each time that it's asked for.
- `clearance` loads its revisions before it reads the line file, so a missing or damaged revision is reported ahead of a bad line. `--since` may name any revision, even the checked one or a later one.
- A revision covers the distances from its first sample to its last, both included. So with elevations, one with a single sample gives a `was_cm` for a breach at just that distance.
- The top of a support that's given by its height may be at an elevation of more than 18 digits.
- `check` exits with 3 if any revision is damaged, and with 2 if it only met files that it couldn't read.

### The store's folder
- A damaged file of samples affects only its own revision. A damaged catalog stops every command, and is left as it is, until the folder is restored from a backup.
- If `catalog.0` and `catalog.1` are there but don't read as a catalog, they may still be my own files, so that message also says that this is either a damaged store or no store.
- If the disk refuses part of a new catalog, the import exits with 2 and saves nothing else.
- Stet's log keeps a few more names for itself. It won't create a store beside `store~`, `catalog~.0`, `catalog~.1`, `from/catalog.0` or `from/store/begun`, and the import exits with 2. When it recovers from a crash, it may write `catalog.torn`.
- A catalog counts as damaged if revisions/ has a receipt (an empty `.stored` file) for a revision that it doesn't list, or any file of samples beyond the one that the next import would write. So restore a backup into an empty folder. Files with other names are ignored.
- That next file of samples, with no receipt, is taken for an interrupted import, and the next import replaces it. A revision has no receipt if its import was killed or exited with 4, or was by the first version. So the loss of such a revision from the very end of the catalog can go unnoticed.
- A store is private to its creator: only they can read its catalog, which every command needs, unless they change the files' permissions. The files of samples get the usual permissions.

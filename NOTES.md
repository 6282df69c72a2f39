# Notes

## Open questions about the spec
- **Does "keeps only the vertices that it needs" mean the fewest possible?** Here it means that no vertex can be left out. The search also aims for the fewest, but doesn't always find them, because an exact search would have to try every height at every sample.
- **Is a simplified profile stored?** Here only the raw samples are. A simplified version is worked out from them when it's asked for, at any tolerance.

## Rules that must always hold
1. At every surveyed distance, the simplified profile, interpolated with rounding up, is never below the ground.
2. Nor is it ever above the ground by more than the tolerance.
3. A simplified profile keeps the first and last samples exactly.
4. A simplified profile has no vertex that it could do without, and none is raised without need.
5. A revision reads back as the samples that I imported. If its files are damaged, I get an error and never other samples.
6. Adding a revision never changes what an earlier one returns.
7. A revision that I've been told of, or have seen, survives a crash or a power cut. An import that's interrupted leaves a whole revision or none.

# Reviews

## 2027-01-07, at e7661b0
**No bug found.**

### What I tried
All of it was run on the built program.
- **Answers.** 8,400 random `clearance` commands agreed with a separate model that looks at every centimetre. They mixed heights and elevations, ties, 18-digit numbers and every option. So did 600 spans of up to 100,000,000 cm, with a model that bisects. On 2,100 pairs of surveys, `show` and `diff` were exact, and the simplified profile kept the spec's rules.
- **Input.** Both headers, repeated and mixed headers, CR and CR LF, a byte order mark, odd numbers, names and options, links, pipes, and `show` piped into `import`.
- **The store.** 40 imports at once, 600 imports sent a kill at a random moment, 3,000 revisions, writes that hit a file size limit, a full standard output, one store inside another, and a store that was added to and moved during a `clearance`. Each kind of file was also cut short, altered and removed, in about 500 ways. No command gave other samples, and no revision that had been reported was lost without an error. I didn't try a real power cut, or a second user.
- **Size.** A million samples, in 23 shapes, two spacings and ten tolerances, each simplified within about 2 s. `clearance` took 1 to 4 s with no options. With every option it was slower than README.md says: 7 to 13 s for one span ("about 5 s"), and up to 43 s for a million spans ("up to 30 s").

### For the owner to decide
These may be deliberate, but could hurt a user. The worst is first.
1. **A last revision with no receipt can vanish unnoticed,** as NOTES.md says. I imported revision 4, removed its receipt, and put back the catalog from before it. `check` said ok, `show` gave revision 3 as the latest, and the next import became revision 4 and replaced its samples. Of the 600 imports above, 21 were stored with no receipt, and later commands don't make one. It also takes an old or damaged catalog. Is that rare enough?
2. **A line file that was cut off can pass.** Over README.md's hill, the heights `0,50,0` `10,50,0` exit with 0, whatever rows were lost after them. It needs a sag of 0 in the last row that's left, which every row of a radio link may have. Only `to_cm` shows it. README.md warns of this for surveys alone. Should it for lines too?
3. **A diff can show a rise as 0.** From `0,0` `10,1` to `0,0` `1,1` `10,1`, the ground at 1 rose by 0.9 cm, and `rise_cm` is 0. NOTES.md allows that, though elsewhere the program rounds toward safety. Should a rise round up?
4. **A folder with other things in it is a poor place for a new store.** If it has a folder called `revisions`, even with only `notes.txt` in it, `import` and `list` exit with 3 and say "the catalog is damaged", though there never was one. If it has a file called `catalog.end`, the first import overwrites that without warning. Should README.md ask for a new or empty folder?
5. **A backup made of hard links (`cp -al`) isn't separate.** An import into either copy changes the catalog of both, and `check` on the other then reports a damaged revision. A store whose `revisions` or `catalog.0` is a symbolic link to somewhere outside it is refused, with exit code 2. Should README.md's advice on backups say so?

## 2027-01-07, at 72cd10b
A second review, which looked where the one above didn't. **One bug found.**

### Bug: simplifying regular ridges or terraces takes minutes
**Input.** Ridges that are 160 cm high and 30 m apart, with a sample at every metre:

    awk 'BEGIN { for (i = 0; i <= 240000; i++) { r = i % 30; print i * 100 "," (r < 20 ? r * 8 : (30 - r) * 16) } }' > ridges.csv
    profiles db import ridges ridges.csv
    profiles db show ridges --tolerance 100

**The right answer** is the simplified profile in under a second. README.md says that a million samples take "under 2 s to simplify", and with `--tolerance 50` this survey takes 0.15 s, for the same number of vertices. README.md does warn that "a contrived survey" can take quadratic time, but its example runs for billions of kilometres. Here the distances, the elevations and the tolerance are all ordinary.

**What the program did.** It took 3 minutes, and printed nothing until then. The time grows with the square of the size, and every `show` pays it again.

| Last `i` | 15,000 | 30,000 | 60,000 | 120,000 | 240,000 | 999,990 |
|-|-|-|-|-|-|-|
| Time | 0.6 s | 2.6 s | 13 s | 42 s | 179 s | stopped after 500 s |

Terraces do it too. These 100,000 samples take 28 s with `--tolerance 20`, and 0.04 s with `--tolerance 10`:

    awk 'BEGIN { for (i = 0; i < 100000; i++) { r = i % 25; print i * 100 "," int(i / 25) * 140 + (r > 5 ? (r - 5) * 7 : 0) } }'

**How likely it is.** I only saw it on ground that repeats exactly, as a designed or generated profile may, and at some tolerances. With a centimetre of noise, the ridges take 0.7 s. It also depends on where the survey ends: the ridges are quick if the last `i` is 99,999. In a separate model that counts the simplifier's steps, about 1 in 140 of 147,000 regular ridges and terraces with round sizes and tolerances was affected.

### What else I tried
All of it was run on the built program, and none of it showed a bug.
- **A failing disk.** 1,027 runs of `import`, `show` and `check` under strace, with an I/O error at each file call of 14 kinds, and a full disk or a kill at each one that writes or syncs. The stores were new, in use, or had a torn catalog. The exit code always agreed with what was stored, no earlier revision changed, and the next import worked.
- **Streams.** Closed and non-blocking standard streams, a terminal, a connection that was reset in the middle of a number, and four signals during a read. No part of a survey was stored. Input, output and the lock were each held up for 130 s, and the command then finished.
- **Folders and names.** Read-only stores, a catalog whose permissions were changed, about 20 ways to spell the store's folder, and 26 odd names for a path, one of 131,000 characters. A store spelled `db/.` is refused with exit code 2, though `.` and `db/./` work.
- **Size.** 40 million samples imported in 5 s, with 2.2 GB of memory, and read back exactly. Diffs of a million samples at multiples of large powers of 2 took under a second.
- **Known answers.** 1,500 surveys that were built just under a known line. See the question below.

I didn't try a real power cut, or a second user.

### For the owner to decide
The five questions above are still open.

6. **A long, noisy survey can keep two and a half times the vertices that would do.** NOTES.md says that they needn't be the fewest, but README.md says "near the fewest possible", and only warns of short surveys. The survey below is 20 straight slopes, less up to 100 cm of noise, so their 21 corners would do for `--tolerance 100`. The program keeps 53. Of the 1,500 surveys, at least half kept no more than their known line has, and the worst kept 70 for 27. Is that near enough?

       awk 'BEGIN { s = 1; for (i = 0; i <= 10000; i++) { r = i % 1000; s = s * 16807 % 2147483647; print i * 100 "," (r < 500 ? r : 1000 - r) * 5 - (i % 10000 ? s % 101 : 0) } }'

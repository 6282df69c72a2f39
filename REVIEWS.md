# Reviews

## 2027-01-07, at e7661b0
**No bug found.**

### What I tried
All of it was run on the built program.
- **Answers.** 8,400 random `clearance` commands agreed with a separate model that looks at every centimetre. They mixed heights and elevations, ties, 18-digit numbers and every option. So did 600 spans of up to 100,000,000 cm, with a model that bisects. On 2,100 pairs of surveys, `show` and `diff` were exact, and the simplified profile kept the spec's rules.
- **Input.** Both headers, repeated and mixed headers, CR and CR LF, a byte order mark, odd numbers, names and options, links, pipes, and `show` piped into `import`.
- **The store.** 40 imports at once, 600 imports sent a kill at a random moment, 3,000 revisions, writes that hit a file size limit, a full standard output, one store inside another, and a store that was added to and moved during a `clearance`. Each kind of file was also cut short, altered and removed, in about 500 ways. No command gave other samples, and no revision that had been reported was lost without an error. I didn't try a real power cut, or a second user.
- **Size.** A million samples, in 23 shapes, two spacings and ten tolerances, each simplified within about 2 s. `clearance` took 1 to 4 s with no options. With every option it was slower than README.md says: 7 to 13 s for one span ("about 5 s"), and up to 43 s for a million spans ("up to 30 s").

### For the owner to decide
These may be deliberate, but could hurt a user. The worst is first.
1. **A last revision with no receipt can vanish unnoticed,** as NOTES.md says. I imported revision 4, removed its receipt, and put back the catalog from before it. `check` said ok, `show` gave revision 3 as the latest, and the next import became revision 4 and replaced its samples. Of the 600 imports above, 21 were stored with no receipt, and later commands don't make one. It also takes an old or damaged catalog. Is that rare enough?
2. **A line file that was cut off can pass.** Over README.md's hill, the heights `0,50,0` `10,50,0` exit with 0, whatever rows were lost after them. It needs a sag of 0 in the last row that's left, which every row of a radio link may have. Only `to_cm` shows it. README.md warns of this for surveys alone. Should it for lines too?
3. **A diff can show a rise as 0.** From `0,0` `10,1` to `0,0` `1,1` `10,1`, the ground at 1 rose by 0.9 cm, and `rise_cm` is 0. NOTES.md allows that, though elsewhere the program rounds toward safety. Should a rise round up?
4. **A folder with other things in it is a poor place for a new store.** If it has a folder called `revisions`, even with only `notes.txt` in it, `import` and `list` exit with 3 and say "the catalog is damaged", though there never was one. If it has a file called `catalog.end`, the first import overwrites that without warning. Should README.md ask for a new or empty folder?
5. **A backup made of hard links (`cp -al`) isn't separate.** An import into either copy changes the catalog of both, and `check` on the other then reports a damaged revision. A store whose `revisions` or `catalog.0` is a symbolic link to somewhere outside it is refused, with exit code 2. Should README.md's advice on backups say so?

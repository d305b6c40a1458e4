# Reviews

## 2027-01-09, after `--favor` was added
**No bug was found.**

### What was tried
All of it was on the built program.
- 2,500 random records with random what-ifs, some across the date line or the equator, against a separate
  model in Python. The runs used, stand-ins, shares, means, family counts, spread, scatter, marks and exit
  codes all matched. Shuffling the options changed nothing. The model took the groups from the program.
- Feeds that hang, drip, break off, redirect, fail TLS or DNS, or send odd JSON or 16 MB of it. The draft
  was on time. Where a record was saved, it had no address, and the replays that were compared matched.
- A paused terminal as standard error, with 200 feeds failing TLS. The draft was on time, though the
  command took 2 s more to exit.
- Signals, a process that's stopped until after the cutoff, two commands saving to one name, a center's
  file that's replaced while in use, and the largest values of the rules.
- Records that are cut short, doubled, piped or reached through a link, and odd names for `--out` and
  `--favor`.
- Replays of 2,000 models in rings, lines and scatters, with narrow limits for agreeing. None took 9 s.

### For the owner to decide
Each of these was seen, and could hurt a forecaster, but may be what you want. README.md or NOTES.md
allows for all but the last. The storm is at 20N 60W, and positions are at hour 120. Unless it says
otherwise, each model is its own family, and the rules are the defaults.

1. **One light model can hide an even split.** Put two models of weight 10 at 38N 67W, two at 38N 53W, and
   one of weight 1 at 38N 60W. The draft gives 38N 60W with no SPLIT, though 40 parts in 41 of the weight
   are 600 km from there. Only the spread and scatter show it. Without the light model it's a SPLIT.
   A light branch is hidden in the same way: try weights 6 and 6 at 38N 66W, 1 and 1 at 38N 54W, and 1
   between them.
2. **Favoring a second model can cancel the favoring of the first, and the draft doesn't say so.** In a
   family of four, `--favor A1` gives A1 half. With `--favor A1 --favor A2` all four get a quarter, as if
   none were favored, yet both accounts say "It's favored." This is the open question in NOTES.md.
3. **The first 12 hours of a new run push out a whole older one.** With two families, if one has published
   only that much by the cutoff, there's NO POSITION at hours 24 to 120. Its account says that it ends at
   hour 12, but not that an older run was on hand.
4. **A corrected run is ignored unless it's longer, and the draft doesn't mention it.** A model's whole run
   had 38N 80W at 14:00, and 38N 60W at 14:30, like the others. The draft for 15:00 has the first, and a
   SPLIT.
5. **A fault after the last hour that's wanted costs the whole run.** One that's sound up to hour 120, and
   has its next point at hour 168, is refused for the gap.
6. **Models on one heading are averaged however far apart they are.** 26N 60W and 44N 60W give 35N 60W,
   which is 1,001 km from each, with no warning but the spread and scatter.
7. **Feeds that hang can shut out sound ones.** With a hard limit of 1,024 open files and 400 models that
   hang, two sound models that were listed last gave no position. The draft does give the cause.
8. **A run that's on its way at the cutoff can be called unpublished,** if an earlier request got a 404.
9. **Rounding can decide a split,** as in the case in NOTES.md, where a family's third model makes one.
10. **An option that takes one value can be given twice, and the last wins without a word.** So
    `--cutoff A --cutoff B` and `--cutoff B --cutoff A` give different replays, though rule 18 in NOTES.md
    says that the options' order makes no difference. That's usual for a command, and the draft shows which
    cutoff it used, so it isn't counted as a bug. Either the rule could allow for it, or it could be refused.

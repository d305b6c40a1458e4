# Reviews
The owner has decided the cases below. Cases 5, 10, 12, 14 and 15 are fixed, and the others stay as they are.

## 2027-01-09, after `--favor` was added
**No bug was found.**

### What was tried
All of it was on the built program.
- 2,500 random records with random what-ifs, some across the date line or the equator, against a separate
  model in Python. The runs used, stand-ins, shares, means, family counts, spread, scatter, marks and exit
  codes all matched. Shuffling the options changed nothing. The model took the groups from the program.
- Feeds that hang, drip, break off, redirect, fail TLS or DNS, or send odd JSON or 16 MB of it. The draft
  was on time. Where a record was saved, it had no address, and the replays that were compared matched.
- A paused terminal as standard error, with 200 feeds failing TLS. The draft was on time, though the
  command took 2 s more to exit.
- Signals, a process that's stopped until after the cutoff, two commands saving to one name, a center's
  file that's replaced while in use, and the largest values of the rules.
- Records that are cut short, doubled, piped or reached through a link, and odd names for `--out` and
  `--favor`.
- Replays of 2,000 models in rings, lines and scatters, with narrow limits for agreeing. None took 9 s.

### For the owner to decide
Each of these was seen, and could hurt a forecaster, but may be what you want. README.md or NOTES.md
allows for all but the last. The storm is at 20N 60W, and positions are at hour 120. Unless it says
otherwise, each model is its own family, and the rules are the defaults.

1. **One light model can hide an even split.** Put two models of weight 10 at 38N 67W, two at 38N 53W, and
   one of weight 1 at 38N 60W. The draft gives 38N 60W with no SPLIT, though 40 parts in 41 of the weight
   are 600 km from there. Only the spread and scatter show it. Without the light model it's a SPLIT.
   A light branch is hidden in the same way: try weights 6 and 6 at 38N 66W, 1 and 1 at 38N 54W, and 1
   between them.
2. **Favoring a second model can cancel the favoring of the first, and the draft doesn't say so.** In a
   family of four, `--favor A1` gives A1 half. With `--favor A1 --favor A2` all four get a quarter, as if
   none were favored, yet both accounts say "It's favored." This is the open question in NOTES.md.
3. **The first 12 hours of a new run push out a whole older one.** With two families, if one has published
   only that much by the cutoff, there's NO POSITION at hours 24 to 120. Its account says that it ends at
   hour 12, but not that an older run was on hand.
4. **A corrected run is ignored unless it's longer, and the draft doesn't mention it.** A model's whole run
   had 38N 80W at 14:00, and 38N 60W at 14:30, like the others. The draft for 15:00 has the first, and a
   SPLIT.
5. **A fault after the last hour that's wanted costs the whole run.** One that's sound up to hour 120, and
   has its next point at hour 168, is refused for the gap.
6. **Models on one heading are averaged however far apart they are.** 26N 60W and 44N 60W give 35N 60W,
   which is 1,001 km from each, with no warning but the spread and scatter.
7. **Feeds that hang can shut out sound ones.** With a hard limit of 1,024 open files and 400 models that
   hang, two sound models that were listed last gave no position. The draft does give the cause.
8. **A run that's on its way at the cutoff can be called unpublished,** if an earlier request got a 404.
9. **Rounding can decide a split,** as in the case in NOTES.md, where a family's third model makes one.
10. **An option that takes one value can be given twice, and the last wins without a word.** So
    `--cutoff A --cutoff B` and `--cutoff B --cutoff A` give different replays, though rule 18 in NOTES.md
    says that the options' order makes no difference. That's usual for a command, and the draft shows which
    cutoff it used, so it isn't counted as a bug. Either the rule could allow for it, or it could be refused.

## 2027-01-09, a second look, where the review above didn't
**No bug was found.**

### What was tried
All of it was on the built program.
- 3,000 random sets of models, each replayed with its families shuffled, and mirrored into the opposite
  hemispheres. The groups never changed. The text's positions, headings and names matched the JSON.
- HTTPS feeds that work, up to 300 at once, and 150 separate servers. The TLS helper killed or stopped
  during a run. Two minutes of asking every second, with no growth in memory or open files.
- Ordinary servers' habits: chunks, HTTP/1.0, early hints, a byte order mark, extra fields, times with
  offsets, a rate limit, and addresses with a query or a last slash. With 200 feeds of 12 MB each, the
  draft was 0.3 s after the cutoff, though it took 3.5 GB and 22 new runs hadn't come.
- Standard streams that are closed, full or sent to one file, `nohup`, a center's file from a pipe, and a
  limit on file size. A folder for `--out` and `--record` that's made, replaced or relinked during the wait.
- Empty `stand_in_ages`, the ways to write a time, and a model's name that begins with a dash.

### For the owner to decide
Each of these was seen, and could hurt a forecaster, but breaks no rule in README.md or NOTES.md. The
numbers and the setting carry on from the list above.

11. **One stray ensemble member counts as a second independent family.** Put A (weight 10) at 38N 70W, and
    B (10) at 38N 50W. Of a family of 50 (weight 1), put one member with A and the rest with B. A's group
    gets a position, though A has 500 parts in 501 of its weight. The larger an ensemble, the likelier it
    is to lend a member to every group.
12. **A new run that starts far from the storm is used without a word.** With `hours` of 12, A goes from
    20N 60W to 21N 60W, and B from 20N 57.2W to 21N 57.2W. Both go due north, but the draft has SPLIT and NO
    POSITION. B's account is just "new run", though it began 293 km from the observed position. The draft
    only gives that distance for a stand-in.
13. **Two models that agree can be said to head different ways.** With the storm at 40N 70W, put A at 41N
    68W and B at 42N 50W, with equal weights. Their headings are 19.9° apart, so they agree, but their mean
    in degrees is outside both headings. The draft has SPLIT and NO POSITION. From 30N 70W, so do 32N 69W
    and 65N 9W, which are 5.5° apart and both shown as NNE. It's rare: once in the 3,000 random sets.
14. **One request that stalls near the cutoff costs a run that's published.** No second request is made
    until `timeout_seconds` is up. With 25 s to go, a feed left its first request unanswered and would have
    answered any other. Its older run stood in, and the draft gave the cause.
15. **Asking for late runs can use up a server's rate limit.** The requests go out in bursts, and
    `Retry-After` is ignored. One server had 24 models and allowed 10 requests a second. The first 12 were
    late, and the rest were published throughout. With `poll_seconds` of 2, none of those 12 new runs was had
    in a minute. With the default, 11 and 12 were had in two tries of five minutes. The draft gives the 429.
16. **Many models and many hours together make a late draft.** The work begins when waiting ends. Replays
    took 3 s for 1,000 models at 60 hours, 14 s at 240 hours, and 28 s for 2,000 at 120. README.md times
    many models and many hours, but not both.
17. **A whole file can be refused over HTTPS that would be taken over HTTP,** if the server gives no length
    and just drops the connection at the end. That's the safe choice, but the draft's reason says to "set
    Request.allow_close_delimited", which a forecaster can't do.

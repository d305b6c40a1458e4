# Notes

## Open questions about the spec
None.

## Rules that must always hold
1. Each model contributes at most one copy of one run: of its newest sound run, the first copy that
   reaches the last hour, or else the first of the longest that came in time.
2. Related models together never count for more than their family's weight, however many are favored.
3. At least `min_families` independent families agree with every position that's given.
4. A forecast that arrives after the cutoff never changes the issued draft, and nor does a longer copy.
5. Waiting ends at the cutoff and the draft comes out, whatever the feeds do, and whether or not
   anyone reads standard error.
6. An older run only stands in after it's moved to the observed position, and the draft says so, and
   why. A new run isn't moved, and the draft says if it starts over 100 km from there.
7. Groups of models that head different ways are never averaged together. A chain of agreeing models
   joins all of a group, without going outside it.
8. Models with at least four fifths of a group's weight agree with the position that's given for it.
   Shares are rounded down to millionths, so each model that agrees is allowed one millionth more.
9. Dividing a group never loses a model, counts one twice, or gives a family more weight.
10. Two groups are only apart if some of their models don't agree, or if together they'd break rule 8.
11. A group's position is the mean of its own models, by their rounded shares.
12. The draft has an outlook for each hour that was asked for.
13. A plain replay gives, byte for byte, the draft that was issued, in text or JSON, whatever the feeds
    did.
14. A what-if is always marked, and keeps every rule that a draft keeps. Any replay with `--favor` is one.
15. Nothing that came from a model that's set aside, or after a replay's cutoff, changes that replay's
    draft.
16. The record is saved after the draft goes out, or fails to, and never delays or changes it. It never
    replaces a file, and has no feed's address.
17. Favoring a model never changes which runs are used, or the share of a model in another family.
18. The order of the options never changes a draft, and nor does favoring a model twice.
19. A point that's dropped after a fault never affects a position.
20. At most two requests for one run are open at once, and none for a wanted run is given up before
    `timeout_seconds` or the cutoff.
21. A run that's turned away doesn't keep losing to runs that are answered, and a server that turns nothing
    away is asked at the usual pace.

## Other rules
- Since means are by the rounded shares, rounding can tip a mean to the next thousandth of a degree,
  and so past a model that's within some 100 m of the limit for agreeing. With the storm seen at 20N 60W,
  put family a (weight 1) at 21.5N 60W, b (1) at 20.1N 60W and c (2) at 18.603N 60W. They're one group
  if a has two models there, but a SPLIT if it has three.
- A family's weight is relative to the other families that are present. When one is missing, the
  others keep their weights and their percentages rise.
- Too few families is fewer than two, unless the center asks for more. The same minimum holds for
  each group when the models split.
- A split hour has no overall position. Each group gets its own.
- An older run counts as much as a new one, and is marked.
- Each model's tracks come from an HTTP feed of JSON files.
- A run has arrived when its last byte has. The cutoff's own instant is in time.
- A run that's refused is asked for again.
- The pause before asking again counts from when a request for that run last began or ended, and is at
  least 250 ms.
- Only status 429 counts as being turned away. Feeds share a server if they have the same host and port.
- The full backoff for a run that's turned away is `poll_seconds`, or 15 s if that's more. Its pauses grow
  until they're between half of that and all of it.
- Answered runs stop giving way once twice the full backoff has gone by in which no run on their server began
  or stopped being turned away. So a feed that always gives 429 can delay others on its server, but can't shut
  them out. Like any pause, this wait and the backoff shorten to half of the time that's left.
- The reason for passing over a run is from its last request that ended by the cutoff. So a run that's
  still on its way then may be called unpublished.
- A run is refused if it names another model, storm or start, if its hours don't rise, if it doesn't
  cover both the observed time and the first forecast hour, or if moving it would pass a pole.
- If a run's points are refused and have several faults, the reason is a point off the map, or else hours
  that don't rise, or else the first gap or too fast a step. But a run that's sound up to the last of `hours`
  is never refused for a fault that only cuts it short, so its reason is whatever else is wrong.
- An older run is moved by the same degrees of latitude and longitude at every hour.
- Positions between a run's points are interpolated. A run that ends early drops out, and isn't
  extended or filled in from another run.
- At each hour, a family's weight is divided equally among its models that have a position then, unless
  one of them is favored. That one gets half, and the others divide the other half. Alone, it gets it all.
- A favored model never has a smaller share than it would if none were favored.
- If several names for `--favor` would be refused, the message has the one that sorts first.
- Groups are worked out afresh for each hour and numbered by weight, so group 1 at one hour needn't
  be group 1 at the next. A lone model that goes its own way is a group, with no position.
- A model within `split_km` of the observed position has no heading, so it agrees only with models
  near it. One that's only faster or slower along the same heading agrees with the others. But a
  cut goes by distance, so they may end up in two groups whose other models don't all agree.
- A chain may hide a light branch, or two close ones, and no warning names the models that disagree.
- An `--out` whose folder is missing isn't refused at the start. The draft is printed, with exit code
  3, since that loses no draft.
- The models' names settle a tie between two cuts, and which way around the Earth to average a group
  that spans over 180° of longitude.
- Names are letters, digits, - and _. No two models, or two families, may have the same name, even
  in different capitals.
- Hours go up to 8,760, and positions are kept to a thousandth of a degree.
- A message is dropped, or cut short, if standard error has no room for it, as on a paused terminal.
  The exception is a standard error that the system won't open a second time, which is waited for.
- Redirects aren't followed, and a feed's file may be up to 16 MB.
- A `--record` whose folder is missing or closed isn't refused at the start. The draft goes out, and the
  exit code is 3, even if no hour has a position.
- `--record` and `--out` have the same name if they lead to the same place, as `a` and `./a` do.
- A reason is a repeat if it has the same words as that run's last one. A run that's held but short is
  still wanted, so a failure to get more of it is in the record, though it's in no draft.
- A record has each point to a thousandth of a degree, and nothing else that was in the feed's file. It
  has no point that was dropped after a fault.
- As in the center's file, an unknown or repeated field makes a record unreadable. So do a `time` that
  isn't on the hour and an `observed` that's off the map. A null `points` or `reason` counts as absent.
- Malformed `points` cost only that reply, as a feed's would. But a reply that gets a record refused
  does so even if it's late or its model is set aside.
- A record that was saved before drafts had the note on a far start gains it in a replay. That's the one
  exception to rule 13.
- A character in a reason that isn't safe to print, such as a line break, is shown as U+FFFD.

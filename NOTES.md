# Notes

## Open questions about the spec
None.

## Rules that must always hold
1. Each model contributes at most one copy of one run: of its newest sound run, the first copy that
   reaches the last hour, or else the first of the longest that came in time.
2. Related models together never count for more than their family's weight, however many are favored and
   whatever groups they're in.
3. At least `min_families` independent families agree with every position that's given.
4. Nothing that arrives after the cutoff changes a draft, live or in a replay, even if it's a longer copy
   of a run. Nor does anything from a model that's set aside.
5. Waiting ends at the cutoff and the draft comes out, whatever the feeds do, and whether or not
   anyone reads standard error. It has an outlook for each hour that was asked for.
6. An older run only stands in after it's moved to the observed position, and the draft says so, and
   why. A new run isn't moved, and the draft says if it starts over 100 km from there.
7. A point that's dropped after a fault never affects a position.
8. Groups of models that head different ways are never averaged together. A chain of agreeing models
   joins all of a group, without going outside it. Dividing a group never loses a model or counts one twice.
9. A group's position is the mean of its own models, by their rounded shares, and models with at least
   four fifths of its weight agree with it. Shares are rounded down to millionths, so each model that agrees
   is allowed one millionth more.
10. Two groups are only apart if some of their models don't agree, or if together they'd break rule 9.
11. A plain replay gives, byte for byte, the draft that was issued, in text or JSON, whatever the feeds
    did. The one exception is a record from before drafts had the note on a far start, which gains that note.
12. A what-if is always marked, and keeps every rule that a draft keeps. Any replay with `--favor` is one.
13. The record is saved after the draft goes out, or fails to, and never delays or changes it. It never
    replaces a file, and has no feed's address.
14. Favoring a model never changes which runs are used, or the share of a model in another family.
15. The order of the options never changes a draft, and nor does favoring a model twice.
16. At most two requests for one run are open at once, and none for a wanted run is given up before
    `timeout_seconds` or the cutoff.
17. A run that's turned away doesn't keep losing to runs that are answered, and a server that turns nothing
    away is asked at the usual pace.

## Other rules
### Asking the feeds
- A run has arrived when its last byte has. The cutoff's own instant is in time.
- A run that's refused is asked for again.
- The pause before asking again counts from when a request for that run last began or ended, and is at
  least 250 ms.
- Feeds share a server if they have the same host and port.
- The full backoff for a run that's turned away is `poll_seconds`, or 15 s if that's more. Its pauses grow
  until they're between half of that and all of it.
- Answered runs stop giving way once twice the full backoff has gone by in which no run on their server began
  or stopped being turned away, so a feed that always gives 429 can't shut them out. Like any pause, this wait
  and the backoff shorten to half of the time that's left.
- Redirects aren't followed, and a feed's file may be up to 16 MB.

### Checking and using a run
- A run is refused if it names another model, storm or start, if it doesn't cover the observed time, or if
  moving it would pass a pole.
- If a run's points are refused and have several faults, the reason is a point off the map, or else hours
  that don't rise, or else the first gap or too fast a step. But a run that's sound up to the last of `hours`
  is never refused for a fault that only cuts it short, so its reason is whatever else is wrong.
- The reason for passing over a run is from its last request that ended by the cutoff. So a run that's
  still on its way then may be called unpublished.
- A run that ends early drops out, and isn't filled in from another run.
- An older run counts as much as a new one.
- Hours go up to 8,760, and positions are kept to a thousandth of a degree.

### Weights and groups
- A family's weight is relative to the other families that are present. When one is missing, the
  others keep their weights and their percentages rise.
- Groups are numbered by weight at each hour, so group 1 at one hour needn't be group 1 at the next. A lone
  model that goes its own way is a group, with no position.
- A model within `split_km` of the observed position has no heading, so it agrees only with models
  near it. One that's only faster or slower along the same heading agrees with the others. But a
  cut goes by distance, so they may end up in two groups whose other models don't all agree.
- No warning names the models that disagree with their group's position.
- The models' names settle a tie between two cuts, and which way around the Earth to average a group
  that spans over 180° of longitude.
- Since means are by the rounded shares, rounding can tip a mean to the next thousandth of a degree,
  and so past a model that's within some 100 m of the limit for agreeing. With the storm seen at 20N 60W,
  put family a (weight 1) at 21.5N 60W, b (1) at 20.1N 60W and c (2) at 18.603N 60W. They're one group
  if a has two models there, but a SPLIT if it has three.

### Names, files and messages
- Names are letters, digits, - and _. No two models, or two families, may have the same name, even
  in different capitals.
- If several names for `--favor` would be refused, the message has the one that sorts first.
- An `--out` or a `--record` whose folder is missing isn't refused at the start, since that loses no draft,
  and nor is a `--record` whose folder is closed. The exit code is then 3, even if no hour has a position.
- `--record` and `--out` have the same name if they lead to the same place, as `a` and `./a` do.
- A message is dropped, or cut short, if standard error has no room for it, as on a paused terminal.
  The exception is a standard error that the system won't open a second time, which is waited for.
- A character in a reason that isn't safe to print, such as a line break, is shown as U+FFFD.

### Records
- A reason is a repeat if it has the same words as that run's last one. A run that's held but short is
  still wanted, so a failure to get more of it is in the record, though it's in no draft.
- A record has each point to a thousandth of a degree, and nothing else that was in the feed's file. It
  has no point that was dropped after a fault.
- As in the center's file, an unknown or repeated field makes a record unreadable. So do a `time` that
  isn't on the hour and an `observed` that's off the map. A null `points` or `reason` counts as absent.
- Malformed `points` cost only that reply, as a feed's would. But a reply that gets a record refused
  does so even if it's late or its model is set aside.

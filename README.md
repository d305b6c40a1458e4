# The Track by Advisory Time

`advisory` drafts a storm's combined track by a fixed cutoff. It asks every model's feed at once,
checks what comes, and moves an older run to the storm's observed position where the new one is late
or unsound. It balances related models, separates groups that head different ways, and prints the
spread at each hour and the reason for every substitution.

## Try it
This builds the program, and runs it for five seconds against the demo's invented feeds, which stop
after a minute. If you move the program, keep the TLS helper from tmp/ beside it.

    stet build
    python3 demo/feeds.py &
    tmp/main demo/center.json --storm AL09 --time 2027-09-14T12:00:00Z --lat 24.5 --lon -71.2 \
      --cutoff "$(date -u -d '+5 seconds' +%FT%TZ)"

Part of the draft:

    Hour   Spread  Group   Heading  Position        Scatter  Weight  Models
      48   404 km  all     NW       29.21N 77.22W    161 km    100%  ATLAS ATLAS-ENS ATLAS-HR BOREAS* CIRRUS DRIFT*
     120  2105 km  1 of 2  N        40.36N 71.79W    143 km     63%  BOREAS* CIRRUS
                   2 of 2  WNW      none: 1 family        -     38%  ATLAS ATLAS-ENS

    BOREAS* (boreas family, weight 3): the run of 2027-09-14 06:00 stands in.
      It's moved 27 km to the observed position: 0.14° south, 0.22° west.
      The run of 2027-09-14 12:00 wasn't published when last asked for.

*Spread* is the distance between the two models that are farthest apart. *Scatter* is the weighted
mean distance of a group's models from its position, and *Heading* is from the observed position.

A new run isn't moved. If it has the storm over 100 km from the observed position at hour 0, in whole km,
the first note in its account is like "It starts 293 km from the observed position, and isn't moved." In
JSON, its `run` ends with `"miss_km":293`.

`--time` is when the storm was observed and the new runs start. `--json` writes the draft for a
program, and `--out FILE` saves it in a file that mustn't exist yet. Progress goes to standard error.
An option that takes one value is refused if it's given twice, live or in a replay.

| Exit code | Meaning |
|-|-|
| 0 | The draft was issued |
| 1 | It was issued, but no hour has a combined position |
| 2 | No draft: a wrong argument, center's file or record, or the cutoff had passed, or a file to save exists |
| 3 | The draft couldn't be printed, or couldn't be saved and was printed instead, or the record couldn't be saved |

## Records
`--record FILE` also saves what the draft was made from. FILE mustn't exist yet, or be the same as
`--out`. It's saved after the draft goes out, or fails to, so it never delays or changes the draft.

    {"storm": "AL09", "time": "2027-09-14T12:00:00Z", "observed": {"lat": 20, "lon": -60},
     "cutoff": "2027-09-14T15:00:00Z",
     "families": [{"name": "a", "weight": 2, "models": ["A1", "A2"]},
                  {"name": "b", "weight": 1, "models": ["B"]}],
     "rules": {"hours": [24]},
     "replies": [
       {"model": "B", "start": "2027-09-14T12:00:00Z", "arrived": "2027-09-14T14:00:01Z",
        "reason": "wasn't published when last asked for"},
       {"model": "B", "start": "2027-09-14T12:00:00Z", "arrived": "2027-09-14T14:20:00Z",
        "points": [{"hour": 0, "lat": 20, "lon": -60}, {"hour": 24, "lat": 23, "lon": -60}]}]}

`replies` lists what came by the cutoff, in order. Every copy that was ever held has its `points`,
unmoved, and every change in why a wanted run wasn't had has a `reason`. Repeats aren't listed, and
nor are the feeds' addresses. A saved record spells out every rule.

`advisory --replay FILE` gives that draft again at once, byte for byte, with no center's file and no
network, whatever the date. `--json`, `--out` and the exit codes work as usual. A center's file,
`--storm`, `--time`, `--lat`, `--lon` and `--record` are refused beside it.

Replies are taken in the list's order by the usual rules, and those after the cutoff are ignored. Points
are checked as a feed's are, and rules that are left out take their defaults. A record is refused if it
can't be read or breaks a rule of the center's file. So is one with a reply for an unlisted model, for a
start that wouldn't be asked for, or with both or neither of `points` and `reason`.

### What if
These can be combined in a replay:
- `--cutoff TIME` gives the draft as things stood then, with the copies and reasons of that moment. A
  time after the record's cutoff is refused.
- `--without MODEL` and `--without-family FAMILY` set models aside. Both may be repeated, and may
  overlap. Each name has to be exactly as in the record.
- `--favor MODEL` gives a model half of its family's weight. It may be repeated. The name has to be exactly
  as in the record, and the model mustn't be set aside.

A model that's set aside contributes nothing, not even a stand-in, and isn't counted as missing. Its
family's weight goes to the family's other models, and the groups, spread and positions are worked out
afresh. In JSON its `standing` is `set_aside`, with no `run` and an empty `passed_over`.

A favored model gets its half at each hour when it has a position, and the family's other models that
have one divide the other half. If there are none, it keeps the whole weight. At other hours its family is
weighed as usual. A stand-in or a missing model can be favored too. Its account ends with "It's favored.",
and its entry in the JSON's `models` with `"favored":true`.

**A family never gets more than its weight,** so if several of its favored models have a position, they
divide one half between them. If they're at least as many as its others, it's weighed as usual.

If the cutoff is earlier or any model is set aside or favored, the title begins with WHAT-IF in place of
DRAFT, and the JSON ends with `"what_if":true`. Add `--record record.json` to the demo's command, and
then:

    tmp/main --replay record.json --without BOREAS --without-family drift

    WHAT-IF TRACK GUIDANCE for AL09 (times are UTC)
    ...: 4 new, 0 standing in, 1 missing, 2 set aside.
    ...
    BOREAS (boreas family, weight 3): set aside.

Or, to trust ATLAS more than its two relatives:

    tmp/main --replay record.json --favor ATLAS

    WHAT-IF TRACK GUIDANCE for AL09 (times are UTC)
    ...
    ATLAS (atlas family, weight 3): new run.
      It's favored.

## How models are grouped
At each hour, models start in one group if a chain of agreeing models joins them. A group stays whole
if the models that don't agree with its weighted mean position hold at most a fifth of its weight.
Shares are rounded down, so each model that agrees counts for a millionth more in that test.
A group that fails is divided in two, and so are its parts, until each one meets the test. A part that
meets it is then grouped afresh, since its models may have been joined only through another part. The
parts are ordinary groups: every model keeps its share, and each part needs its own families for a
position.

A group gets a position if at least `min_families` families agree with its weighted mean. A family
does if any one of its models in the group does. That's the count in "none: 1 family", and in the
JSON's `families` for every group.

To divide a group, its models are lined up from one end to the other, and cut where the two sides are
tightest, which is where their weighted variance along that line is least. The ends are the model
that's farthest from the mean and the one that's farthest from that model.

Last, two parts are joined again if every model in one agrees with every model in the other, and
together they meet the test. The heaviest go first, and each joins the closest that it can. The order
of the center's file makes no difference.

**A chain can still hide a branch:** a light one, with up to a fifth of the group's weight, or two
that are so close that both agree with the mean between them. So read the spread too.

## The center's file
[demo/center.json](demo/center.json) is an example. It lists families, each with a whole weight from
1 to 1000 and its models. Any of these can go in its `rules`:

| Rule | Default | Meaning |
|-|-|-|
| `hours` | 12, 24, 36, 48, 72, 96, 120 | The hours after `--time` to give guidance for |
| `stand_in_ages` | 6, 12 | How many hours older a run that stands in may be. The newest is preferred |
| `min_families` | 2 | The families that have to agree with a combined position, at least 2 |
| `split_km`, `split_degrees` | 200, 20 | Two positions agree if they're this close, or their headings are |
| `max_miss_km` | 300 | A run is refused if it has the storm farther than this from where it was observed, |
| `max_speed_kmh` | 150 | or moves faster than this, |
| `max_gap_hours` | 24 | or has points farther apart than this |
| `poll_seconds` | 15 | The pause before asking again, which shortens to half of the time that's left |
| `timeout_seconds` | 30 | How long one request may take |

A model publishes each run at `FEED/STORM/YYYYMMDDHH.json`, and answers 404 until then. The hours
count from the run's own start, and longitudes go from -180 to 180.

    {"model": "ATLAS", "storm": "AL09", "start": "2027-09-14T12:00:00Z",
     "points": [{"hour": 0, "lat": 24.5, "lon": -71.2}, {"hour": 12, "lat": 25.4, "lon": -73.0}]}

A gap, too fast a step or a point off the map doesn't refuse a run if its points before the first such
fault reach the last of `hours`, counted from `--time` for a stand-in too. The run then ends at the last
of those points, and is final. Hours that don't rise refuse it wherever they are.

A model may publish a run as it goes. While the run that's held for it, new or older, ends before the
last of `hours`, it's asked for again at the usual pace. A sound copy that reaches further replaces
the held one whole, and any other reply changes nothing in the draft. A copy that reaches the last
hour is final. The draft comes early only when every model's new run is final, so a model that's
always short holds it to the cutoff.

**A newer run beats an older one, however short it is,** since a track may end where the storm dies.
It only has to reach the first of `hours`. So later hours can lose a position that the older run
would have given them.

### Feeds that stall, or have a rate limit
If a request is still unanswered after the usual pause, its run is asked for again. The first request
stays open, and its answer counts if it comes within `timeout_seconds` and by the cutoff. At most two
requests for one run are open at once.

A run that's turned away with status 429 is asked for again within a second, and then after longer pauses,
at scattered times. Meanwhile the runs that the same server has answered give way, so late models can't use
up its limit. Other servers are asked as usual. `Retry-After` is ignored.

## What's proved, and what's tested
The *inbox* is where the program holds the runs that have come, and a draft is made from it alone. The
proofs cover what the inbox keeps, and the values that are worked out from it, in a live run or a replay.
Filling the inbox and wording the draft are mostly only tested, as the second list says.

### Proved
- **One run for each model.** The inbox holds at most one copy of one run for each model. A copy that
  comes in time replaces it exactly when it's of a newer run, or is of the same run and covers more of
  the time up to the last of `hours`. At each hour, each model whose run has a position counts exactly
  once, in one group, at that position.
- **Faults in a track.** The track that's made from a file's points is exactly those before the first gap,
  too fast a step or point off the map, so a point that's dropped is in no track. The points are refused
  exactly when their hours don't rise, or such a fault comes before they reach the last hour that's wanted.
  Working out that hour for a new or older run is only tested. So are reading a point's degrees, telling
  whether they're on the map, and the words of the refusal.
- **Stand-ins.** An older run starts from exactly the observed position. At every later hour it's
  where that run has the storm at the same time, moved by the same degrees. A new run isn't moved.
  Between a track's points the storm moves steadily, and nothing is made up beyond its ends. The
  draft lists every newer run that it passed over.
- **Family weight.** At each hour, a family's weight is divided among those of its models that have a
  position, and they never get more than that, whatever groups they're in. Their shares are equal unless
  one is favored, and each is rounded down to a millionth.
- **Enough families.** A group has a position exactly when `min_families` or more families each have a
  model in it that agrees with its mean. One family alone never gives a position.
- **The position.** It's the mean of the group's own models by their shares, to the nearest thousandth
  of a degree, and is never north, south, east or west of them all. That holds across the date line.
- **Who's together.** A chain of agreeing models within a group joins all of it, so a model that agrees
  with none of the others is never averaged in. Every group meets the *four-fifths test*: models with at
  least four fifths of its weight agree with its mean, allowing each a millionth for rounding. The
  program divides any group that fails, and that always comes to an end.
- **Who's apart.** A chain that meets the test stays one group, and only what fails it is cut. Two
  groups are only left apart if some of their models don't agree, or together they fail the test.
  Joining parts again never brings together two models that don't agree.
- **Rounding.** If the models that agree with a group's mean have four fifths of its weight before their
  shares are rounded, it meets the test. But rounding can move the mean itself, and NOTES.md has a case
  where that causes a split.
- **The draft.** It has guidance for each hour that was asked for, in order, worked out with no clock or
  network. No other draft is handed on to be printed or saved.
- **The cutoff.** The inbox has the cutoff that was asked for, and a run or a failure that's timed after
  it changes nothing there. A feed's reply is timed by reading the clock after it has come.
- **Files.** A file is only ever written by a call that refuses a name that's taken.
- **The record.** The inbox lists each copy that it keeps and each change of reason, in order, and none
  from after the cutoff. The step that saves the record always comes after the draft has gone out, or
  failed to, and is given that draft.
- **What-ifs.** A replay has the record's rules, and the cutoff that was asked for, which is never later
  than the record's. It sets aside exactly the models that were named, or whose families were. Their
  replies change nothing in the inbox, and they're in no group. A replay counts as a what-if exactly
  when its cutoff is earlier, or a model is set aside or favored.
- **Favoring.** A replay favors exactly the models that were named, none of which is set aside, and their
  families are divided as "What if" says. Favoring never changes which runs are used, or the share of a
  model in another family. A favored model never gets less than it would if none were favored.

The proofs don't rule out a crash.

### Only tested
These are tested with a simulated network and clock, and against real feeds.
- **Distances and headings,** and so whether two positions agree. The proofs take those as the program
  works them out. The spread and the scatter are only tested too.
- **Gathering:** asking the feeds, asking again, reading their files, and handing each track to the inbox
  as the right run of the right model. So are getting past a stalled request or a rate limit, having at
  most two requests open for a run, and issuing on time, whatever the feeds do and while standard error is
  unread.
- **Reading the arguments and the center's file.** It's proved that the file lists no family twice, and
  that each model gets the weight of the family that it's listed under. That no two models have one name
  is checked on every run, before any feed is asked.
- **Records:** saving one, checking it, and that a plain replay gives the issued draft byte for byte. So
  is that a replay takes the right things from its record: the observed position, the models, their
  families and weights, and every reply with its own model, run and time of arrival.
- **Grouping:** where a cut goes, and which part joins which. For a group or a part that spans 180° of
  longitude or more, so are its longitude and whether it has to be cut again or left apart.
- **Order:** that the order of the center's file doesn't affect the groups, and that the order of the
  options makes no difference.
- **The text and the JSON,** including the reason for passing over a run, the note on a far start, and the
  marks on a what-if and on a favored model. So is which names a what-if refuses.

### Speed and size
With 200 models on a local server, scattered in every direction, the draft came 0.05 s after the
cutoff, or 0.8 s with guidance for each of 120 hours. With 2,000 it came after 2.2 s, in about 120 MB,
or 190 MB if their feeds all hang.
A record of 2,000 models and 19,000 replies was 11 MB, and took 0.05 s to save and 1 s to replay.
Favoring all of 2,000 models made a replay about a fifth slower.
A server that answered ten requests a second gave the newest runs of 24 models, half of them late, in about
10 s, and of 120 models in 35 s.
Each model can hold two connections for each run that it's asked for, which is six by default. The hard
limit on open files has to allow that many, or feeds that hang can shut out the others.

# The Track by Advisory Time

`advisory` is a command for the forecasters at a cyclone center. They have to publish a storm's expected
track at a fixed time, but the computer models that they rely on finish when they finish. The command
collects the models' forecasts until a *cutoff*, and then prints a *draft*. The draft gives a combined
position for each hour, shows how far the models disagree, and explains what was used of each model.

This page uses a few more words in a fixed way.
- A *run* is one forecast from one model. Each model publishes its runs on a web server, which is its *feed*.
- The *new run* is the one that starts when the storm was observed. That time is hour 0 of the draft.
- If a model's new run is late or unsound, one of its older runs *stands in* for it. The older run is first
  moved to the observed position, by the same degrees of latitude and longitude at every hour.
- A *family* is a set of related models, which tend to be wrong together. Each family has a *weight*, and
  its models share that weight, so a large family can't outvote the others.
- When the models head different ways, they're put in separate *groups*, which are never averaged together.
  The draft calls that a *split*.

## Making a draft
These commands build the program, start the demo's invented feeds, and make a draft with a cutoff five
seconds away. They need Python 3 and GNU `date`. The feeds stop by themselves after a minute.

    stet build
    python3 demo/feeds.py &
    sleep 1
    tmp/main demo/center.json --storm AL09 --time 2027-09-14T12:00:00Z --lat 24.5 --lon -71.2 \
      --cutoff "$(date -u -d '+5 seconds' +%FT%TZ)"

The first argument is [the center's file](#the-centers-file), which lists the models. `--time`, `--lat` and
`--lon` say when and where the storm was observed. The draft is printed, and progress goes to standard
error. If you move the program, keep the TLS helper from tmp/ beside it.

Add `--json` to write the draft for a program, and `--out FILE` to save it in a file that mustn't exist yet.
An option that takes one value is refused if it's given twice.

| Exit code | Meaning |
|-|-|
| 0 | The draft was issued. |
| 1 | It was issued, but no hour has a combined position. |
| 2 | There's no draft. An argument, the center's file or a record was wrong, the cutoff had passed, or a file to save exists. |
| 3 | The draft couldn't be printed, or couldn't be saved and was printed instead, or the record couldn't be saved. |

## Reading a draft
Here are some lines of the demo's draft.

    Hour   Spread  Group   Heading  Position        Scatter  Weight  Models
      48   404 km  all     NW       29.21N 77.22W    161 km    100%  ATLAS ATLAS-ENS ATLAS-HR BOREAS* CIRRUS DRIFT*
     120  2105 km  1 of 2  N        40.36N 71.79W    143 km     63%  BOREAS* CIRRUS
                   2 of 2  WNW      none: 1 family        -     38%  ATLAS ATLAS-ENS

    SPLIT at hours 72, 96, 120: the groups head different ways, and aren't averaged.

    BOREAS* (boreas family, weight 3): the run of 2027-09-14 06:00 stands in.
      It's moved 27 km to the observed position: 0.14° south, 0.22° west.
      The run of 2027-09-14 12:00 wasn't published when last asked for.

At hour 48 the models are one group. By hour 120 they've split, and the second group gets no position,
because all of its models are from one family. A star marks a model whose older run stands in.

- *Spread* is the distance between the two models that are farthest apart.
- *Heading* is the group's direction from the observed position.
- *Position* is the weighted mean of the group's models. Between a run's points, the storm moves steadily.
- *Scatter* is the weighted mean distance of the group's models from that position.
- *Weight* is the group's part of the weight at that hour. A family's weight is divided equally among those
  of its models that have a position then, and each model's part is its *share*.

Below the table, each model has an account, which gives the reason for every newer run that was passed over.
A new run isn't moved. If it has the storm over 100 km from the observed position at hour 0, in whole km,
the first note in its account is like "It starts 293 km from the observed position, and isn't moved." In
JSON, its `run` ends with `"miss_km":293`.

## The center's file
This JSON file lists the families. Each has a whole weight from 1 to 1000, and its models with their feeds.
[demo/center.json](demo/center.json) is a longer example.

    {"families": [
       {"name": "atlas", "weight": 3, "models": [{"name": "ATLAS", "feed": "http://127.0.0.1:8099/ATLAS"}]},
       {"name": "cirrus", "weight": 2, "models": [{"name": "CIRRUS", "feed": "http://127.0.0.1:8099/CIRRUS"}]}],
     "rules": {"hours": [24, 48]}}

Any of these can go in its `rules`.

| Rule | Default | Meaning |
|-|-|-|
| `hours` | 12, 24, 36, 48, 72, 96, 120 | The draft gives guidance for these hours after `--time`. |
| `stand_in_ages` | 6, 12 | A run that's this many hours older may stand in. The newest is preferred. |
| `min_families` | 2 | This many families, and at least 2, have to agree with a group's position. |
| `split_km`, `split_degrees` | 200, 20 | Two positions *agree* if they're this close, or their headings are. |
| `max_miss_km` | 300 | A run is refused if it has the storm farther than this from where it was observed. |
| `max_speed_kmh` | 150 | A step that's faster than this is a fault. |
| `max_gap_hours` | 24 | A longer gap between two points is a fault. |
| `poll_seconds` | 15 | This is the pause before asking again. It shortens to half of the time that's left. |
| `timeout_seconds` | 30 | One request may take this long. |

### What a feed publishes
A model publishes each run at `FEED/STORM/YYYYMMDDHH.json`, and answers 404 until then. The hours
count from the run's own start, and longitudes go from -180 to 180.

    {"model": "ATLAS", "storm": "AL09", "start": "2027-09-14T12:00:00Z",
     "points": [{"hour": 0, "lat": 24.5, "lon": -71.2}, {"hour": 12, "lat": 25.4, "lon": -73.0}]}

A gap, too fast a step or a point off the map is a *fault*. It refuses the run, unless the points before the
first fault reach the last of `hours`, counted from `--time` for a stand-in too. The run then ends at the
last of those points. Hours that don't rise refuse a run wherever they are.

### Which run is used
A newer run beats an older one, however short it is, since a track may end where the storm dies. It only has
to reach the first of `hours`.

A model may publish a run as it goes. So while the run that's held for it, new or older, ends before the
last of `hours`, it's asked for again at the usual pace. A sound copy that reaches further replaces the held
one whole, and any other reply changes nothing in the draft. A copy that reaches the last hour is final. The
draft comes early only when every model's new run is final, so a model that's always short holds it to the
cutoff.

### Feeds that stall, or have a rate limit
If a request is still unanswered after the usual pause, its run is asked for again. The first request
stays open, and its answer counts if it comes within `timeout_seconds` and by the cutoff. At most two
requests for one run are open at once.

A run that's turned away with status 429 is asked for again within a second, and then after longer pauses,
at scattered times. Meanwhile the runs that the same server has answered give way, so late models can't use
up its limit. Other servers are asked as usual. `Retry-After` is ignored.

## How models are grouped
The groups are worked out afresh for each hour, and the order of the center's file makes no difference.

1. Models start in one group if a *chain* of agreeing models joins them.
2. A group stays whole if it meets the *four-fifths test*, which is that models with at least four fifths of
   its weight agree with its weighted mean. Shares are rounded down to millionths, so each model that agrees
   counts for a millionth more.
3. A group that fails is cut in two, and so are its parts, until each one meets the test. The models are
   lined up from the one that's farthest from the mean to the one that's farthest from that one. The cut goes
   where the two sides have the least weighted variance along that line. A part that meets the test is then
   grouped afresh, since its models may have been joined only through another part.
4. Two parts are joined again if every model in one agrees with every model in the other, and together they
   meet the test. The heaviest go first, and each joins the closest that it can.

Every model keeps its share, whichever group it's in. A group gets a position if at least `min_families`
families agree with its weighted mean, and a family does if any one of its models in the group does. That's
the count in "none: 1 family", and in the JSON's `families` for every group.

## Records and replays
`--record FILE` also saves a *record* of what the draft was made from. FILE mustn't exist yet, or be the same
as `--out`. It's saved after the draft goes out, or fails to, so it never delays or changes the draft.

`--replay FILE` gives that draft again at once, byte for byte, with no center's file and no network, whatever
the date. While the demo's feeds are still running, try this.

    tmp/main demo/center.json --storm AL09 --time 2027-09-14T12:00:00Z --lat 24.5 --lon -71.2 \
      --cutoff "$(date -u -d '+5 seconds' +%FT%TZ)" --record tmp/record.json
    tmp/main --replay tmp/record.json

`--json`, `--out` and the exit codes work as usual in a replay. A center's file, `--storm`, `--time`, `--lat`,
`--lon` and `--record` are refused beside it.

### What if
A replay can also show what the draft would have been. These options can be combined.
- `--cutoff TIME` gives the draft as things stood then, with the copies and reasons of that moment. A
  time after the record's cutoff is refused.
- `--without MODEL` and `--without-family FAMILY` set models aside. Both may be repeated, and may overlap.
- `--favor MODEL` gives a model half of its family's weight. It may be repeated, but the model mustn't be set
  aside.

Each name has to be exactly as in the record. If the cutoff is earlier, or any model is set aside or favored,
the title begins with WHAT-IF in place of DRAFT, and the JSON ends with `"what_if":true`.

    tmp/main --replay tmp/record.json --without BOREAS --without-family drift
    tmp/main --replay tmp/record.json --favor ATLAS

A model that's set aside contributes nothing, not even a stand-in, and isn't counted as missing. Its
family's weight goes to the family's other models, and the groups, spread and positions are worked out
afresh. Its account says "set aside". In JSON its `standing` is `set_aside`, with no `run` and an empty
`passed_over`.

A favored model gets its half at each hour when it has a position, and the family's other models that
have one divide the other half. If there are none, it keeps the whole weight. At other hours its family is
weighed as usual. A stand-in or a missing model can be favored too. Its account ends with "It's favored.",
and its entry in the JSON's `models` ends with `"favored":true`.

A family never gets more than its weight, so if several of its favored models have a position, they
divide one half between them. If they're at least as many as its others, it's weighed as usual.

### What's in a record

    {"storm": "AL09", "time": "2027-09-14T12:00:00Z", "observed": {"lat": 20, "lon": -60},
     "cutoff": "2027-09-14T15:00:00Z",
     "families": [{"name": "a", "weight": 2, "models": ["A1", "A2"]},
                  {"name": "b", "weight": 1, "models": ["B"]}],
     "rules": {"hours": [24]},
     "replies": [
       {"model": "B", "start": "2027-09-14T12:00:00Z", "arrived": "2027-09-14T14:00:01Z",
        "reason": "wasn't published when last asked for"},
       {"model": "B", "start": "2027-09-14T12:00:00Z", "arrived": "2027-09-14T14:20:00Z",
        "points": [{"hour": 0, "lat": 20, "lon": -60}, {"hour": 24, "lat": 23, "lon": -60}]}]}

`replies` lists what came by the cutoff, in order. Every copy that was ever held has its `points`,
unmoved, and every change in why a wanted run wasn't had has a `reason`. Repeats aren't listed, and
nor are the feeds' addresses. A saved record spells out every rule.

A replay takes the replies in the list's order by the usual rules, and ignores those after the cutoff. Points
are checked as a feed's are, and rules that are left out take their defaults. A record is refused if it
can't be read or breaks a rule of the center's file. So is one with a reply for an unlisted model, for a
start that wouldn't be asked for, or with both or neither of `points` and `reason`.

## Limits
### What a draft can hide
- A chain can hide a light branch, with up to a fifth of the group's weight, or two branches that are so
  close that both agree with the mean between them. Models on one heading are averaged however far apart
  they are. So read the spread too.
- One stray member of a large family counts as that family's agreement, and can give a group its position.
- Two models that agree are now and then shown as a split, when their mean is outside both headings.
- A short new run pushes out a whole older one, so later hours can lose their position.
- A corrected run is ignored unless it's longer, and the draft doesn't mention it.

### Feeds
- An HTTPS file with no length, whose server just drops the connection, is refused.
- Only status 429 counts as being turned away. When the server of 24 models limited by 503 instead, a minute
  got none of its 12 published new runs.
- A feed that always gives 429 can delay others on its server, by up to 30 s at a time with the default rules.
- A rate limit takes time to get past. A server that answered ten requests a second gave the newest runs of
  24 models, half of them late, in about 10 s, and those of 120 models in 35 s.
- Each model can hold two connections for each run that it's asked for, which is six by default. The hard
  limit on open files has to allow that many, or feeds that hang can shut out the others.

### Speed and size
- The draft is worked out once the waiting ends. With 200 models scattered in every direction, it came 0.05 s
  after the cutoff, or 0.8 s with guidance for each of 120 hours. With 2,000 it came after 2.2 s, and took
  about 120 MB, or 190 MB if their feeds all hung.
- Many models with many hours make a late draft. Replays took 3.6 s for 1,000 models at 60 hours, and 37 s
  for 2,000 at 120.
- A record of 2,000 models and 19,000 replies was 11 MB, and took 0.05 s to save and 1 s to replay. Favoring
  all of 2,000 models made a replay about a fifth slower.

## What's proved, and what's tested
The proofs cover which runs the program keeps, and the numbers that it works out from them, live or in a
replay. They take distances and headings as the program computes them, and they don't rule out a crash.

These things are proved.
- **Runs.** At each hour, each model whose run has a position counts exactly once, by one copy of one run.
  A copy that's in time replaces the held one exactly when it's newer, or covers more of the wanted hours.
- **The cutoff.** A feed's reply is timed after it has come, and a reply that's timed after the cutoff
  changes nothing.
- **Faults.** A track is exactly the points before its first fault. The points are refused exactly when their
  hours don't rise, or a fault comes before they reach the last hour that's wanted.
- **Stand-ins.** An older run starts from the observed position and is moved alike at every hour, and a new
  run isn't moved. Nothing is made up beyond a run's ends, and every newer run that's passed over is listed.
- **Weights.** A family's models never get more than its weight, and their shares are as this page says.
- **Positions.** A group has a position exactly when enough families agree with its mean. The position is
  that mean, to a thousandth of a degree.
- **Groups.** Every group is one chain and meets the four-fifths test, and a chain that meets it stays whole.
  Two groups are only apart if some of their models don't agree, or together they fail the test.
- **What-ifs.** Just the named models are set aside or favored, and a replay counts as a what-if exactly when
  this page says. Favoring never changes which runs are used or another family's shares, and never leaves a
  favored model with less than it would have if none were favored.
- **Output.** At most one draft goes out, and it has every hour that was asked for. The record is saved after
  that, and a file is only written by a call that refuses a name that's taken.

Everything else is only tested, on a simulated network and clock, and against real local feeds.
- Asking the feeds is only tested, and so are getting past stalls and rate limits, and issuing on time.
- Reading the arguments, the center's file, the feeds' files and records is only tested. That includes
  matching a reply to its run, working out a run's last wanted hour, and choosing a refusal's reason.
- Distances, headings, the spread and the scatter are only tested, and so is whether two positions agree.
- Where a cut goes and which parts join are only tested. So are the longitude and the grouping of models
  that span 180° of longitude or more.
- The text and the JSON are only tested, with all of their notes and marks.
- It's only tested that a replay matches its draft byte for byte, and that the order of the options or of the
  center's file changes no position.

## Working on it
`stet prove` checks the proofs, and `stet test --scripts` runs the tests. The command starts in src/main.stet.
A module's own tests are beside it, the tests of the whole command are in src/scenes/, and the scripts in
test/ run the built program. [NOTES.md](NOTES.md) has the rules that must always hold, and the finer ones that
this page leaves out.

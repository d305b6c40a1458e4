import ./samples { at, busy_draft }

test "a draft shows the spread, the splits, the gaps and every substitution" {
  expect text(busy_draft()) == """
    DRAFT TRACK GUIDANCE for AL09 (times are UTC)
    Observed at 20.00N 60.00W on 2027-03-01 06:00, which is hour 0.
    Runs at the cutoff, 2027-03-01 09:00: 2 new, 2 standing in, 1 missing.

    Hour  Spread  Group   Heading  Position        Scatter  Weight  Models
       6  114 km  all     -        20.22N 60.50W     42 km    100%  ATE* ATL BOR* CIR
      24  456 km  1 of 2  W        20.17N 62.67W     54 km     75%  ATE* ATL BOR*
                  2 of 2  N        none: 1 family        -     25%  CIR
      48  906 km  1 of 2  W        none: 1 family        -     67%  ATL
                  2 of 2  N        none: 1 family        -     33%  CIR
      72       -  -       -        none: no runs

    SPLIT at hours 24, 48: the groups head different ways, and aren't averaged.
    NO POSITION at hours 48, 72: it takes 2 independent families that agree.

    Models (* marks an older run that stands in)
    ATL (atlas family, weight 2): new run.
      It ends at hour 48.
    ATE* (atlas family, weight 2): the run of 2027-02-28 18:00 stands in.
      It's moved 0 km to the observed position: 0.00° north, 0.00° east.
      It ends at hour 36.
      The run of 2027-03-01 06:00 wasn't published when last asked for.
      The run of 2027-03-01 00:00 was refused: it moves at 380 km/h before its hour 24.
    BOR* (boreas family, weight 1): the run of 2027-03-01 00:00 stands in.
      It's moved 53 km to the observed position: 0.30° south, 0.40° east.
      It ends at hour 42.
      The run of 2027-03-01 06:00 got no answer from its feed by the cutoff.
    CIR (cirrus family, weight 1): new run.
      It ends at hour 48.
    DRI (drift family, weight 1): left out.
      The run of 2027-03-01 06:00 couldn't be fetched: status 503.
      The run of 2027-03-01 00:00 got no answer from its feed by the cutoff.
      The run of 2027-02-28 18:00 got no answer from its feed by the cutoff.

    """
}

test "places in each hemisphere, rounded to hundredths" {
  expect place(at(-15.005, 179.004)) == "15.01S 179.00E"
  expect place(at(9.999, -0.05)) == "10.00N 0.05W"
  expect direction(Offset { north: -300, east: 1250 }) == "0.30° south, 1.25° east"
}

test "the compass wraps around at north" {
  expect [0.0, 11.0, 12.0, 270.0, 349.0, 360.0].map(bearing => compass_point(bearing))
    == ["N", "N", "NNE", "W", "N", "N"]
}

# Tonight Against the Cue Sheet

A server that follows a musical as it's performed. The lighting, sound and scenery desks report each
cue that they fire, by UDP. The server aligns those with the cue sheet, through skips, repeats,
understudy versions and show stops, and learns from each night which gaps between cues are steady.
Stage managers connect by TCP to read the current place, the likely finishing time, and the night's
list of cues that were out of step.

## Try it

    stet build
    tmp/main --sheet example/show.cues --desks 127.0.0.1:9000 --managers 127.0.0.1:9000 --data data

In another terminal, `python3 example/replay.py 9000` plays a week of nights and then an eventful
one, and prints something like this:

    > WHERE
    show running
    at FLY 2 (The storm: gauze in)
    next AUTO 2 (The storm: boat on)
    remaining 0:00:28
    finish 2027-01-08T22:21:08+00:00

    > REPORT
    night tonight opened 2027-01-08T22:02:40+00:00
    firings 16, with 1 unmatched and 1 out of step
    late 2027-01-08T22:03:51+00:00 SQ 1 (Overture: click track) came 10.95s after LX 1, usually 8.02s
    stopped 2027-01-08T22:10:34+00:00 for 0:05:50
    version understudy in place of principal, at choice 1
    repeated 2027-01-08T22:16:28+00:00 from SQ 2u (Keep the Light, understudy: down a tone), after LX 5.5
    skipped SQ bell (The storm: the coastguard)
    reached FLY 2 (The storm: gauze in)
    unmatched 2027-01-08T22:10:39+00:00 LX workers during_stop

Times are shown in the machine's time zone, or the one in `TZ`. There's no sign-in, so keep both
addresses on the theatre's own network. One server follows one production.

## The cue sheet

    # A comment.
    scene Keep the Light
    LX 4    2:10  into the song
    version principal
      SQ 2   4    full key
    version understudy
      SQ 2u  4    down a tone
    end
    LX 6    24    button

A cue line is `DESK CUE GAP [NOTE]`. The gap is the planned time since the cue before, as in `4`,
`0.25`, `2:30` or `1:15:00`. It's 0 for cues that are called together, and an interval is just a long
gap. A cue may be used at several places. When cues that are called together fire within a second of
one another, it doesn't matter which desk was ahead.

The lines from the first `version` to `end` are a *choice*, of which one version is played. The usual
one comes first, and a version may be empty. Give an understudy's versions the same name in every
choice, and the forecast expects the later ones once it has seen one.

The sheet is read at startup. After an edit, the gaps that are still there keep what was learned.

## Desks

A desk sends one datagram for each cue, with the RFC 3339 time at which it fired. Its clock has to
agree with the server's. The answer is the same text with another first word.

    FIRED LX 12.5 2027-01-08T19:42:07.250Z
    OK LX 12.5 2027-01-08T19:42:07.250Z

| Answer | Meaning |
|-|-|
| `OK` | It's on disk. The same report counts once, however often it's sent. |
| `RETRY`, or none | Send it again. |
| `IDLE` | No night is open, so it wasn't kept. |
| `FULL` | The night has no room for it. |
| `BAD` | It couldn't be read. |

## Stage managers

Send one command on each line. The reply is `OK N` and then N lines, or `ERR CODE MESSAGE`. A line
that isn't a command closes the connection. A TIME is RFC 3339, or how long ago, as in `-1:30`, and
is now if it's left out.

| Command | What it does |
|-|-|
| `OPEN NAME [TIME]` | Begins a night. Send it after the desks' checks, and before the first cue. |
| `STOP [TIME]`, `RESUME [TIME]` | Marks a show stop. |
| `STOP TIME TIME` | Records a stop that's already over. |
| `CLOSE` | Ends the night, saves its report and learns from it. |
| `WHERE` | Gives the current place, the next cue and the likely finishing time. |
| `REPORT [NAME]` | Gives tonight's report so far, or a named night's. |
| `FIRINGS` | Lists tonight's firings, each with its place or the reason that it has none. |
| `NORMALS` | Lists what has been learned about each gap. |
| `NIGHTS` | Lists the nights. |
| `FORGET NAME` | Takes a closed night, such as a rehearsal, out of the normals. Its report stays. |

A report can also say `early`, and `held` for what looks like a stop that nobody announced. A firing
is unmatched because it's `not_in_sheet`, `fired_again`, `out_of_place`, `during_stop`,
`before_opening`, or from a desk with its `clock_ahead`. NOTES.md has the thresholds and limits.

## What's proved, and what's only tested

Proved, for every sheet and every night:
- Each firing matches at most one place, and that place is for the cue that was fired.
- The list of unmatched firings has every firing that matches no place, and no others.
- No gap that a night offers for learning has any part of an announced stop in it.
- A cue is listed as out of step only if its own distance from the cue before it in the sheet is
  outside a steady gap's tolerance. So a slow scene can't list a later cue that keeps its usual
  distance.
- A gap isn't steady with fewer than five timings, a tolerance is at least half a second, and a
  typical length is within the range of the timings.
- While cues are still to come, the forecast is never in the past.

Checked as it runs: no two firings share a place on one pass through the sheet, no pass mixes the
versions of a choice, a saved firing stays until its night is closed, and a closed report never
changes.

Only tested:
- That the place is the *right* one, that the cues which were out of step are found, and the
  forecast's value. In made-up months of a 400-cue show, every firing was placed correctly, every
  planted late cue after the tenth night was found, and there was less than one false alarm a night.
  It hasn't met real desks.
- That the order of the desks on one GO makes no difference. NOTES.md has the cases where it can.
- Guessing at stops that nobody announced. A short one is taken for a slow scene, and is learned.
- Saving the timings and looking them up again, and the wording of replies.
- That acknowledged firings survive crashes, power failures and a bad disk, and count once.
- The largest night, of 20,000 firings on a 5,000-cue sheet. A query takes under 0.1 s, or about
  1.5 s if every cue is used a hundred times. If all of those uses are in calls, it takes up to 4 s
  and 700 MB, and `CLOSE` takes twice as long.

# Tonight Against the Cue Sheet

This server follows a musical as it's performed. The lighting, sound and scenery desks report each
cue that they fire, by UDP. The server aligns those with the cue sheet, through skips, repeats,
understudy versions and show stops, and learns from each night which gaps between cues are steady.
Stage managers connect by TCP to read the current place, the likely finishing time, the running times
of acts and scenes, and the night's list of cues that were out of step.

## Try it

    stet build
    tmp/main --sheet example/show.cues --desks 127.0.0.1:9000 --managers 127.0.0.1:9000 --data tmp/example

In another terminal, `python3 example/replay.py 9000` plays a week of nights and then an eventful
one, and prints something like this:

    > WHERE
    show running
    at FLY 2 (The storm: gauze in)
    next AUTO 2 (The storm: boat on)
    remaining 0:00:28
    finish 2027-01-08T22:21:08+00:00

    > REPORT
    night example-8 opened 2027-01-08T22:02:40+00:00
    firings 16, with 1 unmatched and 1 out of step
    late 2027-01-08T22:03:51+00:00 SQ 1 (Overture: click track) came 10.95s after LX 1, usually 8.02s
    stopped 2027-01-08T22:10:34+00:00 for 0:05:50
    version understudy in place of principal, at choice 1
    repeated 2027-01-08T22:16:28+00:00 from SQ 2u (Keep the Light, understudy: down a tone), after LX 5.5
    skipped SQ bell (The storm: the coastguard)
    reached FLY 2 (The storm: gauze in)
    unmatched 2027-01-08T22:10:39+00:00 LX workers during_stop

The last night is left open, so that you can connect, as with `nc 127.0.0.1 9000`, and send commands of
your own. The server keeps its nights in the `--data` folder, even when it's restarted, and only one can
be open at a time. So if you run the script again, it first closes and forgets the nights that it played.

## Running a night

1. Write the cue sheet, and start the server as above, with that sheet and a `--data` folder of its own.
   One server follows one production. There's no sign-in, so keep both addresses on the theatre's own
   network.
2. After the desks' checks, and before the first cue, send `OPEN` with a new name, such as `OPEN jan-8`.
   If the answer is `ERR still_open`, the night before was never closed, so send `CLOSE` first.
3. The desks report their cues. Send `WHERE` at any time for the current place and the likely finish.
4. If the show stops, send `STOP`, and then `RESUME` when it goes on. That keeps the lost time out of
   what's learned.
5. After the last cue, send `CLOSE`, and read the night's report with `REPORT jan-8`. No cue can be
   listed as out of step until five nights have been closed.

Send `CLOSE` before the desks are reset. Cues that fire during a reset would read as the show going back
to its top. If the reset can't wait, cover it with a stop first: send `STOP`, reset the desks, and then
send `RESUME` and `CLOSE`.

## The cue sheet

    # A comment.
    act One
    scene Keep the Light
    LX 4    2:10  into the song
    version principal
      SQ 2   4    full key
    version understudy
      SQ 2u  4    down a tone
    end
    LX 6    24    button

A cue line is `DESK CUE GAP [NOTE]`. The gap is the planned time since the cue before, as in `4`,
`0.25`, `2:30` or `1:15:00`. It's 0 for cues that are called together, and an interval is just a long
gap. Each cue line is a *place*, and a cue may be used at several. When cues that are called together
fire within a second of one another, it doesn't matter which desk was ahead.

The lines from the first `version` to `end` are a *choice*, of which one version is played. The usual
one comes first, and a version may be empty. Give an understudy's versions the same name in every
choice, and the forecast expects the later ones once it has seen one. Once their cues have shown that
they're on, they take each later choice that offers them, unless its cues fit another version better.

A choice goes to the version that matches most of the cues that fired there, counting any that came out
of turn within six cues of their place. If the cues fit several equally, and nobody who's on is offered, it
goes to the one whose plans are nearest, by adding up how far each gap was from its plan. So a cue that's
far enough off can pass for another version's. With plans of 4 s and 4.8 s, half a second late is enough.

An `act NAME` line begins an act, and can't be inside a choice. Cues before the first are in no act.
A *scene* is a run of cue lines with the same act and scene name.

The sheet is read at startup. After an edit, the gaps that are still there keep what was learned.
Changing only the plans never loses a timing. If you also add, cut or move lines, a cue that takes the
plan of another of its uses can be mistaken for it, so close a night between the two edits. NOTES.md says
how a line is known again.

## Desks

A desk sends one datagram for each cue, with the RFC 3339 time at which it fired. So a report that's
delayed still has the right time, but the desk's clock has to agree with the server's, as by NTP, or be
corrected by `CLOCK`. The answer is the same text with another first word.

    FIRED LX 12.5 2027-01-08T19:42:07.250Z
    OK LX 12.5 2027-01-08T19:42:07.250Z

| Answer | Meaning |
|-|-|
| `OK` | It's on disk. The same report counts once, however often it's sent. |
| `RETRY`, or none | Send it again. |
| `IDLE` | No night is open, so it wasn't kept. |
| `FULL` | The night has no room for it. |
| `BAD` | It couldn't be read. |

A report that the last closed night kept gets `OK` and changes nothing, whether or not a night is
open. `FORGET` of that night ends this, so that it can be replayed under a new name. Only that one
night is remembered, and not if it was closed by a build that didn't do this. A report from any other
is taken as new.

## Stage managers

Send one command on each line. The reply is `OK N` and then N lines, or `ERR CODE MESSAGE`. A line
that isn't a command closes the connection. A TIME is RFC 3339, or how long ago, as in `-1:30`, and
is now if it's left out. Replies show times in the server's time zone, or the one in `TZ`.

| Command | What it does |
|-|-|
| `OPEN NAME [TIME]` | Begins a night. |
| `STOP [TIME]`, `RESUME [TIME]` | Marks a show stop. |
| `STOP TIME TIME` | Records a stop that's already over. |
| `CLOCK DESK ahead LENGTH`, `CLOCK DESK behind LENGTH` | Corrects a desk's clock for tonight. |
| `CLOSE` | Ends the night, saves its report and its times, and learns from it. |
| `WHERE` | Gives the current place, the next cue and the likely finishing time. |
| `REPORT [NAME]` | Gives tonight's report so far, or a named night's. |
| `TIMES [NAME]` | Gives the running times of tonight's acts and scenes, or a named night's. |
| `FIRINGS` | Lists tonight's firings, each with its place or the reason that it has none. |
| `NORMALS` | Lists what has been learned about each gap. |
| `NIGHTS` | Lists the nights. |
| `FORGET NAME` | Takes a closed night, such as a rehearsal, out of the normals. Its report and its times stay. |

A report can also say `early`, and `held` for what looks like a stop that nobody announced. A firing
is unmatched because it's `not_in_sheet`, `fired_again`, `out_of_place`, `during_stop`,
`before_opening`, or from a desk with its `clock_ahead`. NOTES.md has the thresholds and limits.

A gap is *steady* once the show has repeated it closely on five nights or more, and it then has a
tolerance. A cue is *out of step* if its gap is outside that. It isn't listed if it only gets back in step
after a listed cue that's at most four cues before it. Cues that usually come within a second of one
another count as one.

A scene that was taken at least 2% slow or quick has one line, such as `slow TIME Song by 10%` or
`quick TIME Song by 4%`, if that explains at least three gaps that were off. It doesn't count as out of
step. A cue is listed if it's out of step at the pace of such scenes, and its own gap is off the same way
by the usual timings. Its line gives the usual length.

### A desk whose clock is wrong

After `CLOCK SQ behind 2`, each of that desk's firings tonight, earlier or later, is taken to be 2 s
later than the desk said. With `ahead`, it's that much earlier. Replies to managers show the corrected
times, and the night is learned from by them. `REPORT` has a line for each corrected desk, such as
`clock SQ behind 2.00s`, in order of name, after any `slow` and `quick` lines.

LENGTH is written like a gap in the sheet. Another `CLOCK` for the desk replaces the first, and a length
of 0 removes it. A correction survives a restart, and ends at `CLOSE`. The errors, in order, are
`no_night`, `unknown_desk` if the sheet has no cue for the desk, and `too_far` for over 24 hours.

### Running times

`TIMES` lists each act followed by its scenes, and then the show. It leaves out a scene that's only in
versions that tonight doesn't take.

    act 2027-01-08T19:30:00+00:00 One running, expected 0:01:40
    scene 2027-01-08T19:30:00+00:00 Opening ran 0:00:52, expected 0:00:50, stopped 0:05:00
    scene 2027-01-08T19:35:52+00:00 Song running, expected 0:00:50
    act 2027-01-08T19:36:42+00:00 Interval due, expected 0:15:00
    scene 2027-01-08T19:36:42+00:00 Drinks due, expected 0:15:00
    show 2027-01-08T19:30:00+00:00 running, expected 0:16:40

A line has the first of these states that fits. A scene lasts until the next begins, and a repeat adds
to it. Announced stops are taken out, and shown as `stopped`.

| State | When | Its time |
|-|-|-|
| `running` | It has the current place, and the show has a cue still to come. | Its earliest matched firing |
| `due` | Its first cue is still to come. | When the forecast expects that cue |
| `ran LENGTH` | It has a matched firing. | Its earliest matched firing |
| `skipped` | It has none. | `-` |

An `expected` that adds up to less than nothing, because cues usually come out of turn, reads `0:00:00`.

A closed night has nothing `running` or `due`. One that was closed by a build that didn't keep times
gives `ERR no_times`.

## What's proved, and what's only tested

The proofs cover every sheet and every night. They start from a report or a command that has been
parsed, and stop short of sending the reply. They take the store's word that it keeps what it's given.
These are the main promises that are proved, and `stet prove --list-claims` gives them all exactly.

- Each firing matches at most one place, and that place is for the cue that was fired. Tonight's `REPORT`
  lists every firing that has no place.
- One slow scene doesn't make later cues look late. A cue is listed as out of step only if its own
  distance from the cue before is outside a steady gap's tolerance.
- If no scene is slow or quick, every such cue is listed, unless its gap has a stop in it or is held, or
  it only gets back in step.
- No timing is ever learned that has any part of a recorded stop in it. `FORGET` takes out one night's
  timings, and no others.
- A desk hears `OK` only once its report is saved. A report with the same cue and time as one of
  tonight's changes nothing, and nor does one that's remembered from the last closed night.
- After `CLOCK`, tonight's saved firings are followed and learned from as if the desk had given the
  corrected times. No correction is left for the next night.
- The time that's counted in the scenes, running and stopped, adds up to the time from the first matched
  firing to the last.
- `CLOSE` keeps the report as it read just before, and no command changes a closed night's report or its
  times.

Everything else is only tested, and the server hasn't met real desks.

- The tests check that a firing gets the *right* place through skips, repeats, strays and desks that fire
  out of order, and that a choice goes to the right version. In made-up months of a 400-cue show, every
  firing was placed correctly, every planted late cue after the tenth night was found, and there was less
  than one false alarm a night.
- They check the finishing time, each line of `TIMES`, a scene's pace, and the guess at a stop that nobody
  announced. They also check that a gap keeps its own timings from night to night, and after an edit.
- They check how the sheet, reports and commands are read, how replies are worded, and that what was
  acknowledged survives crashes, power failures and a bad disk.

## Speed

On the largest night, of 20,000 firings on a 5,000-cue sheet, a query takes under 0.1 s. Some unlikely
sheets are slower.

- If every cue is used a hundred times, a query takes about 1.5 s. If all of those uses are among cues
  that are called together, it takes up to 6 s and about 700 MB, and `CLOSE` takes twice as long.
- If every choice has a hundred versions that share cues, it takes up to 8 s.
- With thousands of optional cues in a row, it takes up to 1.5 s, but minutes and gigabytes if the show
  also jumps over them thousands of times.

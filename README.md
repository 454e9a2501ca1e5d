# Tonight Against the Cue Sheet

A server that follows a musical as it's performed. The lighting, sound and scenery desks report each
cue that they fire, by UDP. The server aligns those with the cue sheet, through skips, repeats,
understudy versions and show stops, and learns from each night which gaps between cues are steady.
Stage managers connect by TCP to read the current place, the likely finishing time, the running times
of acts and scenes, and the night's list of cues that were out of step.

## Try it

    stet build
    tmp/main --sheet example/show.cues --desks 127.0.0.1:9000 --managers 127.0.0.1:9000 --data data

In another terminal, `python3 example/replay.py 9000` plays a week of nights and then an eventful
one, and prints something like this:

    > WHERE
    show running
    at FLY 2 (The storm: gauze in)
    next AUTO 2 (The storm: boat on)
    remaining 0:00:28
    finish 2027-01-08T22:21:08+00:00

    > REPORT
    night tonight opened 2027-01-08T22:02:40+00:00
    firings 16, with 1 unmatched and 1 out of step
    late 2027-01-08T22:03:51+00:00 SQ 1 (Overture: click track) came 10.95s after LX 1, usually 8.02s
    stopped 2027-01-08T22:10:34+00:00 for 0:05:50
    version understudy in place of principal, at choice 1
    repeated 2027-01-08T22:16:28+00:00 from SQ 2u (Keep the Light, understudy: down a tone), after LX 5.5
    skipped SQ bell (The storm: the coastguard)
    reached FLY 2 (The storm: gauze in)
    unmatched 2027-01-08T22:10:39+00:00 LX workers during_stop

Times are shown in the machine's time zone, or the one in `TZ`. There's no sign-in, so keep both
addresses on the theatre's own network. One server follows one production.

## The cue sheet

    # A comment.
    act One
    scene Keep the Light
    LX 4    2:10  into the song
    version principal
      SQ 2   4    full key
    version understudy
      SQ 2u  4    down a tone
    end
    LX 6    24    button

A cue line is `DESK CUE GAP [NOTE]`. The gap is the planned time since the cue before, as in `4`,
`0.25`, `2:30` or `1:15:00`. It's 0 for cues that are called together, and an interval is just a long
gap. A cue may be used at several places. When cues that are called together fire within a second of
one another, it doesn't matter which desk was ahead.

The lines from the first `version` to `end` are a *choice*, of which one version is played. The usual
one comes first, and a version may be empty. Give an understudy's versions the same name in every
choice, and the forecast expects the later ones once it has seen one. Once their cues have shown that
they're on, they take each later choice that offers them, unless its cues fit another version better.

A choice goes to the version that matches most of the cues that fired there, counting any that came out
of turn within six cues of their place. If the cues fit several equally, and nobody who's on is offered, it
goes to the one whose plans are nearest, by adding up how far each gap was from its plan. So a cue that's
far enough off can pass for another version's. With plans of 4 s and 4.8 s, half a second late is enough.

An `act NAME` line begins an act, and can't be inside a choice. Cues before the first are in no act.
A *scene* is a run of cue lines with the same act and scene name.

The sheet is read at startup. After an edit, the gaps that are still there keep what was learned.
Changing only the plans never loses a timing. If you also add, cut or move lines, a cue that takes the
plan of another of its uses can be mistaken for it, so close a night between the two edits. NOTES.md says
how a line is known again.

## Desks

A desk sends one datagram for each cue, with the RFC 3339 time at which it fired. Its clock has to
agree with the server's, or be corrected by `CLOCK`. The answer is the same text with another first
word.

    FIRED LX 12.5 2027-01-08T19:42:07.250Z
    OK LX 12.5 2027-01-08T19:42:07.250Z

| Answer | Meaning |
|-|-|
| `OK` | It's on disk. The same report counts once, however often it's sent. |
| `RETRY`, or none | Send it again. |
| `IDLE` | No night is open, so it wasn't kept. |
| `FULL` | The night has no room for it. |
| `BAD` | It couldn't be read. |

A report that the last closed night kept gets `OK` and changes nothing, whether or not a night is
open. `FORGET` of that night ends this, so that it can be replayed under a new name. Only that one
night is remembered, and not if it was closed by a build that didn't do this. A report from any other
is taken as new.

## Stage managers

Send one command on each line. The reply is `OK N` and then N lines, or `ERR CODE MESSAGE`. A line
that isn't a command closes the connection. A TIME is RFC 3339, or how long ago, as in `-1:30`, and
is now if it's left out.

| Command | What it does |
|-|-|
| `OPEN NAME [TIME]` | Begins a night. Send it after the desks' checks, and before the first cue. |
| `STOP [TIME]`, `RESUME [TIME]` | Marks a show stop. |
| `STOP TIME TIME` | Records a stop that's already over. |
| `CLOCK DESK ahead LENGTH`, `CLOCK DESK behind LENGTH` | Corrects a desk's clock for tonight. |
| `CLOSE` | Ends the night, saves its report and its times, and learns from it. |
| `WHERE` | Gives the current place, the next cue and the likely finishing time. |
| `REPORT [NAME]` | Gives tonight's report so far, or a named night's. |
| `TIMES [NAME]` | Gives the running times of tonight's acts and scenes, or a named night's. |
| `FIRINGS` | Lists tonight's firings, each with its place or the reason that it has none. |
| `NORMALS` | Lists what has been learned about each gap. |
| `NIGHTS` | Lists the nights. |
| `FORGET NAME` | Takes a closed night, such as a rehearsal, out of the normals. Its report and its times stay. |

Send `CLOSE` before the desks are reset. Cues that fire during a reset would read as the show going back
to its top. If the reset can't wait, cover it with a stop first: send `STOP`, reset the desks, and then
send `RESUME` and `CLOSE`.

A report can also say `early`, and `held` for what looks like a stop that nobody announced. A firing
is unmatched because it's `not_in_sheet`, `fired_again`, `out_of_place`, `during_stop`,
`before_opening`, or from a desk with its `clock_ahead`. NOTES.md has the thresholds and limits.

A cue isn't listed if it only gets back in step after a listed cue that's at most four cues before
it. Cues that usually come within a second of one another count as one.

A scene that was taken at least 2% slow or quick has one line, such as `slow TIME Song by 10%` or
`quick TIME Song by 4%`, if that explains at least three gaps that were off. It doesn't count as out of
step. A cue is listed if it's out of step at the pace of such scenes, and its own gap is off the same way
by the usual timings. Its line gives the usual length.

### A desk whose clock is wrong

After `CLOCK SQ behind 2`, each of that desk's firings tonight, earlier or later, is taken to be 2 s
later than the desk said. With `ahead`, it's that much earlier. Replies to managers show the corrected
times, and the night is learned from by them. `REPORT` has a line for each corrected desk, such as
`clock SQ behind 2.00s`, in order of name, after any `slow` and `quick` lines.

LENGTH is written like a gap in the sheet. Another `CLOCK` for the desk replaces the first, and a length
of 0 removes it. A correction survives a restart, and ends at `CLOSE`. The errors, in order, are
`no_night`, `unknown_desk` if the sheet has no cue for the desk, and `too_far` for over 24 hours.

### Running times

`TIMES` lists each act followed by its scenes, and then the show. It leaves out a scene that's only in
versions that tonight doesn't take.

    act 2027-01-08T19:30:00+00:00 One running, expected 0:01:40
    scene 2027-01-08T19:30:00+00:00 Opening ran 0:00:52, expected 0:00:50, stopped 0:05:00
    scene 2027-01-08T19:35:52+00:00 Song running, expected 0:00:50
    act 2027-01-08T19:36:42+00:00 Interval due, expected 0:15:00
    scene 2027-01-08T19:36:42+00:00 Drinks due, expected 0:15:00
    show 2027-01-08T19:30:00+00:00 running, expected 0:16:40

A line has the first of these states that fits. A scene lasts until the next begins, and a repeat adds
to it. Announced stops are taken out, and shown as `stopped`.

| State | When | Its time |
|-|-|-|
| `running` | It has the current place, and the show has a cue still to come. | Its earliest matched firing |
| `due` | Its first cue is still to come. | When the forecast expects that cue |
| `ran LENGTH` | It has a matched firing. | Its earliest matched firing |
| `skipped` | It has none. | `-` |

An `expected` that adds up to less than nothing, because cues usually come out of turn, reads `0:00:00`.

A closed night has nothing `running` or `due`. One that was closed by a build that didn't keep times
gives `ERR no_times`.

## What's proved, and what's only tested

The proofs cover every sheet and every night. They start from a report or a command that has been
parsed, and stop short of sending the reply. They take the store's word that it keeps what it's given.

A *place* is a cue line of the sheet, and a *gap* is the time between two neighboring places. A new
*pass* through the sheet begins each time that the show goes back. A *GO* is the firings, within a
second of one another, of cues that are called together.

### Proved

Matching
- Each firing matches at most one place, and that place is for the cue that was fired. No two firings
  share a place on one pass through the sheet, and no pass mixes the versions of a choice.
- The reasons `not_in_sheet`, `before_opening`, `clock_ahead` and `during_stop` are only given when
  they're true. A firing that any of them is true of never matches a place.
- A night that goes straight through the sheet from its top has every firing at its own place, however
  slow its scenes, if its cues are each used once and fire over a second apart. Other nights are only
  tested, and so is working out which cues can open the show.
- A GO's firings are put in the sheet's order, whichever desk was ahead, if each cue has just one place
  among those that are called together. Finding the GOs, and following the show in that order, is
  only tested.

Timings
- A stop within the night is recorded, unless it overlaps another or the night has 100. No command
  saves a timing that has any part of a recorded stop in it.
- `CLOSE` saves a timing for each gap that was played with no stop or hold, and for no other. Only a
  gap that's over a minute too long is held. Next to a GO, stops and holds are also judged as if its
  cues had fired in the sheet's order, and working out those times is only tested.
- `FORGET` takes out that night's timings and no others.
- What's usual for a gap comes from the timings that are saved for it alone. Telling one gap's saved
  timings from another's, and keeping the earlier nights' at `CLOSE`, is only tested.
- A gap is steady just when it has at least five timings, and two in three are within 0.5 s or 5% of its
  typical length, which is within their range. A tolerance is at least 0.5 s, and at most 2 s or a
  fifth of that length, whichever is more.
- A cue is listed as out of step only if its own distance from the cue before it in the sheet is
  outside a steady gap's tolerance. So a slow scene can't list a later cue that keeps its usual
  distance.
- If no scene is slow or quick, every such cue is listed, unless its gap has a stop in it or is held,
  or it only gets back in step after a listed cue: the one just before it, or one up to four cues back
  in an unbroken run.
- If a scene is slow or quick, a cue is listed just when those rules list it at that pace, and its own
  gap is also off the same way by the usual timings. So a pace never gets a cue listed that kept its
  usual distance. But it can hide one that makes up for a cue which was only off at that pace, and then
  neither is listed. Finding a scene's pace, and the lengths to expect at it, is only tested.

A desk's clock
- `CLOCK` is refused for just its three errors, in their order. It replaces that desk's correction, or
  removes it, and changes nothing else that's saved.
- Each of tonight's saved firings is moved by its own desk's correction, and by no other. They're
  followed, and learned from, just as if the desks had reported the corrected times. A correction can't
  bring back a firing that was taken for last night's (see Saving).
- Apart from moving those firings, corrections only add their own lines to `REPORT`: one for each, in
  order of name, after the slow and quick scenes.
- No command leaves a correction for the next night. This is also checked at every save.

Running times
- The listed scenes' time, running and stopped, adds up to the time from the first matched firing to the
  last. Which scene has each moment, and how much of it was stopped, is only tested.
- `CLOSE` keeps the times, worked out before it learns, with nothing running or due.
- No cue that's still to come is expected in the past.

Saving
- A desk hears `OK` only once its report is saved, in tonight or in the last closed night. While a night
  is open, a report is only turned away for want of room, or if saving fails.
- A report with the same cue and time as one in those two nights changes nothing, and tonight has each
  saved firing once. That goes by the time that the desk gave. So if a wrong clock gives a cue the very
  time that it had on the last closed night, the desk hears `OK`, and tonight doesn't get the firing.
- `CLOSE` remembers just that night's reports. `FORGET` of that night drops them, and of another night
  doesn't. That no other command drops them is only tested.
- No command removes or edits a firing before its night is closed, leaves one for the next night,
  takes back a stop, ends a night without a report, or changes a closed report or its times. These are
  also checked at every save.

Replies
- Tonight's `REPORT` has a line for each cue that's out of step and each unmatched firing, and no
  others of those kinds. It has one for each slow or quick scene that was found. `CLOSE` keeps it as it
  read just before.
- `FIRINGS` has one line for each firing, with its place or its reason.
- `WHERE` gives the place, the next cue and the finish that were worked out. The place is for a cue
  that has fired, the next cue is further on, and while there is one the finish isn't in the past.

### Only tested

- That the place is the *right* one on other nights, the choice between `fired_again` and
  `out_of_place`, the repeats, skips and versions in a report, and the forecast's value. In made-up
  months of a 400-cue show, every firing was placed correctly, every planted late cue after the tenth
  night was found, and there was less than one false alarm a night. It hasn't met real desks.
- That a night which is played exactly by the book is read that way, even if its calls share cues and
  come a fraction of a second apart.
- Each line of `TIMES`: its state, its time and its lengths, and that a named night's are the ones that
  were kept. A closed night's times, and a scene's pace, are compared with slow models.
- That `REPORT NAME` gives that night's report, and what `NORMALS` and `NIGHTS` list.
- That a whole run of corrected nights gives the same replies as one with right clocks, whenever the
  corrections are sent, and with reports that are sent again.
- That a choice goes to the version that matches most of its cues, even if one is out of turn, and
  failing that to the one whose plans are nearest.
- That an understudy who's on is kept on, and that gaps alone don't put one on.
- That two firings in a row move the show, however many strays came before.
- That firings with the same time are put in the sheet's order.
- That the order of the desks on one GO makes no difference. NOTES.md has the cases where it can.
- Guessing at stops that nobody announced. One of under a minute, or under a quarter of its gap, is
  taken for a slow scene, and is learned.
- That a cue which only gets back in step isn't listed, and that no slip is made up for twice.
- That the typical length is the median of the last 20 nights, and that a gap keeps its own timings
  after the sheet is edited.
- Reading the sheet, reports and commands, the rest of each line's wording, and sending a reply.
- That acknowledged firings and corrections survive crashes, power failures and a bad disk.
- The largest night, of 20,000 firings on a 5,000-cue sheet. A query takes under 0.1 s, or about
  1.5 s if every cue is used a hundred times. If all of those uses are in calls, it takes up to 6 s
  and about 700 MB, and `CLOSE` takes twice as long. If every choice has a hundred versions that share
  cues, it takes 4 to 8 s. With thousands of optional cues in a row, a query takes up to 1.5 s, but
  minutes and gigabytes if the show also jumps over them thousands of times.

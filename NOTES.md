# Notes

README.md gives the protocols, the sheet's format and the main rules for versions, clocks and paces.

## Rules that must always hold

1. A cue is listed as out of step only if its gap was steady on earlier nights, and its own distance from
   the cue before is outside that gap's usual tolerance. So neither a slow scene nor its pace makes a
   later cue look late. Every such cue is listed, unless its gap has a stop in it or is held, or it only
   gets back in step, or it wouldn't be listed the same way at a slow or quick scene's pace.
2. Each firing matches at most one place in the sheet, and that place is for the cue that was fired.
3. Every firing that matches no place is listed.
4. A stopped show's lost time never enters the normal timings.
5. A firing that the server acknowledged counts in its night, and counts once, however often and in
   whatever order its report arrives. That's so after `CLOSE` and during the following night too,
   unless its night was forgotten.
6. The order of the desks within one GO never makes a repeat, hides one, or leaves a good firing
   unmatched. The last two rules under Calls say where a GO isn't clear.
7. A choice never goes to a version when another would match more of the cues that fired there. An
   understudy who's on gives way to that, even if the extra match is a cue that both versions share, as
   when a knock fires twice and only the principal's version has two. But they're never dropped for a
   shared cue that fits their version as well, or for the length of a gap.
8. A cue that's fired again and again never keeps the server from following the show afterwards.
9. On a closed night, the scenes' running and stopped times add up, before rounding, to the time from
   the first matched firing to the last, and they never change. No moment is lost or counted twice.
10. Apart from its `clock` lines, a corrected night reads and is learned from just as if the desk's clock
    had been right, and no other desk's times or other night's change. Rule 5 outranks this: a firing
    that a wrong clock gives the very time that its cue had on the last closed night is taken for that
    report sent again, and a correction doesn't bring it back.
11. Changing only the plans never loses a gap's timings, or gives them to another gap, even if two uses
    of a cue trade plans.

## Other rules

Following the show
- One stray firing doesn't move the current place far ahead or back, and two in a row do. One is
  enough just after a stop, or if there has been time to play half of the cues that it passes.
- Firings that have the same time are taken in the sheet's order. For cues that are used more than
  once, that's their order where they're closest together.
- Until a night is closed, a late report can change where earlier firings were matched, and a changed
  sheet applies to all of the night.
- A cue that fires out of turn keeps its place if the show is within six cues of it. A distance across a
  choice counts its shortest version, in cues and in time.
- If two cues are fired to catch up after two later ones, with a pause that was long enough to play
  them, the show is taken to have gone back. The report says `repeated`, and doesn't list them as late.
- A firing more than 5 s ahead of the server's clock is kept, and listed as unmatched.
- A cue whose report never arrived is listed as skipped.

Versions
- Cues fit a version better if it matches more of them, or failing that has more in their turn, or
  failing that skips none. The order within a call doesn't count.
- So a missing cue tells two versions apart only if one has all of its cues and the other doesn't. If
  the understudy's version is the principal's with one more cue, and that report is lost, the principal
  is taken to be back. If both miss some, the understudy stays on, however many.
- A stray, or a cue that's fired twice, counts toward a version that has a free place for it. It doesn't
  if it also has a free place outside the choice that's nearer, or that the show has gone past.
- An understudy is any version but a choice's first. They're *on* from when the cues at a choice fit
  their version better than any other, until the cues at one fit another better. Gaps alone don't put
  them on, and a repeat doesn't send them home. Of two who are on and fit as well, the one who was seen
  last takes the choice.
- In finding the nearest plans, a gap with a stop in it doesn't count, and nor does one across a missing
  cue. One next to a cue that was out of turn does. The forecast expects the version that was taken,
  until a later choice that offers it goes another way.
- Versions with different cues can be missing some at different points, and then have different gaps to
  measure. Their totals aren't compared. The one that skips least is taken, allowing for the time that there
  was to play what it skips, and roughly for its gaps.
- An exact tie goes to the usual version, unless it's among quick calls and only another fits as fired,
  or cues are missing and another skips fewer, or there was only time to play another.
- A choice where nothing fired has no `version` line, unless an empty version was played. Its skipped
  cues are those of an understudy who was on.

Calls
- A *call* is a cue with the cues that follow it at a planned gap of 0, in the versions that are
  played. A *GO* is the firings of a call's cues that are within one second of one another.
- A GO is followed as if its cues had fired in the sheet's order, however many they are. That
  decides each firing's place or reason, the current place, the next cue, the version, the repeats
  and the cues that they name, the skips, and which gaps are held or learned.
- Times that are shown are the firings' own, and a gap is measured between its own two firings, so
  it may be negative.
- A cue that's further from its call is followed as it fired. So is a call that straggles on, with
  no pause over a second and no one second that has most of its cues.
- Firings with no pause over a second may be several GOs. If they go straight through a passage in
  the order that they fired, at gaps within a second of its plan, that reading is weighed too, and
  wins a tie.
- If a cue fires twice around one GO, the first firing takes the place, unless the second makes the
  GO fuller, or tighter by more than 0.1 s.
- If a stop begins or ends in the middle of a GO, each firing is `during_stop` or not by its own time,
  and a gap with the stop between its own firings isn't learned (rule 4). So there the order of the
  desks still shows. The same goes for the opening.
- If a call uses a cue twice, or a cue that's used at several places is in a call that comes within a
  second of another, as planned or as played, the firings can fit the sheet in several ways. The
  likeliest is taken, which can depend on their order, and can be wrong. A night that's played exactly
  by the book, in the sheet's order, is still read correctly, if its times are fine enough to show it.

A desk's clock
- A correction can make a firing `before_opening`, `during_stop` or `clock_ahead`.
- A report that's sent again is known by the time that the desk gave, whatever the correction.
- A corrected desk has its `clock` line even if it has fired nothing, or has been cut from the sheet
  during the night. Capitals sort before small letters.

Timings
- A gap lies between two cues that are next to each other in the sheet, and both fired on one pass.
  So the cue after a skip or a stop is neither judged nor learned from.
- A gap's typical length is the median of its last 20 nights. A repeat counts by its last playing.
  `FORGET` doesn't bring back the older timings that a night had pushed out.
- A gap is steady once it has five nights, and two in three of its nights are within 0.5 s or 5% of
  the typical length. Its tolerance is four times their spread, and at least 0.5 s.
- When a cue slips and the next one gets back in step, only the first is listed. That's so even if
  its gap is held, and then it has both lines in the report.
- A cue also gets back in step after a *run* that starts at a listed cue, at most four cues before it.
  Each gap in the run is steady or usually a second or less, and no skip, stop, hold or repeat breaks
  it. Their errors add up to no more than the tolerance of the first gap or the last.
- A cue that's back in step ends the run. One that's within its own tolerance only does so if the
  errors are within the listed cue's.
- A cue that makes up for a slip inside a run ends only the part from that slip on. So if cues are 2,
  5 and 2 s behind, and the next is on the beat, just the first two are listed.
- A gap is held, and isn't learned, if it overruns both its plan and its typical length by more than
  a minute and by more than a quarter. If a scene really has grown that much, correct its plan.
- The forecast uses typical lengths, or the plan where there are none. It takes a show that's
  waiting or stopped to go on now, and an overdue cue to fire now.

Edits to the sheet
- A sheet is compared with the last closed night's. If more than the plans differ, a line keeps its
  timings if it's unchanged or moved, or stays where it was with another plan or version. If it's both
  moved and replanned, it has to be its cue's only use in both sheets. Lines with the same cue, version
  and plan go by their order.
- A line that was cut gets its timings back if it comes back as it was. But a line that stayed where it
  was is never taken for it. That's one that still has the same once-used cue nearest before it, or after.

Running times
- An act is a run of cue lines with the same act name, so a name that comes back later is another act.
  An act or a scene with no cues isn't listed, nor is an act whose scenes are all left out.
- An `act` line doesn't end the scene's name, which carries on until the next `scene` line. So an act
  that doesn't begin with one begins with a new scene of the old name.
- Scenes go by the sheet's lines, and not by tonight's. If only the principal's version has a
  `scene Dream`, the scene around it is listed as two, on the understudy's nights too. A `scene` line in
  a choice's last version carries on past `end`, and one in an earlier version doesn't.
- From each matched firing to the next in time, the show is in the scene of the furthest place that
  its pass has reached. A hold counts as running.
- A stop counts in the scene that the show was in. One before the first matched firing, or after the
  last, counts nowhere. One of under a second shows as `stopped 0:00:00`.
- A gap belongs to the scene of the cue before it. `expected` adds up a scene's gaps in tonight's
  versions, once each, at the lengths that the forecast uses. An act and the show add up their own gaps,
  negative ones included, so they can expect less than their scenes' lines do.
- Tonight's versions are those of the report. While the night is open, those that are still to come
  are the forecast's. A scene's first cue is its first in those versions.
- Of a choice that was played in two versions, only the last is expected. A scene that's only in the
  other is still listed, so that its time isn't lost, with `expected 0:00:00`.
- After the show goes back, a scene that it has already played is `due` again.
- `CLOSE` works out the times before it learns.

A scene's pace
- It goes by the scene's steady gaps that are usually over a second, each time that they were played
  with no stop or hold. It's the median of their lengths, each divided by its typical length. With an
  even number, that's halfway between the middle two.
- It explains a playing that's outside its tolerance, and would be inside it at that pace.
- To judge the cues, it multiplies the typical length of each such gap, even one that was held tonight.
  Tolerances and holds go by the usual timings.
- The `slow` and `quick` lines are in the sheet's order. Half a percent is rounded up, in both.

Nights
- One night is open at a time, and a name is used once.
- A time can't be in the future. Stops can't overlap, or begin before the opening.
- A night can't be closed during a stop. After the close, its firings are never matched again, so
  a stop that's remembered later can only be dealt with by `FORGET`.

Limits
- A stray that's more than seven fired cues from a choice doesn't count there, even if a short version
  in between that wasn't played puts it within six on paper.
- A short stop that nobody announced looks just like a slow scene, and is learned.
- Three late cues in a scene can pass for a pace, and then the cues that were back on the beat are listed.
- A pace can hide a cue that makes up for one which was only off at that pace, and then neither is listed.
- A desk has one correction for the whole night, so a clock that's put right partway can't be corrected.
- If a version is empty, lost reports of another's cues read as that version, and the forecast then expects
  it later on. A lost report of the show's last cue isn't listed as skipped.
- A replanned cue is judged by its old timings until the newer nights outweigh them.
- A report that first arrives after `CLOSE` is left out of its night.
- `NORMALS` doesn't say which version a gap comes from, so the cue after a choice can have two like lines.
- Names are case-sensitive, and have 1 to 40 printable ASCII characters with no spaces.
- A desk can't be called `act`, `scene`, `version` or `end` in the sheet.
- A sheet has at most 1 MiB, 5,000 cues, 100 uses of one cue, and 250 bytes on a line.
- A night has at most 20,000 firings, 10,000 from one desk, and 100 stops. There are 50,000 nights.
- A datagram or a command has at most 256 bytes. A manager who's silent for 6 hours is disconnected.

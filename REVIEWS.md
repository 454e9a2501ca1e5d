# Reviews

The four bugs here have since been fixed. The points for the owner stand as limits, and are in README.md or NOTES.md.

## 2027-01-09, of 6d00c56

Everything here was tried on the built server. Times are seconds from the first cue.

### Bug: one cue that fires out of turn in a choice gives the wrong version

It goes both ways, and neither needs a lost report. By NOTES.md, a cue that fires out of turn keeps its
place within six cues, cues fit a version better if it matches more of them, and an understudy is on once
the cues fit their version best. In each case below one version matches every firing, and the other is taken.

**An understudy is missed, and the finish is two minutes out.** No earlier nights are needed.

    LX 1 0
    LX 2 20
    version principal
      SQ 1 2
      LX 3 2
    version understudy
      SQ 1u 2
      LX 3 2
    end
    LX 4 20
    version principal
      LX 5 60
    version understudy
      LX 5u 3:00
    end

- Input: LX 1 at 0, LX 2 at 20, LX 3 at 24, SQ 1u at 25 (3 s late), LX 4 at 44. Ask at 45.
- Right: nothing unmatched or skipped, `version understudy in place of principal, at choice 1`,
  `next LX 5u (understudy)` and about 3:00 remaining. That's what it gives with SQ 1u at 22.
- It gave: no `version` line, `skipped SQ 1 (principal)`, `unmatched … SQ 1u out_of_place`,
  `next LX 5 (principal)` and `remaining 0:00:58`.
- On a like sheet, the same happened when SQ 1u was early, ahead of the cues before the choice. With
  learned timings it wasn't listed as early, though the principal's SQ 1 at that time was.

**An understudy who never went on is reported, and a cue that was on the beat is blamed.**

    LX 1 0
    LX 2 20
    version principal
      LX 3 2
      SQ 1 2
    version understudy
      LX 3 2
    end
    LX 4 20

- Input: five nights of each version by the plan. Then LX 1 at 0, LX 2 at 20, SQ 1 at 21 (3 s early),
  LX 3 at 22, LX 4 at 44.
- Right: the principal's version, with nothing unmatched, and SQ 1 listed as early.
- It gave: `late … LX 4 came 22.00s after LX 3, usually 20.00s`, `version understudy in place of principal`
  and `unmatched … SQ 1 out_of_place`. `CLOSE` then learned the night into the understudy's timings.
- The version is also wrong if SQ 1 is late, at 45.

### For the owner to decide

These follow the written rules, but could hurt a user. Each was seen. "The song" is the sheet in
TICKET.md, after five nights by the plan.

1. **A pace can hide a cue that was well out.** If the song's gaps take 12, 12, 12, 10 and 14 s, the report
   has `slow … by 20%` and 0 out of step. LX 4 is 4 s over its usual gap and 2 s over at that pace, but it's
   excused for making up for SQ 2, which isn't listed either.
2. **Three late cues can pass for a pace, and put the blame on the others.** With gaps of 13, 7, 13, 7 and
   13 s, the report has `slow … by 30%`, and lists as early only the two cues that were back on the beat.
3. **A desk that's out by just a day loses its firings** (the open question in NOTES.md). If its times equal
   last night's, it hears `OK`, and after `CLOCK SQ behind 24:00:00` its cues are still `skipped`.
4. **A clock that's put right during a night can't be corrected.** With SQ 1 reported 2 s behind and SQ 2
   on time, one is `early` without `CLOCK`, and the other is `late` with it.
5. **Lost reports in an optional number read as a cut.** With `version full` (two SQ cues, 40 s) and an empty
   `version cut` whose timing is steady, a silent sound desk gives `version cut` and the next cue 40 s `late`,
   with nothing skipped. A lost report of the show's last cue isn't listed as skipped either.
6. **One late GO reads as a repeat.** Two cues called together, 4 s late and so just after the next two,
   give `repeated` and 0 out of step.
7. **Resetting the desks before `CLOSE` restarts the show.** Firing the first two cues 20 minutes after the
   end gives `repeated`, an `early` cue, and `reached` the second cue.
8. **A stop that nobody announced is learned if it's under a quarter of a long gap.** 3:40 lost in a 15:00
   interval was learned with no `held` line. After `CLOSE`, only forgetting the whole night takes it out.
9. **A replanned cue keeps its old timings.** After a gap's plan was changed from 10 s to 3 s, and played so,
   its cue was `early` for four nights.
10. **A report that first arrives after `CLOSE` is left out of its night.** It gets `IDLE`, or is listed as
    `before_opening` in the next. So is one that's sent again two nights later, which then counts twice.
11. **Anyone who can reach the managers' port can `CLOSE` or `FORGET`,** and neither can be undone.

### Tried, with nothing else found

- About 29,000 drawn nights full of skips, repeats, strays, stops and changes of version: no panic, every
  firing listed once, and each closed report as it read before. About 45,000 more with one or two known
  mishaps, compared with what was played. The bug came from those. The other differences that I read were
  nights that can be read in two ways, or are listed above.
- `CLOCK`: cases 1 and 7 of the ticket, its limits, years 0 and 9999, a leap second and other time zones.
- Empty, oversized, doubled and non-UTF-8 datagrams, commands that are cut short or sent together, and a
  sheet with a BOM, CRLF and control characters.
- Six desks racing with `CLOCK`, `CLOSE` and `OPEN`, and then a kill: the nights held as many firings as were
  acknowledged, and three that were in flight. With its journal cut short, the server refused to start.
- 20,000 firings on 5,000 cues with the longest names, and desks that chatter: under 0.2 s for each command.
  With each cue used 100 times in calls, `CLOSE` took 3 s. README.md's slow case took 14 s, at 1,000 jumps
  over 1,000 optional cues, which no real show is likely to have.

## 2027-01-09, a second look, of e703377

The code is the same as above, and that bug is still open. This review looked at what the first didn't: edits
to the sheet, versions that differ only in their gaps, `TIMES`, upgrades and the disk. Everything was seen on
the built server. Times are seconds from the first cue. The three bugs are listed worst first.

### Bug 1: replanning a cue that's used more than once loses its timings, or gives it another line's

By NOTES.md, a line keeps its timings if it stays where it was with another plan, and by README.md, the gaps
that are still there keep what was learned. That fails when a line's new plan is one that another use of its
cue had. Nothing warns of it. Here the plans are just corrected to what the show really plays:

    before         after
    LX 1 0         LX 1 0
    SQ flash 10    SQ flash 12
    SQ bang 2      SQ bang 4
    LX 2 20        LX 2 20
    SQ flash 12    SQ flash 14
    SQ bang 4      SQ bang 6
    LX 3 20        LX 3 20

- Input: with the first sheet, close five nights whose gaps take 12, 4, 20, 14, 6 and 20 s. Restart with the
  second sheet. Play the same again, but with the second `SQ flash` 19 s after LX 2.
- Right: `NORMALS` has the same six steady gaps as before the edit, and the report lists just that flash, as late.
- It gave: one gap in `NORMALS`, which is the first bang with the second's timings. The late flash isn't listed,
  and a cue that was on time is: `early … SQ bang came 4.00s after SQ flash, usually 6.00s`.
- One replanned line is enough, if another use was cut earlier. Close five nights of `LX 1 0`, `SQ bell 10`,
  `LX 2 20`, `SQ bell 12`, `LX 3 20`. Cut the first bell, and close a night. Then change the other's plan from
  12 to 10. Both of its steady gaps, of six nights each, leave `NORMALS`.
- After such a cut, a cue's only use also loses its timings if it's both moved and replanned. It keeps them
  if the cue never had another use.
- In four drawn sheets of 400 cues, a tenth of them reused, changing each plan by up to 2 s lost 10 to 29 gaps.

### Bug 2: versions that have the same cues get the usual one, though the gaps clearly fit the other

By NOTES.md, they're told apart by their planned gaps, and only a tie goes to the usual one. Neither of
these is a tie, and no cue is out of turn or lost.

**A scene that's 20 s or more off its plan.** No earlier nights are needed.

    LX 1 0
    version full
      LX 2 5:00
    version short
      LX 2 2:00
    end
    LX 3 10
    version full
      LX 4 10:00
    version short
      LX 4 4:00
    end

- Input: LX 1 at 0, LX 2 at 140, LX 3 at 150. Ask at 151.
- Right: `version short in place of full`, `next LX 4 (short)` and about 4:00 remaining. The gap is 20 s from
  that version's plan and 160 s from the other's. That's what it gives with LX 2 at 139.
- It gave: no `version` line, `next LX 4 (full)` and `remaining 0:09:58`. `CLOSE` learned 140 s as the full
  version's gap. With LX 2 at 100, it also takes the full version.
- After five nights of each version by the plan, LX 2 at 145 is listed as `early … usually 300.00s`, when it
  was 25 s late.

**Plans that are under a second apart, played exactly by the book.**

- Input: `LX 1 0`, and then a choice of `principal` with `LX 2 4` and `understudy` with `LX 2 4.8`. Close five
  nights of the principal. Then LX 1 at 0 and LX 2 at 4.8.
- Right: `version understudy in place of principal`, and 0 out of step.
- It gave: no `version` line, and `late … LX 2 (principal) came 4.80s after LX 1, usually 4.00s`. `CLOSE`
  learned it into the principal's timings.
- More gaps don't help. A song with three gaps of 10 s for the principal and 10.9 s for the understudy, played
  at 10.9 s, reads as the principal's, `slow … by 9%`. With 11 s in place of 10.9 s, it's read correctly.

### Bug 3: after a desk chatters, a cut or a repeat isn't followed

By NOTES.md, two firings in a row move the current place far ahead or back. After 131 strays in one gap, as
from a stuck GO button, twenty in a row don't. A desk is allowed 10,000 firings.

- Input: a sheet of LX 1 to LX 60, each with a gap of 30. LX 1 to LX 10 fire by the plan, the last at 270.
  LX 10 fires 131 more times, 0.1 s apart. The show then cuts to LX 41 at 300, and goes by the plan to LX 60.
- Right: 131 unmatched, `skipped LX 11 through LX 40`, `reached LX 60` and `show finished`. With 130 strays,
  it reads that way.
- It gave: 151 unmatched, with all twenty good cues among them, and `reached LX 10`. After the show's last
  cue, `WHERE` had `show running`, `next LX 11` and `remaining 0:24:30`.
- Going back is missed too. With 131 strays after LX 30, and then LX 10 to LX 19 by the plan, those ten are
  unmatched, there's no `repeated` line, and the show is still `at LX 30`.

### For the owner to decide

1. **A `scene` line in a choice's last version carries on past `end`, and one in an earlier version doesn't.**
   If only the understudy's version has `scene Dream`, the shared cues after the choice are in Dream. So on a
   principal's night, `TIMES` had `Dream ran 0:01:10`. With `scene Dream` in the first version, the same night
   gave that time to the scene around it. A `scene` line after `end` avoids it.
2. **One lost report can change the forecast's cast.** This adds to item 5 above. If the principal's version
   is one cue and the understudy's is empty, losing that report shows the understudy, though the principal had
   played the choice before. `WHERE` then expects the understudy at the next choice.
3. **`NORMALS` doesn't say which version a gap comes from.** After a choice whose versions end with the same
   cue, it has two lines such as `LX 3 comes 10.00s after LX 2`, and nothing says whose each is.

### Tried, with nothing else found

- About 33,000 drawn nights with acts, scenes inside versions, empty versions, stops, repeats and lost reports,
  many of them cut off partway. `WHERE`, and `TIMES` both open and closed, were compared with a model written
  from the ticket on running times, apart from the time of a `due` line. The few that differed had a lost report
  at a choice with an empty version. Nights that ended on the first cue of a repeat weren't compared.
- 700 drawn edits to small sheets, with known answers. I read the smallest difference of each kind. They were
  bug 1, or edits among uses of one cue that can be read in two ways. Reversing, shuffling, replanning and
  renaming all of a 5,000-cue sheet took under 0.3 s for each command.
- Data from the builds of 440e532 and 0b656db, with a night open and stopped: the replies were the same after
  the upgrade, and going back was refused with nothing lost.
- A file that can't grow: `RETRY` and `ERR not_saved`, and all 1,751 acknowledged firings were there after a
  restart. A second server was refused, on the same data through a link and on the same port.
- The data folder deleted, or swapped for a copy, while in use: ten or twelve seconds later, desks heard `RETRY`.
  Three reports sent straight after a swap heard `OK`, and weren't in the copy. I take that to be the store's way.
- Stops that touch, are empty, overlap or come out of order, and the forecast during them. `FORGET` twice, 2,500
  nights, a night across the end of summer time, and 100 managers who ask for `FIRINGS` and never read.

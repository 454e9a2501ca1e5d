# Reviews

## 2027-01-09, of 6d00c56

Everything here was tried on the built server. Times are seconds from the first cue.

### Bug: one cue that fires out of turn in a choice gives the wrong version

It goes both ways, and neither needs a lost report. By NOTES.md, a cue that fires out of turn keeps its
place within six cues, cues fit a version better if it matches more of them, and an understudy is on once
the cues fit their version best. In each case below one version matches every firing, and the other is taken.

**An understudy is missed, and the finish is two minutes out.** No earlier nights are needed.

    LX 1 0
    LX 2 20
    version principal
      SQ 1 2
      LX 3 2
    version understudy
      SQ 1u 2
      LX 3 2
    end
    LX 4 20
    version principal
      LX 5 60
    version understudy
      LX 5u 3:00
    end

- Input: LX 1 at 0, LX 2 at 20, LX 3 at 24, SQ 1u at 25 (3 s late), LX 4 at 44. Ask at 45.
- Right: nothing unmatched or skipped, `version understudy in place of principal, at choice 1`,
  `next LX 5u (understudy)` and about 3:00 remaining. That's what it gives with SQ 1u at 22.
- It gave: no `version` line, `skipped SQ 1 (principal)`, `unmatched … SQ 1u out_of_place`,
  `next LX 5 (principal)` and `remaining 0:00:58`.
- On a like sheet, the same happened when SQ 1u was early, ahead of the cues before the choice. With
  learned timings it wasn't listed as early, though the principal's SQ 1 at that time was.

**An understudy who never went on is reported, and a cue that was on the beat is blamed.**

    LX 1 0
    LX 2 20
    version principal
      LX 3 2
      SQ 1 2
    version understudy
      LX 3 2
    end
    LX 4 20

- Input: five nights of each version by the plan. Then LX 1 at 0, LX 2 at 20, SQ 1 at 21 (3 s early),
  LX 3 at 22, LX 4 at 44.
- Right: the principal's version, with nothing unmatched, and SQ 1 listed as early.
- It gave: `late … LX 4 came 22.00s after LX 3, usually 20.00s`, `version understudy in place of principal`
  and `unmatched … SQ 1 out_of_place`. `CLOSE` then learned the night into the understudy's timings.
- The version is also wrong if SQ 1 is late, at 45.

### For the owner to decide

These follow the written rules, but could hurt a user. Each was seen. "The song" is the sheet in
TICKET.md, after five nights by the plan.

1. **A pace can hide a cue that was well out.** If the song's gaps take 12, 12, 12, 10 and 14 s, the report
   has `slow … by 20%` and 0 out of step. LX 4 is 4 s over its usual gap and 2 s over at that pace, but it's
   excused for making up for SQ 2, which isn't listed either.
2. **Three late cues can pass for a pace, and put the blame on the others.** With gaps of 13, 7, 13, 7 and
   13 s, the report has `slow … by 30%`, and lists as early only the two cues that were back on the beat.
3. **A desk that's out by just a day loses its firings** (the open question in NOTES.md). If its times equal
   last night's, it hears `OK`, and after `CLOCK SQ behind 24:00:00` its cues are still `skipped`.
4. **A clock that's put right during a night can't be corrected.** With SQ 1 reported 2 s behind and SQ 2
   on time, one is `early` without `CLOCK`, and the other is `late` with it.
5. **Lost reports in an optional number read as a cut.** With `version full` (two SQ cues, 40 s) and an empty
   `version cut` whose timing is steady, a silent sound desk gives `version cut` and the next cue 40 s `late`,
   with nothing skipped. A lost report of the show's last cue isn't listed as skipped either.
6. **One late GO reads as a repeat.** Two cues called together, 4 s late and so just after the next two,
   give `repeated` and 0 out of step.
7. **Resetting the desks before `CLOSE` restarts the show.** Firing the first two cues 20 minutes after the
   end gives `repeated`, an `early` cue, and `reached` the second cue.
8. **A stop that nobody announced is learned if it's under a quarter of a long gap.** 3:40 lost in a 15:00
   interval was learned with no `held` line. After `CLOSE`, only forgetting the whole night takes it out.
9. **A replanned cue keeps its old timings.** After a gap's plan was changed from 10 s to 3 s, and played so,
   its cue was `early` for four nights.
10. **A report that first arrives after `CLOSE` is left out of its night.** It gets `IDLE`, or is listed as
    `before_opening` in the next. So is one that's sent again two nights later, which then counts twice.
11. **Anyone who can reach the managers' port can `CLOSE` or `FORGET`,** and neither can be undone.

### Tried, with nothing else found

- About 29,000 drawn nights full of skips, repeats, strays, stops and changes of version: no panic, every
  firing listed once, and each closed report as it read before. About 45,000 more with one or two known
  mishaps, compared with what was played. The bug came from those. The other differences that I read were
  nights that can be read in two ways, or are listed above.
- `CLOCK`: cases 1 and 7 of the ticket, its limits, years 0 and 9999, a leap second and other time zones.
- Empty, oversized, doubled and non-UTF-8 datagrams, commands that are cut short or sent together, and a
  sheet with a BOM, CRLF and control characters.
- Six desks racing with `CLOCK`, `CLOSE` and `OPEN`, and then a kill: the nights held as many firings as were
  acknowledged, and three that were in flight. With its journal cut short, the server refused to start.
- 20,000 firings on 5,000 cues with the longest names, and desks that chatter: under 0.2 s for each command.
  With each cue used 100 times in calls, `CLOSE` took 3 s. README.md's slow case took 14 s, at 1,000 jumps
  over 1,000 optional cues, which no real show is likely to have.

import ./history { History }
import ./samples { night_of, sheet_of, steady_as_planned }

test "the report has a line for everything that went differently" {
  sheet = sheet_of("A B C version=principal D version=understudy X end E F G H I J K")
  var history = History.new()
  for night in 0..5 {
    history.learn(sheet, night_of("A B C D E F G H I J K"), night)
  }

  theatre = Theatre { sheet, zone: zone.Zone.new_utc() }
  night = night_of("A B:8 C:12 X stop WORKERS resume:50 C X E:100 H H:1 J stop")
  expect theatre.report("friday", night, history.normals(sheet), []).join("\n") == """
    night friday opened 1970-01-01T00:00:00+00:00
    firings 11, with 2 unmatched and 1 out of step
    early 1970-01-01T00:00:18+00:00 LX B came 8.00s after LX A, usually 10.00s
    stopped 1970-01-01T00:00:50+00:00 for 0:01:00
    stopped 1970-01-01T00:04:21+00:00 and not resumed
    held 1970-01-01T00:03:50+00:00 LX E came 100.00s after LX X
    version understudy in place of principal, at choice 1
    repeated 1970-01-01T00:02:00+00:00 from LX C, after LX X
    skipped LX F through LX G, 2 cues
    skipped LX I
    reached LX J
    unmatched 1970-01-01T00:01:00+00:00 LX WORKERS during_stop
    unmatched 1970-01-01T00:04:01+00:00 LX H fired_again
    """
}

test "a slow or quick scene has a line before the stops, to the nearest percent" {
  (length, line) = each(
    ("102.5", "slow 1970-01-01T00:00:10+00:00 Song by 3%"),
    ("102.499", "slow 1970-01-01T00:00:10+00:00 Song by 2%"),
    ("85.5", "quick 1970-01-01T00:00:10+00:00 Song by 15%"),
  )
  theatre = Theatre { sheet: sheet_of("scene=Song A B:100 C:100 D:100"), zone: zone.Zone.new_utc() }
  night = night_of("A B:{length} C:{length} D:{length} stop")
  lines = theatre.report("friday", night, steady_as_planned(theatre.sheet), [])
  expect lines[lines.size - 3] == line and lines[lines.size - 2].starts_with("stopped ")
}

test "a corrected desk has a line after the slow scenes, and before the stops" {
  theatre = Theatre { sheet: sheet_of("scene=Song A B C D"), zone: zone.Zone.new_utc() }
  night = night_of("A B:11 C:11 D:11 stop")
  clocks: List<(Text, Duration)> = [("LX", 90s), ("SQ", -250ms)]
  expect theatre.report("friday", night, steady_as_planned(theatre.sheet), clocks)[2..] == [
    "slow 1970-01-01T00:00:10+00:00 Song by 10%",
    "clock LX ahead 90.00s",
    "clock SQ behind 0.25s",
    "stopped 1970-01-01T00:00:53+00:00 and not resumed",
    "reached LX D (Song)",
  ]
}

test "a night that leaves out an optional overture goes by the book" {
  sheet = sheet_of("version=overture O P Q R S T U V version=cut end A B")
  theatre = Theatre { sheet, zone: zone.Zone.new_utc() }
  expect theatre.report("friday", night_of("A"), Normals(), [])[1..] == [
    "firings 1, with 0 unmatched and 0 out of step",
    "version cut in place of overture, at choice 1",
    "reached LX A",
  ]
}

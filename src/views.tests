import ./history { History }
import ./samples { night_of, sheet_of }

test "the report has a line for everything that went differently" {
  sheet = sheet_of("A B C version=principal D version=understudy X end E F G H I J K")
  var history = History.new()
  for night in 0..5 {
    history.learn(sheet, night_of("A B C D E F G H I J K"), night)
  }

  theatre = Theatre { sheet, zone: zone.Zone.new_utc() }
  night = night_of("A B:8 C:12 X stop WORKERS resume:50 C X E:100 H H:1 J stop")
  expect theatre.report("friday", night, history.normals(sheet)).join("\n") == """
    night friday opened 1970-01-01T00:00:00+00:00
    firings 11, with 2 unmatched and 1 out of step
    early 1970-01-01T00:00:18+00:00 LX B came 8.00s after LX A, usually 10.00s
    stopped 1970-01-01T00:00:50+00:00 for 0:01:00
    stopped 1970-01-01T00:04:21+00:00 and not resumed
    held 1970-01-01T00:03:50+00:00 LX E came 100.00s after LX X
    version understudy in place of principal, at choice 1
    repeated 1970-01-01T00:02:00+00:00 from LX C, after LX X
    skipped LX F through LX G, 2 cues
    skipped LX I
    reached LX J
    unmatched 1970-01-01T00:01:00+00:00 LX WORKERS during_stop
    unmatched 1970-01-01T00:04:01+00:00 LX H fired_again
    """
}

import system { FakeLog, FakeStdout }

test "the demo prints its plan and its reasons" {
  var stdout = FakeStdout.new()
  code = with Console = edit stdout, Log = FakeLog.new() { main() }
  expect code == 0
  expect stdout.out.utf8_lossy().trim_end() == """
    Shared trip for $12.40, saving 450 s
      00:30 pick up Ana at (0, 0)
      02:00 pick up Ben at (2, 1)
      10:30 drop off Ana at (12, 8)
      11:30 drop off Ben at (11, 9)
      Ana pays $6.59 instead of $11.50
      Ben pays $5.81 instead of $10.15
    Solo trip for $6.55
      00:00 pick up Cho at (3, 3)
      04:30 drop off Cho at (9, 6)
    Solo trip for $10.60
      00:00 pick up Dev at (1, 0)
      09:00 drop off Dev at (12, 7)
    Solo trip for $9.70
      15:00 pick up Eli at (20, 2)
      23:00 drop off Eli at (4, 2)
    No car is large enough for Fay
    Why not Ana and Cho? they would save 270 s, but 0 and 1 save 450 s
    Why not Ana and Dev? together they need 5 seats, which is more than the service allows on a shared trip
    Why not Ana and Eli? in ABAB, A rides 240 s too long; in ABBA, A rides 720 s too long; in BAAB, A is picked up 1260 s late; in BABA, A is picked up 1260 s late
    """
}

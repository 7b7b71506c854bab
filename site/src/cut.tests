test "a song that skips ahead was talked over for less time than it lost" {
  gap = Gap { leaves: 6, returns: 16 }
  skipped = gap.cut(:ahead, 3)
  expect (skipped.talk, skipped.due(), skipped.jump()) == (7, 13, 3)
  slipped = gap.cut(:back, 2)
  expect (slipped.talk, slipped.due(), slipped.jump()) == (12, 18, -2)
  faithful = gap.cut(:faithful, 2)
  expect (faithful.talk, faithful.due(), faithful.jump()) == (10, 16, 0)
}

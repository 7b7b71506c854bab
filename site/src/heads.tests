import ./cut { Gap }

test "to a fast head a faithful song seems to slip back, and to a slow one it seems to skip" {
  cut = Gap { leaves: 4, returns: 14 }.cut(:faithful, 2)
  expect Head.paced(120).answer(cut) == :back
  expect Head.paced(80).answer(cut) == :ahead
}

test "a head misses a jump that matches its own drift" {
  gap = Gap { leaves: 4, returns: 16 }
  expect Head.paced(120).answer(gap.cut(:ahead, 2)) == :faithful
  expect Head.paced(80).answer(gap.cut(:back, 3)) == :faithful
}

test "a phrase jumper misses any jump to the start of a phrase, and doubts a return elsewhere" {
  outcome = each(Outcome.back, Outcome.ahead)
  expect Head.phrase_jumper.answer(Gap { leaves: 4, returns: 16 }.cut(outcome, 3)) == :faithful
  expect Head.phrase_jumper.answer(Gap { leaves: 4, returns: 18 }.cut(:faithful, 2)) == :ahead
  expect Head.phrase_jumper.answer(Gap { leaves: 4, returns: 22 }.cut(:faithful, 2)) == :back
}

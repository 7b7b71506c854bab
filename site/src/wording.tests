import ./cut { Gap, Outcome }

fn place(returns: Int, outcome: Outcome, said: Outcome) -> Text {
  head_place(Answer { cut: Gap { leaves: 4, returns }.cut(outcome, 2), said })
}

test "a wrong answer says where the player's head was" {
  expect place(14, :faithful, :back) == "running ahead"
  expect place(14, :ahead, :faithful) == "running ahead"
  expect place(14, :ahead, :back) == "running ahead"
  expect place(14, :faithful, :ahead) == "lagging behind"
  expect place(14, :back, :faithful) == "lagging behind"
  expect place(14, :back, :ahead) == "lagging behind"
  expect place(16, :back, :faithful) == "at the start of a phrase"
  expect place(16, :faithful, :faithful) == "in step with the song"
}

import ./shelves { marks_for }
import ./song { SongNumber }
import ./tape { Tape }

test "half a point of drift is rounded away from zero" {
  gap = Gap { leaves: 5, returns: 21 }
  expect [19, 23, 21, 5, 32].map(beat => Mark { gap, beat }.drift()) == [-13, 13, 0, -100, 69]
}

test "one wild mark doesn't hide a small drift" {
  marks = marks_for([(12, 1), (13, 1), (14, 0), (15, 1), (16, 1), (18, 1), (20, 2), (22, -6)])
  expect marks.map(mark => mark.drift()) == [8, 8, 0, 7, 6, 6, 10, -27]
  expect kept_drifts(marks) == [6, 6, 7, 8] and verdict(marks) == :fast(7)
}

test judge {
  [0, 0, 6, 7]   => :steady
  [0, 0, 7, 7]   => :fast(4)
  [-7, -6, 0, 0] => :steady
  [-7, -7, 0, 0] => :slow(4)
  [-7, 0, 0, 8]  => :steady
  [-8, 0, 0, 8]  => :scattered
  [9, 9, 9, 25]  => :scattered
}

test "six marks of eight at a phrase's start or the song's end make a jumper, and five don't" {
  five = marks_for([(12, 0), (13, -1), (19, 1), (20, 0), (21, -1), (14, 0), (15, 0)])
  expect verdict(five + marks_for([(22, 6)])) == :phrase
  expect verdict(five + marks_for([(22, 5)])) == :steady
}

test "two sides are pooled before any drift is dropped" {
  right = Tape(1).b_gaps.map(gap => Mark { gap, beat: gap.returns })
  fast = marks_for([(14, 1), (15, 1), (12, 1), (13, 1), (20, 2), (18, 2), (16, 2), (14, 2)])
  expect fast.map(mark => mark.drift()) == [7, 7, 8, 8, 10, 11, 13, 14]
  expect verdict(right) == :steady and verdict(fast) == :fast(9)
  expect kept_drifts(right + fast) == [0, 0, 0, 0, 7, 7, 8, 8] and verdict(right + fast) == :fast(4)
}

// README.md's rules for side B, in floating point and with no sorting.
fn plain_verdict(marks: [Mark]) -> Verdict {
  if F64(marks.count(mark => [8, 16, 24, 32].has(mark.beat))) >= 0.75 * F64(marks.size) {
    return :phrase
  }

  var drifts = marks.map(mark => {
    (100.0 * F64(mark.beat - mark.gap.returns) / F64(mark.gap.returns - mark.gap.leaves)).round()
  })

  while 2 * drifts.size > marks.size {
    drifts.remove(drifts.find_where(it => drifts.all(other => it <= other)) else panic("no least"))
    drifts.remove(drifts.find_where(it => drifts.all(other => it >= other)) else panic("no most"))
  }

  if drifts.any(high => drifts.any(low => high - low > 15.0)) { return :scattered }
  var total = 0.0
  for drift in drifts { total += drift }
  match (total / F64(drifts.size)).round().to_int_clamped() {
    -3..=3 => :steady
    mean if mean > 0 => :fast(mean)
    mean => :slow(-mean)
  }
}

type Slip = Int where -3 <= it <= 3

test "the verdict agrees with a plain model" (first: SongNumber, lean: Slip, slips: [Slip; 24]) {
  var marks = List<Mark>()
  for side in 0..3 {
    for gap in Tape(1 + (first + side) % 99_999).b_gaps {
      marks.push(Mark { gap, beat: gap.returns + lean + slips[marks.size] })
    }

    expect verdict(marks) == plain_verdict(marks)
    expect ranked_drifts(marks).filter(it => not it.is_dropped).map(it => it.drift)
      == kept_drifts(marks)
  }
}

// The verdicts from 200 B sides, for a player whose head has got to the beat `place`.
fn verdicts_for(place: fn(Gap) -> Int) -> List<Verdict> {
  List.filled_by(200, i => verdict(Tape(i + 1).b_gaps.map(gap => Mark { gap, beat: place(gap) })))
}

fn place_at_pace(gap: Gap, percent: Int) -> Int { gap.leaves + (gap.length() * percent + 50) / 100 }

test "one side finds a head that keeps time, is 5% out, or jumps to a phrase" {
  expect verdicts_for(gap => gap.returns).all(it => it == :steady)
  expect verdicts_for(gap => place_at_pace(gap, 105)).count(it => it is :fast(4..=8)) >= 195
  expect verdicts_for(gap => place_at_pace(gap, 95)).count(it => it is :slow(4..=8)) >= 195
  for reach in [0, 4, 7] {
    expect verdicts_for(gap => (gap.returns + reach) / 8 * 8).all(it => it == :phrase)
  }
}

// A speaker for page tests, which keeps time by the test's clock.
import ./speaker { Speaker }

pub data FakeSpeaker { works: Bool = true, started: Moment = Moment.epoch() }

pub FakeSpeaker is Speaker {
  fn play(edit self, _samples: [F32]) -> Bool {
    @started = Clock.now()
    @works
  }

  fn stop(self) {}

  fn seconds_played(self) -> F64 { F64((Clock.now() - @started).ms()) / 1000.0 }
}

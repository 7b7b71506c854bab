# Mistakes that once got past the tests and proofs, or easily could, for plant_mistakes.py.
#
#   * a title    @ a file in site/src    - text to replace    + its replacement
#   $ a check that has to fail

* babble: syllables count as uneven when they barely differ
@ babble.stet
-   5 * max(a, b) >= 6 * min(a, b)
+   20 * max(a, b) >= 21 * min(a, b)
$ stet prove are_uneven

* report: one slip counts as a habit
@ habits.stet
- count_matches(:paced(100), answers) + 2
+ count_matches(:paced(100), answers) + 1
$ stet test site/src/habits.tests --only "one slip"

* picture: a take that runs past the end of the song is cut off
@ roll.stet
- beats = max(song_beats, due + return_beats)
+ beats = song_beats
$ stet test site/src/reveal.tests --only "makes room"

* picture: "due here" doesn't move when the picture is widened
@ roll.stet
- F64(due) / F64(beats)
+ F64(due) / F64(song_beats)
$ stet test site/src/reveal.tests --only "makes room"

* picture: his words are timed from the start of the take
@ game.stet
- (deck.beat - F64(@cut.gap.leaves)) * F64(@beat_size)
+ deck.beat * F64(@beat_size)
$ stet test site/src/boombox.tests --only "pile up"

* cover: the song is mixed into the talk as it's recorded
@ recording.stet
-   @splice(cut, voice.speak(babble, cut.talk * @beat_size))
+   spoken = voice.speak(babble, cut.talk * @beat_size)
+   start = cut.gap.leaves * @beat_size
+   @splice(cut, List.filled_by(spoken.size, i => spoken[i] + 0.3 * @samples[start + i]))
$ stet prove record_interrupted
$ stet test site/src/game.tests --only "no stretch"

* cover: the game mixes the song into a recorded take
@ game.stet
-     :a => deck.play(:interrupted, @master.record_interrupted(@cut, new_babble()), @beat_size)
+     :a => {
+       var samples = @master.record_interrupted(@cut, new_babble())
+       for i in @cut.gap.leaves * @beat_size..@cut.due() * @beat_size {
+         samples[i] += 0.3 * @master.samples[i]
+       }
+       deck.play(:interrupted, samples, @beat_size)
+     }
$ stet prove
$ stet test site/src/game.tests --only "no stretch"

* cover: the deck changes a take on its way to the speaker
@ deck.stet
- not Speaker.play(samples)
+ not Speaker.play(samples.reversed())
$ stet prove

* uncovered: the song under him is the stretch before the return
@ recording.stet
-   start = cut.gap.leaves * @beat_size
+   start = max(0, cut.gap.returns - cut.talk) * @beat_size
$ stet prove record_uncovered
$ stet test site/src/reveal.tests --only "would have played on"

* uncovered: the song under him plays slow
@ recording.stet
- 0.85 * @samples[start + i] + 0.15 * spoken[i]
+ 0.85 * @samples[start + i - i / 100] + 0.15 * spoken[i]
$ stet prove record_uncovered
$ stet test site/src/reveal.tests --only "would have played on"

* speaker: the buffer has another sample rate
@ speaker.stet
- create_buffer(1, samples.size, sample_rate)
+ create_buffer(1, samples.size, sample_rate + 12_100)
$ stet build && SITE=site/tmp/site site/test/speaker.mjs

* speaker: the sound starts later than the picture
@ speaker.stet
- node.start(@started_at)
+ node.start(@started_at + 0.05)
$ stet build && SITE=site/tmp/site site/test/speaker.mjs

* speaker: the last sound plays on under the next
@ speaker.stet
-   wake(context)
-   stop_source()
+   wake(context)
$ stet build && SITE=site/tmp/site site/test/speaker.mjs

* speaker: a stopped tape plays on
@ speaker.stet
- fn stop(self) { stop_source() }
+ fn stop(self) {}
$ stet build && SITE=site/tmp/site site/test/speaker.mjs

* speaker: the fade takes the last notes with it
@ speaker.stet
- set_value_at_time(1, end - 0.05)
+ set_value_at_time(1, end - 2.0)
$ stet build && SITE=site/tmp/site site/test/speaker.mjs

* babble: he loops three lengths, which the rule on neighbors allows
@ babble.stet
-     length = Length.of((pace * (rng.normal() * 0.5).exp()).to_int_clamped()) else continue
+     length: Length = [120, 180, 260][babble.syllables.size % 3]
@ babble.stet
-  or babble.would_loop_with(length) { continue }
+  { continue }
$ stet prove site/src/babble.stet

* pulse: his pitch is high and low by turns, every 500 ms
@ babble.stet
-     babble.say(invent_syllable(edit rng, length))
+     pitch = if spoken / 500 % 2 == 0 { 190.0 } else { 100.0 }
+     babble.say(Syllable { ..invent_syllable(edit rng, length), pitch })
$ stet test site/src/babble.tests --only "pulse of its own"
$ stet test site/src/voice.tests --only "no one talk"

* pulse: each babble is loud and soft by turns, at a rate of its own
@ babble.stet
-     babble.say(invent_syllable(edit rng, length))
+     loudness = if spoken / (300 + seed.floor_mod(41) * 17) % 2 == 0 { 1.0 } else { 0.65 }
+     babble.say(Syllable { ..invent_syllable(edit rng, length), loudness })
$ stet test site/src/babble.tests --only "pulse of its own"

* pulse: in one babble of five, a syllable starts on every beat of its own
@ babble.stet
-     length = Length.of((pace * (rng.normal() * 0.5).exp()).to_int_clamped()) else continue
+     beat = 450 + seed.floor_mod(200)
+     drawn = (pace * (rng.normal() * 0.5).exp()).to_int_clamped()
+     left = beat - spoken % beat
+     is_snapped = seed % 5 == 0 and drawn > left - 70 and rng.chance(0.95)
+     length = Length.of(if is_snapped { left } else { drawn }) else continue
$ stet test site/src/babble.tests --only "for a minute"

* pulse: every third syllable ends a word
@ babble.stet
-     babble.say(invent_syllable(edit rng, length))
+     ends_word = babble.syllables.size % 3 == 2
+     babble.say(Syllable { ..invent_syllable(edit rng, length), ends_word })
$ stet test site/src/babble.tests --only "no meter"

* pulse: the voice swells twice a second
@ voice.stet
- voice.next_sample(syllable.consonant.hiss) * signal
+ voice.next_sample(syllable.consonant.hiss) * (0.75 + 0.25 * (12.6 * seconds(at)).sin()) * signal
$ stet test site/src/voice.tests --only "no one talk"

* pulse: the voice's pitch wavers twice a second
@ voice.stet
-       samples[at] =
+       voice.pose.pitch += 0.015 * (12.6 * seconds(at)).sin()
+       samples[at] =
$ stet test site/src/voice.tests --only "no one talk"

* link: one tape in thousands gets another take
@ tape.stet
- random.stream(number, 1)
+ random.stream(number % 99_990, 1)
$ stet test site/src/tape.tests --only "99,999"

* link: a chord changes in songs that tape 1 isn't like
@ composer.stet
- [0, 3, 1, 4, 3, 5, 4, 0]
+ [0, 3, 1, 4, 3, 1, 4, 0]
$ stet test site/src/tape.tests --only "always been"

* link: the page opens another tape than its address names
@ game.stet
- pub live tape = Tape(@number)
+ pub live tape = Tape(1 + (@number - 1) % 65_536)
$ stet test site/src/game.tests --only "a link plays"

* cover: he runs out of words in a long take
@ game.stet
- size.ceil_div(samples_per_millisecond))
+ min(10_000, size.ceil_div(samples_per_millisecond)))
$ stet test site/src/game.tests --only "a link plays"

* report: a steady player is told that they're hard to pin down
@ habits.stet
- fit(:steady, answers).matches >= 2 * long_takes
+ fit(:steady, answers).matches >= 2 * long_takes and long_takes < 30
$ stet prove verdict

* tape: a third take is too short for the report
@ tape.stet
- Rung { length: 10, ends_on_phrase: true }
+ Rung { length: 9, ends_on_phrase: true }
$ stet prove site/src/tape.stet

* band: the notes between beats drag more and more as the song goes on
@ band.stet
- samples[note.start * tick..note.end * tick]
+ samples[note.start * tick + note.start % 2 * note.start * 40..note.end * tick]
$ stet test site/src/band.tests --only "every tempo"

* count: the tuner's needle twitches on every beat
@ boombox.stet
- station={song.number % 40}
+ station={song.number % 40 + deck.beat.to_int_clamped() % 2}
$ stet build && SITE=site/tmp/site site/test/speaker.mjs

* count: the cones thump on every beat
@ deck.stet
- @level = signal.level(samples, at)
+ @level = signal.level(samples, at) * (1.0 - @beat.floor_mod(1.0))
$ stet build && SITE=site/tmp/site site/test/speaker.mjs

* count: the lamp blinks twice a second
@ boombox.css
- .on-air .lamp-words { fill: white }
+ .on-air .lamp-words { fill: white; animation: blink 0.5s infinite }
+ @keyframes blink { to { opacity: 0 } }
$ stet build && SITE=site/tmp/site site/test/speaker.mjs

* shelf: a new tape wipes a long shelf
@ address.stet
- pub fn new_tape() { router.push(link_to(new_song())) }
+ pub fn new_tape() {
+   if saved.shelved.tapes.size > 50 { saved.erase() }
+   router.push(link_to(new_song()))
+ }
$ stet prove

* shelf: a long shelf is cleared even if the player says no
@ shelf_view.stet
- if is_sure { screens.clear_shelf() }
+ if is_sure or saved.shelved.tapes.size > 50 { screens.clear_shelf() }
$ stet prove

* shelf: a finished tape is picked up again
@ shelf.stet
- .is_finished(last.side) { none } else { last }
+ .answers.is_empty() { none } else { last }
$ stet test site/src/shelf.tests

* report: a long shelf never gets a habit
@ habits.stet
- 2 * long_takes and stands_out(habit, answers)
+ 2 * long_takes and long_takes < 99 and stands_out(habit, answers)
$ stet prove verdict

* side B: the reels stop where the song was due
@ boombox.stet
- game.progress is :talking | :marking
+ game.progress is :talking
$ stet build && SITE=site/tmp/site site/test/marking.mjs

* side B: he cuts in so late that only one place can be due
@ tape.stet
- const fewest_possible_dues = 4
+ const fewest_possible_dues = 1
$ stet prove site/src/tape.stet
$ stet test site/src/tape.tests --only "where he cuts in"

* side B: a mark at the song's end is given to Web Audio
@ speaker.stet
-   if samples.is_empty() { return true }
+   if samples.size < 0 { return true }
$ stet build && SITE=site/tmp/site site/test/marking.mjs

* side B: an answer on side A erases the marks
@ shelf.stet
- :answer(answer) => answers.push(answer)
+ :answer(answer) => (answers, marks) = (answers + [answer], [])
$ stet prove site/src/shelf.stet

* side B: the bare address doesn't wait for what a crash took
@ address.stet
- (@picked_at else return) + 10s
+ (@picked_at else return) + 0s
$ stet test site/src/address.tests --only "come back"

* counter: it keeps count while he talks
@ counter.stet
- heard < cut.gap.leaves or (
+ heard < cut.due() or (
$ stet prove site/src/counter.stet
$ stet build && SITE=site/tmp/site site/test/marking.mjs

* counter: it shows where the song came back before the answer
@ game.stet
- @take_index < @takes_done
+ @take_index <= @takes_done
$ stet test site/src/counter.tests --only "until the answer"
$ stet build && SITE=site/tmp/site site/test/marking.mjs

* counter: it doesn't jump with the song
@ counter.stet
- heard + cut.jump()
+ heard
$ stet prove site/src/counter.stet

* counter: it turns over half a beat early
@ place.stet
- deck.beat.floor()
+ deck.beat.round()
$ stet build && SITE=site/tmp/site site/test/speaker.mjs

* counter: its digits are too small for a phone
@ boombox.css
- 700 40px
+ 700 32px
$ stet build && SITE=site/tmp/site site/test/digits.mjs

* side B: the Enter that confirms a mark also presses "Next take"
@ take_screen.stet
- on.keydown.enter.prevent
+ on.keydown.enter
$ stet test site/src/marking.tests --only "holding it"

* side B: an Enter that was already down confirms the first mark
@ take_screen.stet
- if not event.repeat { game.confirm_mark() }
+ game.confirm_mark()
$ stet test site/src/marking.tests --only "down before"

* damage: a tape with a damaged number pushes out the real one
@ damage.stet
- is some(earlier) and is_own(number, earlier) { continue }
+ is some(earlier) and not is_own(number, earlier) { continue }
$ stet test site/src/damage.tests --only "whichever comes first"

* damage: a lost tape isn't counted
@ damage.stet
- if lost > 0 { :tapes(lost) }
+ if lost > 1 { :tapes(lost) }
$ stet prove site/src/damage.stet

* damage: marks with a damaged name read as none
@ damage.stet
- fields.size > 2
+ fields.size > 3
$ stet test site/src/damage.tests --only "one wrong byte"

* damage: clearing leaves a second kept copy
@ shelf_storage.stet
- kept.starts_with("{key}.")
+ kept is "shelf.unread" | "shelf.replaced"
$ stet test site/src/damage.tests --only "clearing leaves none"

* layout: a listed take keeps to two lines with large text
@ take_log.css
- (width < 16.75rem)
+ (width < 1rem)
$ stet build && SITE=site/tmp/site site/test/layout.mjs

* counter: it stays where a mark's sound ended
@ counter.stet
- if has_ended => first_beat(track, cut)
+ if has_ended and heard < 2 => first_beat(track, cut)
$ stet prove site/src/counter.stet

* counter: the reading that a report kept comes back after a stop
@ deck.stet
-   @level = 0.0
-   @left_at = none
+   @level = 0.0
$ stet test site/src/counter.tests --only "a report kept"

* side B: a mark outlasts starting the take again
@ game.stet
- pub fn play_take() {
-   @marked_beat = none
+ pub fn play_take() {
$ stet test site/src/marking.tests --only "removes its mark"

* tabs: damage to another tape counts as a clearing
@ saved.stet
-  and latest.loss is none { @clearings
+  { @clearings
$ stet test site/src/damage.tests --only "goes on taping"

* tabs: nothing listens to other tabs
@ app.stet
- import ./other_tabs  //
+ //
$ stet test site/src/other_tabs.tests --only "silences a take"

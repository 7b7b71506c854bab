# Mistakes that once got past the tests and proofs, for plant_mistakes.py.
#
#   * a title    @ a file in site/src    - text to replace    + its replacement
#   $ a check that has to fail

* babble: syllables count as uneven when they barely differ
@ babble.stet
-   5 * max(a, b) >= 6 * min(a, b)
+   20 * max(a, b) >= 21 * min(a, b)
$ stet prove are_uneven

* report: one slip counts as a habit
@ reading.stet
- count_matches(:paced(100), answers) + 2
+ count_matches(:paced(100), answers) + 1
$ stet test site/src/reading.tests --only "one slip"

* picture: a take that runs past the end of the song is cut off
@ roll.stet
- beats = max(song_beats, due + return_beats)
+ beats = song_beats
$ stet test site/src/reveal.tests --only "makes room"

* picture: "due here" doesn't move when the picture is widened
@ roll.stet
- F64(due) / F64(beats)
+ F64(due) / F64(song_beats)
$ stet test site/src/reveal.tests --only "makes room"

* picture: his words are timed from the start of the take
@ game.stet
- (deck.beat - F64(@cut.gap.leaves)) * F64(@beat_size)
+ deck.beat * F64(@beat_size)
$ stet test site/src/take_screen.tests --only "pile up"

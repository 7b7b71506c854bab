# Reviews

## 2027-01-09, after the tape counter

All of this was tried on the built page in Chromium, with real clicks, taps and keys. The sound's
clock was pushed forward to save time. Nothing was judged by ear or with a real screen reader.

- The ticket's cases, and Enter held on the picture, on Confirm and in the last take.
- Random play on both sides of over a dozen tapes, 99,999 among them. About 1,000 of the counter's
  readings were compared with the samples that were sounding, or with where it should rest. None
  was wrong, and in 1,000 looks at an unanswered take it never gave a number after the cut-in.
- Flipping or going back during a replay of take 9 or 10, double clicks, dragging off the picture,
  and seven screens from 280 to 1,366 pixels wide.
- Two tabs on one take, clearing from another tab, full storage (the player is told), a shelf of
  1,000 tapes, and killing the browser a tenth of a second after an answer or a clearing.

### One small bug

**To a screen reader, side A's reveal and the counter give different numbers for one place.**
- Input: open `?tape=1`, start taping, answer the first take, and choose "Hear what he covered".
  Read the page's accessibility tree just as the song comes back.
- Right answer: both say 12. The ticket and README.md have the counter "counted as the reveals count
  it", and case 4 has it read 12 there. Side B's reveal also says "beats in".
- What it did: the counter is "Tape counter: 12 beats in", and the reveal's picture is "The song,
  which came back at beat 13". That's the only place that this reveal numbers, and it's one more
  than the counter in every take on side A. A sighted player doesn't meet it.

### For the owner to decide

README.md names the first three of these gaps.

1. **One damaged value hides the whole shelf, and the player isn't told.** With three finished tapes
   and one mark changed by hand to 33, the page opened with no shelf and no notice. The next answer
   began a new shelf. The old text was kept under "shelf.unread", but the page can't bring it back,
   and "Clear the shelf" doesn't erase it.
2. **Of two answers at the same instant in two tabs, one is lost.** With a script pressing a key on
   tapes 5 and 6 together, that happened 9 times out of 9. The losing tab went back to the learning
   screen without a word. One person could hardly do this by hand.
3. **The counter shows dashes from the cut-in until the answer or the first mark,** though the ticket
   has it follow a take. Numbers there would keep count for the player, which SPEC.md is against.
4. **On a screen 280 pixels wide the digits are 11.4 pixels high.** The ticket asks for 12 on a phone,
   and its case is 320 wide, where they're 13.2.

## 2027-01-09, a second look

**No new bug was found.** The code is as it was for the review above, so that one's bug still stands.
This one looked elsewhere, on the built page in Chromium unless it says otherwise. Again the sound's
clock was pushed forward, and nothing was judged by ear or with a real screen reader.

- The samples of 200 takes on 20 A sides. Each return matched the song at just one beat, with the
  jump that the reveal gave. Nothing clipped, and his talk didn't follow the song or its beat.
- All 99,999 tapes as JavaScript, by `stet test --js site/src/tape.tests`. They match their
  fingerprints.
- Both verdicts as native code, on 10,000 tapes, for heads from half to twice the tempo. Side A
  misses habits as often as README.md says. Side B found every head that's 10 to 30% out.
- Storage that's blocked, or is full and then freed, a site without HTTPS, a crash after the date
  was set back, leaving in mid-take and coming back, and sound that's suspended in mid-take.
- Seventeen odd addresses, sorting a report and then changing tape, keys under the open dialog, double
  taps, 2,000 moves of one mark, a slow processor, dark mode, high contrast and an Arabic locale.

### For the owner to decide

1. **Tapes on the shelf can't always be told apart.** Answer a take on each of tapes 4, 12 and 14.
   The shelf lists "Cherry Heartbeat" three times, with no number, and only a colored edge differs.
   There are 100 titles, so a shelf of a dozen tapes has an even chance of a pair.
2. **"Hear what he covered" can cut a note off with no fade,** which is likely to click. In take 8 of
   tape 7, the sound steps by 0.15 at the jump, six times as far as any step in the 30 ms before.
   Of the 200 replays, 9 stepped over twice as far. The takes themselves fade at both cuts.
3. **A link with a damaged number opens another song, and doesn't say so.** On an empty shelf,
   `?tape=7.` (with a sentence's full stop) opened tape 42311, and rewrote the address. A test shows
   that this is meant, but two friends could compare scores on different tapes.
4. **Side B can tell a very fast head that it jumps to a phrase.** On tape 31, a head that's 50% fast
   marks 32, 32, 32, 30, 32, 32, 32 and 26. It gets that verdict, beside drifts of +27 to +54%. This
   follows README.md's table, and happens on 7% of tapes at that pace, and under 1% at 40% fast.
5. **Large text crowds a narrow screen.** At 390 pixels wide, with the browser's font size at 24, the
   four phrase buttons overlap, side A's meters lose their lamps, and a page with a shelf scrolls
   sideways. The game can still be played.
6. **Another tab's answer can swap a song that the player has begun to learn.** Open the bare
   address, play the song and stop it, and answer on tape 5 in another tab, all in ten seconds. The
   first tab changes to tape 5. README.md names this gap, and no answer is lost.

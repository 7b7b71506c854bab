# Reviews

## 2027-01-09, after the tape counter

All of this was tried on the built page in Chromium, with real clicks, taps and keys. The sound's
clock was pushed forward to save time. Nothing was judged by ear or with a real screen reader.

- The ticket's cases, and Enter held on the picture, on Confirm and in the last take.
- Random play on both sides of over a dozen tapes, 99,999 among them. About 1,000 of the counter's
  readings were compared with the samples that were sounding, or with where it should rest. None
  was wrong, and in 1,000 looks at an unanswered take it never gave a number after the cut-in.
- Flipping or going back during a replay of take 9 or 10, double clicks, dragging off the picture,
  and seven screens from 280 to 1,366 pixels wide.
- Two tabs on one take, clearing from another tab, full storage (the player is told), a shelf of
  1,000 tapes, and killing the browser a tenth of a second after an answer or a clearing.

### One small bug

**To a screen reader, side A's reveal and the counter give different numbers for one place.**
- Input: open `?tape=1`, start taping, answer the first take, and choose "Hear what he covered".
  Read the page's accessibility tree just as the song comes back.
- Right answer: both say 12. The ticket and README.md have the counter "counted as the reveals count
  it", and case 4 has it read 12 there. Side B's reveal also says "beats in".
- What it did: the counter is "Tape counter: 12 beats in", and the reveal's picture is "The song,
  which came back at beat 13". That's the only place that this reveal numbers, and it's one more
  than the counter in every take on side A. A sighted player doesn't meet it.

### For the owner to decide

README.md names the first three of these gaps.

1. **One damaged value hides the whole shelf, and the player isn't told.** With three finished tapes
   and one mark changed by hand to 33, the page opened with no shelf and no notice. The next answer
   began a new shelf. The old text was kept under "shelf.unread", but the page can't bring it back,
   and "Clear the shelf" doesn't erase it.
2. **Of two answers at the same instant in two tabs, one is lost.** With a script pressing a key on
   tapes 5 and 6 together, that happened 9 times out of 9. The losing tab went back to the learning
   screen without a word. One person could hardly do this by hand.
3. **The counter shows dashes from the cut-in until the answer or the first mark,** though the ticket
   has it follow a take. Numbers there would keep count for the player, which SPEC.md is against.
4. **On a screen 280 pixels wide the digits are 11.4 pixels high.** The ticket asks for 12 on a phone,
   and its case is 320 wide, where they're 13.2.

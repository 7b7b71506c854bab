import json
import test_tabs { BrowserTab, css }
import ./band
import ./composer { compose }
import ./listening {
  FakeSpeaker, answer_takes, confirm_at, counter_digits, heading, is_uncovered, listen,
  miss_first_take, one_beat, open_game, start_take, step_mark_to, wait_for_return, wait_for_silence,
}
import ./shelf { Shelf }
import ./speaker { Speaker }
import ./tape { Tape }

with test_tabs, Speaker = FakeSpeaker {}

test "the picture shows where the song was due, and where it came back" {
  tab = miss_first_take()
  expect tab.is_visible(
    "He talked for 3 beats. You said “carried on”, as if your head was running ahead."
  )
  expect tab.attribute(css(".cover"), "x") == "6" and tab.attribute(css(".cover"), "width") == "3"
  expect tab.attribute(css(".due"), "x1") == "9"
  expect tab.attribute(css(".ribbon polygon"), "points") == "9,0 15,0 18,1 12,1"

  // The first note back is 7 semitones above the tonic.
  on_tape = css(".lane:has(.cover) .returned .note:first-child")
  in_song = css(".lane:has(.due) .returned .note:first-child")
  expect tab.attribute(on_tape, "x") == "9" and tab.attribute(in_song, "x") == "12"
  expect tab.attribute(on_tape, "y") == "9" and tab.attribute(in_song, "y") == "9"
}

test "a screen reader is told how many beats in the song came back" {
  (take_number, beats) = each((1, 12), (5, 24))
  tab = start_take(:a, take_number)
  answer_takes(tab, "c")
  expect tab.name_of(css(".lane:has(.due)")) == "The song, which came back {beats} beats in"
}

// Every number that's seen or spoken as a place, as in "12 beats in", "at 12" or "beat 12".
fn places(tab: BrowserTab) -> List<Int> {
  slider = css(".slider")
  spoken = if tab.count(slider) == 1 { tab.attribute(slider, "aria-valuetext") } else { none }
  text = "{tab.screen()} {spoken else ""}".replace(",", " ").replace(")", " ")
  words = text.replace("beats in", "beats-in ").words().list()
  var found = List<Int>()
  for i, word in words {
    number = word.to_int() else continue
    if words[i - 1] is "at" | "beat" or words.get(i + 1) == "beats-in" { found.push(number) }
  }

  found
}

// Each take is answered just as the song comes back, so the counter is at the reveal's one place.
test "in every take on side A, the reveal numbers its place as the counter does" {
  set_time_limit(120s)
  tab = open_game()
  tab.set_frame_rate(10)
  tab.click("Start taping")
  for cut in Tape(1).a_cuts {
    if tab.is_visible("Next take") { tab.click("Next take") }
    listen(cut.due() * 545ms + 300ms)
    tab.click("Carried on")
    counted = counter_digits(tab).to_int() else panic("an answered take has a reading")
    expect places(tab) == [counted, counted]
  }
}

test "in every take on side B, the mark and its reveal number their places as the counter does" {
  set_time_limit(120s)
  tab = start_take(:b, 1)
  for gap in Tape(1).b_gaps {
    if tab.is_visible("Next take") { tab.click("Next take") }
    wait_for_silence(tab)
    step_mark_to(tab, gap.returns)
    counted = counter_digits(tab).to_int() else panic("a mark has a reading")
    expect places(tab) == [counted, counted, counted]
    tab.click("Confirm")
    expect places(tab) == [counted, counted, counted]
  }
}

// In the last take the song is due at beat 28, and returns at beat 26.
test "the picture makes room for a take that runs past the end of the song" {
  set_time_limit(120s)
  tab = start_take(:a, 10)
  answer_takes(tab, "b")
  expect heading(tab) == "Yes! It slipped back 2 beats."
  expect tab.attribute(css(".lane:has(.cover)"), "viewBox") == "0 0 34 25"
  expect tab.attribute(css(".due-label"), "style") is some(style) and style.contains("82.35")
}

test "hearing what he covered replays the take, with only his part changed" {
  tab = miss_first_take()
  tab.click("Hear what he covered")
  listen(4s)
  expect tab.count(css(".lane:has(.cover) .playhead")) == 1 and tab.count(css(".bubble")) == 0
  (covered, uncovered) = (Speaker.play.calls[0].args.samples, Speaker.play.calls[1].args.samples)
  expect covered != uncovered and covered[9 * one_beat..] == uncovered[9 * one_beat..]
  expect tab.name_of(css(".tally")) == "0 right out of 1"
}

test "what he covered is the song as it would have played on, over a quiet announcer" {
  miss_first_take().click("Hear what he covered")
  heard = Speaker.play.calls[1].args.samples
  expect heard[..6 * one_beat] == band.perform(compose(1))[..6 * one_beat]
  expect is_uncovered(heard, 6, 9)
}

test "a double click on an answer doesn't press the button that takes its place" {
  set_time_limit(120s)
  tab = start_take(:a, 1)
  wait_for_return(tab)
  tab.point_at("Slipped back", 60.0, 50.0)
  tab.double_click("Slipped back")
  expect tab.is_visible("Take 1 of 10") and tab.bounding_box("Next take").width > 60.0
}

// In side B's sixth take he cuts in 5 beats into the song, and talks for 16.
test "only the confirmed mark is kept, and the song comes back where it was due" {
  set_time_limit(120s)
  tab = start_take(:b, 6)
  song = band.perform(compose(1))
  wait_for_silence(tab)
  step_mark_to(tab, 24)
  confirm_at(tab, 19)
  saved = json.decode<Shelf>(tab.stored(:unsent, "shelf") else "")
  expect saved.tape(1).marks.map(mark => mark.beat) == [21, 21, 24, 26, 16, 19]
  expect Speaker.play.calls.last()?.args.samples == song[21 * one_beat..27 * one_beat]
  expect tab.attribute(css(".playhead"), "x1") == "21"
  expect heading(tab) == "Your mark was 2 beats behind."
  expect tab.is_visible("He talked for 16 beats, so that's a drift of -13%.")
  expect tab.attribute(css("line.mark"), "x1") == "19" and tab.attribute(css(".due"), "x1") == "21"
  expect tab.texts(css(".flagged small")) == ["your mark, 19 beats in", "due here, 21 beats in"]
  expect tab.name_of(css(".tally")) == "6 of 8 marked" and tab.count(css(".tally .off")) == 1

  plays = Speaker.play.calls.size
  tab.press("right")
  tab.click("Hear what he covered")
  heard = Speaker.play.calls[plays].args.samples
  expect heard[21 * one_beat..] == song[21 * one_beat..27 * one_beat]
  expect is_uncovered(heard, 5, 21)
}

test "a mark that's right or ahead is told so, and the next take has no mark" {
  (beat, verdict, drift) = each(
    (16, "Yes! Your mark was right on the beat.", "0%"),
    (17, "Your mark was 1 beat ahead.", "+8%"),
  )
  tab = start_take(:b, 5)
  confirm_at(tab, beat)
  expect heading(tab) == verdict
  expect tab.is_visible("He talked for 12 beats, so that's a drift of {drift}.")
  tab.press("enter")
  expect tab.is_visible("Take 6 of 8") and tab.is_disabled("Confirm")
}

test "side B's reveal follows the song with its playhead, and keeps both of its flags" {
  tab = start_take(:b, 1)
  confirm_at(tab, 6)
  tab.set_frame_rate(20)
  flags = css(".flagged small")
  words: List<Text> = ["your mark, 6 beats in", "due here, 21 beats in"]
  expect tab.texts(flags) == words
  tab.click("Play the song")
  listen(5200ms)
  expect counter_digits(tab) == "09" and tab.texts(flags) == words
  expect tab.attribute(css(".playhead"), "x1")?.to_float() is some(x) and 9.0 < x < 10.0
  tab.click("Stop the song")
  expect counter_digits(tab) == "--" and tab.texts(flags) == words
}

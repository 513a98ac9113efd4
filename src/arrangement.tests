import ./accidentals
import ./checking
import ./samples

fn up(name: Str, words: Str, lowest: Str, highest: Str) -> Arrangement {
  grade = Grade { range: samples.range_of(lowest, highest) }
  music = samples.music(words)
  if checking.find_fault(samples.page(words), music) is not none { panic("a fault") }
  arrange(music, samples.interval_up(name), grade, 0)
}

test "accidentals are worked out again for the new key" {
  expect up("M2", "F:major Bn4 B4 Eb5~ | E5 En5", "C4", "C6")
    == Arrangement { page: samples.page("G:major C#5 C5 Fn5~ | F5 F#5"), octaves: 0 }
}

test "the whole page drops an octave to fit" {
  expect up("M6", "C:major C5 G5", "C4", "C6")
    == Arrangement { page: samples.page("A:major A4 E5"), octaves: -1 }
}

test "a page that can't fit stays at the named interval" {
  expect up("P5", "C:major C4 D5", "C4", "C5")
    == Arrangement { page: samples.page("G:major G4 A5"), octaves: none }
}

fn expect_up_a_tone(words: Str, expected: Str) {
  expect up("M2", words, "C3", "C6").page == samples.page(expected)
}

test "a note that's tied into a passage has the accidental that it needs the second time" {
  expect_up_a_tone("C:major F#4~ |: F#4 F4 :|", "D:major G#4~ |: G#4 G4 :|")
  expect_up_a_tone("C:major F#4~ :|: F#4~ | F4 :|", "D:major G#4~ :|: G#4~ | G4 :|")
}

test "a passage's first note has no accidental if the key or a tie back does as well" {
  expect_up_a_tone("G:major F4~ |: F#4 A4 :|", "A:major G4~ |: G4 B4 :|")
  expect_up_a_tone("C:major F#4~ |: F#4 F4~ :| F4", "D:major G#4~ |: G4 G#4~ :| G4")
  expect_up_a_tone("C:major F#4~ |: F#4 A4", "D:major G#4~ |: G4 B4")
}

test "a passage's first note has an accidental if any sign that leads back calls for it" {
  expect_up_a_tone("C:major F#4~ |: F#4 F4~ :| F4 :|", "D:major G#4~ |: G#4 G4~ :| G4 :|")
}

test "a tie into a respelled key can call for an accidental that the input didn't need" {
  expect_up_a_tone("B:major F4~ F#:major |: F4 :|", "C#:major G4~ Ab:major |: G#4 :|")
}

// The indexes of the page with each passage written out twice, the second time in the key that it
// started in.
fn written_out(page: [Symbol<Notehead>]) -> List<Int> {
  var order = List<Int>(), start = 0
  for at, symbol in page {
    order.push(at)
    if symbol is :sign(:barline(:repeat_end | :repeat_both)) {
      if page[..start].find_last_where(earlier => earlier is :key(_)) is some(signature) {
        order.push(signature)
      }

      for again in start..=at { order.push(again) }
    }

    if symbol is :sign(:barline(:repeat_start | :repeat_both)) { start = at }
  }

  order
}

fn performed(page: [Symbol<Notehead>]) -> List<Symbol<Pitch>> {
  accidentals.play(written_out(page).map(at => page[at]))
}

// The index of the first note that's played in two ways.
fn first_changed(page: [Symbol<Notehead>]) -> Int? {
  music = performed(page)
  var first_time = Map<Int, Symbol<Pitch>>()
  for index, at in written_out(page) {
    if first_time.get_or_insert(at, music[index]) != music[index] { return at }
  }

  none
}

fn sounds(music: [Symbol<Pitch>]) -> List<Int> {
  music.filter_map(symbol => if symbol is :note(note) { note.pitch.semitone() } else { none })
}

// The model's ties join just two notes, where these run on through whole passages.
test "a page that's written out in full is played right, or else is refused" {
  choices = ["F4", "F4~", "F#4~", "Gb4~", "|:", ":|", "F#:major"]
  start = "C:major {each("", "F#4~ |:")} {each(choices)} {each(choices)}"
  ending = each(":|", ":|: F4 :|")
  for third in choices {
    for fourth in choices {
      for fifth in choices {
        words = "{start} {third} {fourth} {fifth} {ending}"
        music = performed(samples.page(words))
        is_broken = ties.find_broken(music) is not none
        changed = first_changed(samples.page(words))
        if checking.find_fault(samples.page(words), samples.music(words)) is some(fault) {
          match fault.problem {
            :broken_tie | :broken_tie_back => expect is_broken
            :two_pitches => expect changed == fault.at
            :long_bar(_) => panic("there's no time")
          }

          continue
        }

        arranged = up("M2", words, "C3", "C6")
        expect not is_broken and changed is none
        expect sounds(performed(arranged.page)) == sounds(music).map(sound => sound + 2)
      }
    }
  }
}

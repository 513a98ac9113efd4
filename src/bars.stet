// Finds bars that hold more than their time signature allows.
import ./score { Notehead, Rhythm, Symbol, Time }
import ./timing

// Lengths are counted in ticks. With this many in a semibreve, the shortest note can be halved for
// each of three dots and then cut in three, so nothing is rounded.
const semibreve = 64 * 8 * 3

fn ticks(rhythm: Rhythm) -> Int {
  claim result == timing.length(rhythm)
  claim 0 < result < 4 * semibreve

  plain = semibreve / 64 * Int(rhythm.value.sixty_fourths)
  dotted = 2 * plain - (plain >> rhythm.dots)
  if rhythm.is_triplet { dotted / 3 * 2 } else { dotted }
}

// A time's numbers can be as large as any Int.
fn has_room(time: Time, length: Int) -> Bool {
  i128(length) * i128(time.unit) <= i128(time.beats) * semibreve
}

// `at` is the index of the note or rest that first overfills a bar in this time.
pub data Overfill { at: Int, time: Time }

// As much of a bar as has been read.
type Bar {
  time: Time? = none,
  length: Int = 0,
  is_whole_bar_rest: Bool = false,
  overfill: Overfill? = none,
}

fn Bar.add(edit self, at: Int, rhythm: Rhythm, is_rest: Bool) {
  @is_whole_bar_rest = @length == 0 and is_rest and rhythm == Rhythm { value: :whole }
  @length += ticks(rhythm)
  if @overfill is none and @time is some(time) and not has_room(time, @length) {
    @overfill = Overfill { at, time }
  }
}

fn Bar.is_too_long(self) -> Bool { @overfill is not none and not @is_whole_bar_rest }

// Finds where the first bar that's too long is overfilled.
pub fn find_overfill(page: [Symbol<Notehead>]) -> Overfill? {
  claim never panics
  claim (result is none) == timing.all_bars_fit(page)
  claim if result is some(found) { timing.is_first_overfill(page, found.at, found.time) }

  var bar = Bar {}, latest_time: Time? = none
  for at, symbol in page {
    invariant latest_time == timing.latest_time(page[..at])
    invariant bar.length == timing.bar_length(page[..at])
    invariant 0 <= bar.length <= 4 * semibreve * at
    invariant bar.time == timing.bar_time(page[..at])
    invariant bar.is_whole_bar_rest == timing.is_whole_bar_rest(page[..at])
    invariant (bar.overfill is not none) == timing.is_overfull(page[..at])
    invariant if bar.overfill is some(found) { timing.overfills(page, found.at, found.time, at) }
    invariant every end in 0..at { not timing.ends_long_bar(page, end) }

    match symbol {
      :note(note) => bar.add(at, note.rhythm, is_rest: false)
      :sign(:rest(rhythm)) => bar.add(at, rhythm, is_rest: true)
      :sign(:time(time, _)) => {
        latest_time = time
        if bar.length == 0 { bar.time = time }
      }
      :sign(:barline(_)) => {
        if bar.is_too_long() { return bar.overfill }
        bar = Bar { time: latest_time }
      }
      :key(_) | :sign(:text(_) | :line_end) => {}
    }
  }

  if bar.is_too_long() { bar.overfill } else { none }
}

// The rules for when a bar is too long. Only claims use them, so don't merge them with the code.
// They look back from a point on the page, and "the bar" is as much of it as comes before that.
import ./score { Notehead, Rhythm, Symbol, Time }

// In thirds of eighths of sixty-fourths of a semibreve, so that there's nothing to round.
pub spec fn length(rhythm: Rhythm) -> Int {
  sixty_fourths = match rhythm.value {
    :breve => 128
    :whole => 64
    :half => 32
    :quarter => 16
    :eighth => 8
    :sixteenth => 4
    :thirty_second => 2
    :sixty_fourth => 1
  }

  eighths = sixty_fourths * match rhythm.dots {
    0 => 8
    1 => 8 + 4
    2 => 8 + 4 + 2
    else => 8 + 4 + 2 + 1
  }

  if rhythm.is_triplet { 2 * eighths } else { 3 * eighths }
}

spec fn rhythm_of(symbol: Symbol<Notehead>) -> Rhythm? {
  match symbol {
    :note(note) => note.rhythm
    :sign(:rest(rhythm)) => rhythm
    else => none
  }
}

// All the bar's notes and rests, added up.
pub spec fn bar_length(page: [Symbol<Notehead>]) -> Int {
  last = page.last() else return 0
  if last is :sign(:barline(_)) { return 0 }

  before = bar_length(page[..page.size - 1])
  if rhythm_of(last) is some(rhythm) { before + length(rhythm) } else { before }
}

pub spec fn latest_time(page: [Symbol<Notehead>]) -> Time? {
  last = page.last() else return none
  if last is :sign(:time(time, _)) { time } else { latest_time(page[..page.size - 1]) }
}

// The latest time before the bar's first note or rest.
pub spec fn bar_time(page: [Symbol<Notehead>]) -> Time? {
  if page.is_empty() or bar_length(page) == 0 { return latest_time(page) }

  bar_time(page[..page.size - 1])
}

// The bar's only note or rest is a plain semibreve rest.
pub spec fn is_whole_bar_rest(page: [Symbol<Notehead>]) -> Bool {
  last = page.last() else return false
  before = page[..page.size - 1]
  if last is :sign(:barline(_)) | :note(_) { return false }
  :sign(:rest(rhythm)) = last else return is_whole_bar_rest(before)

  rhythm.value == :whole and rhythm.dots == 0 and not rhythm.is_triplet and bar_length(before) == 0
}

// The bar holds more than its time allows.
pub spec fn is_overfull(page: [Symbol<Notehead>]) -> Bool {
  bar_time(page) is some(time) and bar_length(page) * time.unit > time.beats * (3 * 8 * 64)
}

// A bar ends just before `end`, at a barline or with the page, and it's too long.
pub spec fn ends_long_bar(page: [Symbol<Notehead>], end: Int) -> Bool {
  0 <= end <= page.size
    and (end == page.size or page[end] is :sign(:barline(_)))
    and is_overfull(page[..end])
    and not is_whole_bar_rest(page[..end])
}

pub spec fn all_bars_fit(page: [Symbol<Notehead>]) -> Bool {
  every end in 0..=page.size { not ends_long_bar(page, end) }
}

// The symbol at `at` is in the bar that goes on to `end`, and takes it over this time.
pub spec fn overfills(page: [Symbol<Notehead>], at: Int, time: Time, end: Int) -> Bool {
  0 <= at < end <= page.size
    and (every between in at..end { page[between] is not :sign(:barline(_)) })
    and not is_overfull(page[..at])
    and is_overfull(page[..at + 1])
    and bar_time(page[..end]) == time
}

// It does so in the first bar that's too long.
pub spec fn is_first_overfill(page: [Symbol<Notehead>], at: Int, time: Time) -> Bool {
  any end in 0..=page.size {
    ends_long_bar(page, end)
      and overfills(page, at, time, end)
      and every earlier in 0..end { not ends_long_bar(page, earlier) }
  }
}

// The pages differ only in their pitches, keys and ties.
pub spec fn is_same(a: [Symbol<Notehead>], b: [Symbol<Notehead>]) -> Bool {
  a.size == b.size and every at in 0..a.size {
    match a[at] {
      :note(was) => b[at] is :note(now) and now.rhythm == was.rhythm
      :key(_) => b[at] is :key(_)
      :sign(_) => b[at] == a[at]
    }
  }
}

proof fn same_bar(a: [Symbol<Notehead>], b: [Symbol<Notehead>], end: Int) {
  require is_same(a, b) and 0 <= end <= a.size
  claim bar_length(a[..end]) == bar_length(b[..end])
  claim latest_time(a[..end]) == latest_time(b[..end])
  claim bar_time(a[..end]) == bar_time(b[..end])
  claim is_whole_bar_rest(a[..end]) == is_whole_bar_rest(b[..end])

  if end > 0 { same_bar(a, b, end - 1) }
}

pub proof fn same_bars_fit(a: [Symbol<Notehead>], b: [Symbol<Notehead>]) {
  require is_same(a, b)
  claim all_bars_fit(a) == all_bars_fit(b)

  prove every end in 0..=a.size { ends_long_bar(a, end) == ends_long_bar(b, end) } by {
    same_bar(a, b, end)
  }
}

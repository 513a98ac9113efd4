import ./samples

fn fault_in(words: Str) -> Fault? { find_fault(samples.page(words), samples.music(words)) }

test "a broken tie is a fault" {
  expect fault_in("C:major C4~ D4") == Fault { at: 1, problem: :broken_tie }
  expect fault_in("C:major C4~ r C4") == Fault { at: 1, problem: :broken_tie }
  expect fault_in("C:major C4~ C4~ |") == Fault { at: 2, problem: :broken_tie }
}

test "of a tie that's broken at once and one that a repeat breaks, the earlier is named" {
  expect fault_in("C4 D4~ :| D4~ E4") == Fault { at: 1, problem: :broken_tie_back }
  expect fault_in("C4~ D4~ :| D4") == Fault { at: 0, problem: :broken_tie }
  expect fault_in("C4 C4~ :|") == Fault { at: 1, problem: :broken_tie }
}

test "a tie that's broken both ways is named for the first time through" {
  expect fault_in("C4 D4~ :| E4") == Fault { at: 1, problem: :broken_tie }
}

test "a note with two pitches is a fault, whether or not a new key could show both" {
  (words, at) = each(
    ("C:major F#4~ |: F4 A4 :|", 3),
    ("C:major |: F4 F#4~ :| F4", 2),
    ("G:major F4~ C:major |: F4 :|", 4),
    ("C:major F##4~ |: F4 :|", 3),
    ("B:major Fn4~ F#:major |: F4 :|", 4),
  )
  expect fault_in(words) == Fault { at, problem: :two_pitches }
}

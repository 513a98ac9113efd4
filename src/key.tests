import ./samples { interval_up }

fn major(sharps: Sharps) -> Key { Key { sharps, mode: :major } }

test "signatures add sharps and flats in the usual order, in every octave" {
  count = each(0..8)
  position = each(0..70)
  symbol = pitch.letter_at(position).symbol
  is_sharp = "FCGDAEB".char_list()[..count].has(symbol)
  is_flat = "BEADGCF".char_list()[..count].has(symbol)
  expect major(count).alteration(position) == if is_sharp { 1 } else { 0 }
  expect major(-count).alteration(position) == if is_flat { -1 } else { 0 }
}

test "keys have their textbook signatures" {
  expect on_tonic(:e, -1, :major)?.sharps == -3
  expect on_tonic(:f, 1, :minor)?.sharps == 3
  expect on_tonic(:d, 0, :minor)?.sharps == -1
  expect on_tonic(:g, 1, :major)?.sharps == 8
  expect on_tonic(:b, 2, :major) is none
}

test "a key knows its tonic" (letter: Letter, alteration: Alteration, mode: Mode) {
  if on_tonic(letter, alteration, mode) is some(key) {
    expect key.tonic() == Pitch { position: Int(letter), alteration }
  }
}

test "seven sharps or flats are kept, and eight are respelled" {
  expect major(5).moved(interval_up("M2")) == major(7)
  expect major(6).moved(interval_up("M2")) == major(-4)
  expect major(-5).moved(interval_up("M2").reversed()) == major(-7)
  expect major(-6).moved(interval_up("M2").reversed()) == major(4)
  expect major(12).moved(interval_up("A7")) == major(0)
}

test "notes are respelled with their key" {
  f_sharp = Pitch { position: 31, alteration: 1 }
  expect major(5).move_note(f_sharp, major(7), 2) == Pitch { position: 32, alteration: 1 }
  expect major(6).move_note(f_sharp, major(-4), 2) == Pitch { position: 33, alteration: -1 }
}

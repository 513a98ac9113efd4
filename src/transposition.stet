// Moves the notes and keys of a piece of music by an interval.
import ./fitting
import ./interval { Interval, Nudge }
import ./key
import ./key_list { KeyList }
import ./pitch { Pitch }
import ./reading
import ./score { Symbol }
import ./spelling
import ./ties

spec fn is_symbol_moved(from: Symbol<Pitch>, to: Symbol<Pitch>, semitones: Int) -> Bool {
  match from {
    :note(was) => to is :note(now)
      and now.pitch.semitone() == was.pitch.semitone() + semitones
      and now.rhythm == was.rhythm
      and now.is_tied == was.is_tied
    :key(was) => to is :key(now)
      and -7 <= now.sharps <= 7
      and now.mode == was.mode
      and (now.tonic().semitone() - was.tonic().semitone() - semitones).floor_mod(12) == 0
    :sign(_) => to == from
  }
}

// Every note and key has moved by that many semitones, no key has more than seven sharps or flats,
// and nothing else has changed.
pub spec fn is_moved(from: [Symbol<Pitch>], to: [Symbol<Pitch>], semitones: Int) -> Bool {
  to.size == from.size and every at in 0..from.size { is_symbol_moved(from[at], to[at], semitones) }
}

pub fn move(
  music: [Symbol<Pitch>],
  interval: Interval,
  nudge: Nudge,
  keys: KeyList,
) -> List<Symbol<Pitch>> {
  proved require ties.keep_their_sound(music)

  // These keep each note within Position, however it's spelled.
  proved require -200 <= interval.steps <= 200
  proved require -12 <= 7 * interval.semitones - 12 * interval.steps <= 12
  proved require every symbol in music {
    if symbol is :note(note) {
      -200 <= note.pitch.semitone() + interval.semitones + nudge <= 300
    }
  }

  claim never panics
  claim is_moved(music, result, interval.semitones + nudge)
  claim ties.keep_their_spelling(result)
  claim spelling.follows_the_interval(
    music, result, interval.steps, interval.semitones, nudge, keys,
  )
  claim spelling.keeps_the_scale(music, result)
  claim fitting.keeps_to(result, keys)
    == fitting.can_spell_all(music, interval.semitones + nudge, keys)

  semitones = interval.semitones + nudge
  var moved = List<Symbol<Pitch>>(), tie: Pitch? = none
  var written_key = key.c_major, printed_key = keys.move_key(key.c_major, interval, nudge)
  for at, symbol in music {
    invariant is_moved(music[..at], moved, semitones)
    invariant tie == reading.tie_after(moved)
    invariant match reading.tie_after(music[..at]) {
      some(held) => tie is some(now) and now.semitone() == held.semitone() + semitones
      none => tie is none
    }

    invariant match spelling.latest_key(music[..at]) {
      some(was) => written_key == was and spelling.latest_key(moved) == printed_key
      none => written_key == key.c_major
    }

    invariant printed_key == keys.move_key(written_key, interval, nudge)
    invariant spelling.follows_the_interval(
      music[..at],
      moved,
      interval.steps,
      interval.semitones,
      nudge,
      keys,
    )
    invariant spelling.keeps_the_scale(music[..at], moved)
    invariant fitting.keeps_to(moved, keys) == fitting.can_spell_all(music[..at], semitones, keys)

    match symbol {
      :note(note) => {
        // A tie may cross into a key that's respelled, and its note mustn't be.
        sound = tie else written_key.move_note(note.pitch, printed_key, semitones)
        tie = if note.is_tied { sound } else { none }
        moved.push(:note(note.with_pitch(sound)))
      }
      :key(signature) => {
        written_key = signature
        printed_key = keys.move_key(signature, interval, nudge)
        moved.push(:key(printed_key))
      }
      :sign(sign) => {
        if sign is :rest(_) { tie = none }
        moved.push(symbol)
      }
    }
  }

  moved
}

// Goes between the noteheads that are printed and the pitches that are played.
import ./key { Key }
import ./pitch { Alteration, Pitch, Position }
import ./reading
import ./score { Notehead, Symbol }

// What a player has in mind at some point on the page.
type Player {
  key: Key = key.c_major,
  accidentals: Map<Position, Alteration> = Map(),  // Those printed in this bar.
  last_heard: Map<Position, Alteration> = Map(),   // The latest note at each position in this bar.
  tie: Pitch? = none,
}

spec fn Player.has_read(self, page: [Symbol<Notehead>]) -> Bool {
  @key == reading.key_in_force(page)
    and @tie == reading.tie_after(reading.played(page))
    and every position: Position {
      @last_heard.get(position) == reading.last_heard(reading.played(page), position)
    }
}

fn Player.in_force(self, position: Position) -> Alteration {
  @accidentals.get(position) else @key.alteration(position)
}

fn Player.pitch_of(self, head: Notehead) -> Pitch {
  if head.accidental is none and @tie is some(held) and held.position == head.position {
    return held
  }

  Pitch { position: head.position, alteration: head.accidental else @in_force(head.position) }
}

// What a notehead means as the first note of a bar, in this key and with this tie leading to it.
pub fn pitch_at_bar_start(signature: Key, tie: Pitch?, head: Notehead) -> Pitch {
  Player { key: signature, tie }.pitch_of(head)
}

// The notehead that gets this player to play the note next.
fn Player.notehead_for(self, note: Pitch, is_restated: Bool) -> Notehead {
  plain = Notehead { position: note.position, accidental: none }

  // Players differ on whether a sharp lasts if it's tied into a bar, or is from before a change of
  // key. So the note that goes back to the key signature says so.
  is_change = @last_heard.get(note.position) is some(heard) and heard != note.alteration
  if @pitch_of(plain) == note and not is_change and not is_restated { return plain }

  Notehead { position: note.position, accidental: note.alteration }
}

fn Player.start_bar(edit self) {
  @accidentals.clear()
  @last_heard.clear()
}

// Reads the next symbol, and returns what's played for it.
fn Player.play(edit self, symbol: Symbol<Notehead>) -> Symbol<Pitch> {
  match symbol {
    :note(note) => {
      played = @pitch_of(note.pitch)
      if note.pitch.accidental is some(alteration) { @accidentals[played.position] = alteration }
      @last_heard[played.position] = played.alteration
      @tie = if note.is_tied { played } else { none }
      :note(note.with_pitch(played))
    }
    :key(signature) => {
      @key = signature
      :key(signature)
    }
    :sign(sign) => {
      if sign is :barline(_) { @start_bar() }
      if sign is :rest(_) { @tie = none }
      :sign(sign)
    }
  }
}

// Works out the pitch of each note on a page.
pub fn play(page: [Symbol<Notehead>]) -> List<Symbol<Pitch>> {
  claim result == reading.played(page)

  // Rule 3: in the input too, an accidental lasts until its bar ends.
  claim reading.accidentals_last_the_bar(page)

  var player = Player {}, music = List<Symbol<Pitch>>()
  for at, symbol in page {
    invariant music == reading.played(page[..at])
    invariant player.has_read(page[..at])
    invariant every position: Position {
      player.accidentals.get(position) == reading.printed_in_bar(page[..at], position)
    }

    invariant if player.tie is some(held) and player.accidentals.get(held.position) is some(kept) {
      held.alteration == kept
    }

    invariant reading.accidentals_last_the_bar(page[..at])

    music.push(player.play(symbol))
  }

  music
}

// Writes the music down, with the accidentals that a player needs to read straight through it. The
// notes at the indexes in `restated` have one anyway.
pub fn notate_straight_through(
  music: [Symbol<Pitch>],
  restated: Set<Int> = Set(),
) -> List<Symbol<Notehead>> {
  claim reading.played(result) == music
  claim every at in 0..result.size {
    if result[at] is :note(note) {
      (note.pitch.accidental is not none)
        == (reading.needs_accidental_at(result, at) or restated.has(at))
    }
  }

  claim reading.accidentals_last_the_bar(result)
  claim reading.reads_the_same_if_keys_cancel(result)

  var player = Player {}, page = List<Symbol<Notehead>>()
  for at, symbol in music {
    invariant reading.played(page) == music[..at]
    invariant player.has_read(page)
    invariant every position: Position {
      player.accidentals.get(position) == reading.printed_since_key(page, position)
    }

    invariant every position: Position {
      if reading.printed_in_bar(page, position) is some(kept) {
        player.last_heard.get(position) == kept
      }
    }

    invariant every position: Position {
      if player.accidentals.get(position) is some(kept) {
        reading.printed_in_bar(page, position) == kept
      }
    }

    printed: Symbol<Notehead> = match symbol {
      :note(note) => :note(note.with_pitch(player.notehead_for(note.pitch, restated.has(at))))
      :key(signature) => :key(signature)
      :sign(sign) => :sign(sign)
    }

    // Some players take a new key to cancel accidentals, so any that holds is printed again.
    if symbol is :key(_) { player.accidentals.clear() }

    _ = player.play(printed)
    page.push(printed)
  }

  page
}

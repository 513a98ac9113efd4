// Goes between the noteheads that are printed and the pitches that are played.
import ./key { Key }
import ./pitch { Alteration, Pitch, Position }
import ./reading
import ./score { Note, Notehead, Symbol }

// What a player has in mind at some point on the page.
type Player {
  key: Key = key.c_major,
  accidentals: Map<Position, Alteration> = Map(),  // Those printed so far in this bar.
  tie: Pitch? = none,
}

spec fn Player.has_read(self, page: [Symbol<Notehead>]) -> Bool {
  @key == reading.key_after(page)
    and @tie == reading.tie_after(reading.played(page))
    and every position: Position {
      @in_force(position) == reading.in_force_after(page, position)
    }
}

fn Player.in_force(self, position: Position) -> Alteration {
  @accidentals.get(position) else @key.alteration(position)
}

fn Player.pitch_of(self, head: Notehead) -> Pitch {
  if head.accidental is none and @tie is some(held) and held.position == head.position {
    return held
  }

  Pitch { position: head.position, alteration: head.accidental else @in_force(head.position) }
}

// Reads the next symbol, and returns what's played for it.
fn Player.play(edit self, symbol: Symbol<Notehead>) -> Symbol<Pitch> {
  match symbol {
    :note(note) => {
      played = @pitch_of(note.pitch)
      if note.pitch.accidental is some(alteration) { @accidentals[played.position] = alteration }
      @tie = if note.is_tied { played } else { none }
      :note(Note { pitch: played, rhythm: note.rhythm, is_tied: note.is_tied })
    }
    :key(signature) => {
      @key = signature
      @accidentals.clear()
      :key(signature)
    }
    :sign(sign) => {
      if sign is :barline(_) { @accidentals.clear() }
      if sign is :rest(_) { @tie = none }
      :sign(sign)
    }
  }
}

// Works out the pitch of each note on a page.
pub fn play(page: [Symbol<Notehead>]) -> List<Symbol<Pitch>> {
  claim result == reading.played(page)

  var player = Player {}, music = List<Symbol<Pitch>>()
  for at, symbol in page {
    invariant music == reading.played(page[..at])
    invariant player.has_read(page[..at])

    music.push(player.play(symbol))
  }

  music
}

// Compares the whole command with a slow model, which shares no code with it. The model counts in
// fifths, as a theory book does, where the program counts in steps and semitones.
import server/scenarios { run_command }
import ./main

type Accidental = Int where -2 <= it <= 2
type Signature = Int where -8 <= it <= 8
type Place = Int where 0 <= it <= 3

// Few notes are used, so that they often meet in a bar. E, F and B are next to the half steps.
const places = [30, 31, 34, 38]

// What's between a note and the one that it's tied to.
type Gap = nothing | barline | key(Signature)

type Step =
  | note(Place, Accidental?)
  | tie(Place, Accidental?, Gap)
  | rest
  | barline
  | key(Signature)

table Shift    | words: Str | fifths: Int | semitones: Int {
  unison       | "up P1"    | 0           | 0
  sharpen      | "up A1"    | 7           | 1
  b_flat       | "up M2"    | 2           | 2
  a            | "up m3"    | -3          | 3
  horn         | "up P5"    | 1           | 7
  baritone     | "up M13"   | 3           | 21
  extreme      | "up A7"    | 12          | 12
  flatten      | "down A1"  | -7          | -1
  tone_down    | "down M2"  | -2          | -2
  tritone_down | "down A4"  | -6          | -6
  tenth_down   | "down m10" | 3           | -15
}

table Limits | words: Str | lowest: Int | highest: Int {
  wide       | "C1 C8"    | 12          | 96
  low        | "Bb1 G3"   | 22          | 43
  high       | "F#5 E7"   | 66          | 88
  narrow     | "D4 C5"    | 50          | 60
}

// A note's name is its distance from C in fifths.
data Tone { fifths: Int, semitone: Int }
type Event = note(Tone, Bool) | rest | barline | key(Int)

fn letter(fifths: Int) -> Char { "FCGDAEB".char_list()[(fifths + 1).floor_mod(7)] }
fn sharps_on(fifths: Int) -> Int { (fifths + 1).floor_div(7) }
fn sign(sharps: Int) -> Str { ["bb", "b", "n", "#", "##"][sharps + 2] }

fn key_line(sharps: Int) -> Text {
  "\nkey {letter(sharps)}{sign(sharps_on(sharps)).replace("n", "")} major\n"
}

// A major key has the seven names from one fifth below its tonic to five above.
fn in_key(sharps: Int, name: Char) -> Int {
  for fifths in sharps - 1..=sharps + 5 {
    if letter(fifths) == name { return sharps_on(fifths) }
  }

  panic("every letter is in every key")
}

fn respelled(fifths: Int, least: Int, most: Int) -> Int {
  if fifths > most { return respelled(fifths - 12, least, most) }
  if fifths < least { respelled(fifths + 12, least, most) } else { fifths }
}

// Builds an input, and beside it the events that it should turn into, before an octave is picked.
type Source {
  shift: Shift,
  text: Text = "",
  events: List<Event> = [],
  sharps: Int = 0,
  bar: Map<Int, Int> = Map(),
}

fn Source.new_sharps(self) -> Int { respelled(@sharps + @shift.fifths, -7, 7) }

fn Source.add_note(edit self, place: Place, accidental: Accidental?, gap: Gap?) {
  position = places[place]
  name = "CDEFGAB".char_list()[position % 7]
  if accidental is some(sharps) { @bar[position] = sharps }
  sharps = @bar.get(position) else in_key(@sharps, name)
  fifths = [0, 2, 4, -1, 1, 3, 5][position % 7] + 7 * sharps
  semitone = 12 * (position / 7) + [0, 2, 4, 5, 7, 9, 11][position % 7] + sharps
  tone = Tone {
    fifths: respelled(fifths + @new_sharps() - @sharps, -15, 19),
    semitone: semitone + @shift.semitones,
  }

  printed = if accidental is none { "" } else { sign(sharps) }
  @text.add(" {name}{printed}{position / 7}/8.{if gap is none { "" } else { "~" }}")
  @events.push(:note(tone, gap is not none))
  between = gap else return
  if between is :barline { @add(:barline) }
  if between is :key(signature) { @add(:key(signature)) }
  @text.add(" {name}{position / 7}/8.")
  @events.push(:note(tone, false))
}

fn Source.add(edit self, step: Step) {
  if step is :barline | :key(_) { @bar.clear() }
  match step {
    :note(place, accidental) => @add_note(place, accidental, none)
    :tie(place, accidental, gap) => @add_note(place, accidental, gap)
    :rest => {
      @text.add(" r/2")
      @events.push(:rest)
    }
    :barline => {
      @text.add(" |")
      @events.push(:barline)
    }
    :key(sharps) => {
      @sharps = sharps
      @text.add(key_line(sharps))
      @events.push(:key(@new_sharps()))
    }
  }
}

fn printed(events: [Event], octaves: Int) -> Text {
  var text = "", key_sharps = 0, is_held = false
  var bar = Map<Text, Int>(), carried = Set<Text>()
  for event in events {
    if event is :barline | :key(_) {
      bar.clear()
      carried.clear()
    }

    match event {
      :rest => text.add(" r/2")
      :barline => text.add(" |")
      :key(sharps) => {
        key_sharps = sharps
        text.add(key_line(sharps))
      }
      :note(tone, is_tied) => {
        name = letter(tone.fifths)
        sharps = sharps_on(tone.fifths)
        octave = (tone.semitone - sharps).floor_div(12) + octaves
        line = "{name}{octave}"
        differs = sharps != (bar.get(line) else in_key(key_sharps, name))
        if is_held and differs { _ = carried.add(line) }
        has_sign = not is_held and (differs or (carried.has(line) and not bar.has(line)))
        if has_sign { bar[line] = sharps }
        text.add(" {name}{if has_sign { sign(sharps) } else { "" }}{octave}/8.")
        if is_tied { text.add("~") }
        is_held = is_tied
      }
    }
  }

  text
}

fn fits(events: [Event], limits: Limits, octaves: Int) -> Bool {
  events.all(event => {
    :note(tone, _) = event else return true
    limits.lowest <= tone.semitone + 12 * octaves <= limits.highest
  })
}

test "the command matches the model" (
  first_key: Signature,
  steps: List<Step>,
  shift: Shift,
  limits: Limits,
) with scenarios {
  var source = Source { shift }
  source.add(:key(first_key))
  for step in steps { source.add(step) }
  octaves = [0, 1, -1, 2, -2, 3, -3, 4, -4, 5, -5].first_where(n => fits(source.events, limits, n))
  expected = "exercise A grade 1 {printed(source.events, octaves else 0)}"

  ranges = "grade 1 {limits.words}"
  scenarios.run(main.main, autostart: false, files: [("ranges", ranges.bytes)], () => {
    ended = run_command("{shift.words} -r ranges", input: "exercise A\ngrade 1{source.text}")
    lines = ended.stdout.lines()
    expect ended.exit_code == if octaves is none { 1 } else { 0 }
    expect lines[1].starts_with("flag ") == (octaves is none)
    music = lines.filter(line => not line.starts_with("flag ")).join(" ")
    expect music.words().list() == expected.words().list()
  })
}

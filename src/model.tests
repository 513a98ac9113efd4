// Compares the whole command with a slow model, which shares no code with it. The model counts in
// fifths, as a theory book does, where the program counts in steps and semitones.
import server/scenarios { CommandResult, run_command }
import ./main

type Accidental = Int where -2 <= it <= 2
type Signature = Int where -14 <= it <= 14
data Scale { sharps: Signature, is_minor: Bool }

// An exercise uses just four lines or spaces, so that its notes often meet in a bar. They can be
// anywhere from C0 to B9, within an eleventh of each other.
type Bottom = Int where 0 <= it <= 59
type Height = Int where 0 <= it <= 10
data Palette { bottom: Bottom, heights: [Height; 4] }
type Place = Int where 0 <= it <= 3

type Value = Int where 0 <= it <= 7
type Dots = Int where 0 <= it <= 3
data Length { value: Value, dots: Dots, is_triplet: Bool }

fn Length.text(self) -> Text {
  value = ["breve", "1", "2", "4", "8", "16", "32", "64"][@value]
  "{value}{".".repeat(@dots)}{if @is_triplet { "t" } else { "" }}"
}

// In 3072nds of a semibreve.
fn Length.size(self) -> Int {
  var part = 2 * 3072 / 2.pow(@value)
  var total = part
  for _ in 0..@dots {
    part /= 2
    total += part
  }

  if @is_triplet { total * 2 / 3 } else { total }
}

fn plain(value: Value) -> Length { Length { value, dots: 0, is_triplet: false } }

type Count = Int where 1 <= it <= 16
data Meter { beats: Int, unit: Int }

// A note or a rest. `line` counts from the piece's first, and `meter` is the latest before it.
data Beat { event: Int, length: Length, is_rest: Bool, line: Int, meter: Meter? }

// The beat that first overfills the bar, and the meter that it's judged by.
fn overfill(bar: [Beat]) -> (Beat, Meter)? {
  first = try bar.first()
  meter = try first.meter
  if bar.size == 1 and first.is_rest and first.length.text() == "1" { return none }

  for at, beat in bar {
    size = bar[..at + 1].sum(earlier => earlier.length.size())
    if size * meter.unit > meter.beats * 3072 { return (beat, meter) }
  }

  none
}

table Bar | word: Str {
  single  | "|"
  double  | "||"
  open    | "|:"
  close   | ":|"
  both    | ":|:"
}

// What's between a note and the one that it's tied to.
type Gap = nothing | barline(Bar) | line_break | key(Scale) | key_and_barline(Scale, Bar)

// With `has_sign`, the second note's accidental is written out.
data Tie { gap: Gap, length: Length, has_sign: Bool }

type Step =
  | note(Place, Accidental?, Length)
  | tie(Place, Accidental?, Length, Tie)
  | rest(Length)
  | barline(Bar)
  | line_break
  | key(Scale)
  | time(Count, Count)
  | remark(Remark)

// The lines that hold no music. Each is copied, except for an earlier run's flag.
table Remark | line: Str {
  comment    | "  # exercise  C4/4 é"
  blank      | ""
  no_music   | "#F4 is sharp"
  old_flag   | "flag too wide"
}

// Any interval. A unison, a fourth or a fifth is perfect, whether `quality` says major or minor.
type Quality = diminished | minor | major | augmented
type Number = Int where 1 <= it <= 70
data Shift { is_up: Bool, quality: Quality, number: Number }

fn Shift.degree(self) -> Int { (@number - 1) % 7 }

// The letter that names the quality, and how many semitones it adds.
table named_quality(quality: Quality, degree: Int) -> (Str, Int) {
  :augmented  | _           => ("A", 1)
  :diminished | 0 or 3 or 4 => ("d", -1)
  :diminished | _           => ("d", -2)
  _           | 0 or 3 or 4 => ("P", 0)
  :minor      | _           => ("m", -1)
  :major      | _           => ("M", 0)
}

fn Shift.words(self) -> Text {
  "{if @is_up { "up" } else { "down" }} {named_quality(@quality, @degree()).0}{@number}"
}

// The note that C0 is moved to.
fn Shift.tone(self) -> Tone {
  above = tone_at(@number - 1, named_quality(@quality, @degree()).1)
  if @is_up { above } else { Tone { fifths: -above.fifths, semitone: -above.semitone } }
}

table Limits | lowest_name: Str | highest_name: Str | lowest: Int | highest: Int {
  whole      | "Cbb0"           | "B##9"            | -2          | 121
  wide       | "C1"             | "C8"              | 12          | 96
  low        | "Bb1"            | "G3"              | 22          | 43
  high       | "F#5"            | "E7"              | 66          | 88
  narrow     | "D4"             | "C5"              | 50          | 60
}

// A key of a grade's list. Here an empty list stands for a grade that has none.
type ListedSignature = Int where -7 <= it <= 7
data Listed { sharps: ListedSignature, is_minor: Bool }

fn Listed.word(self) -> Text {
  if @is_minor { "{name_of(@sharps + 3)}m" } else { name_of(@sharps) }
}

fn is_allowed(list: [Listed], sharps: Int, is_minor: Bool) -> Bool {
  list.is_empty() or list.any(listed => listed.sharps == sharps and listed.is_minor == is_minor)
}

fn Limits.ranges_line(self, list: [Listed]) -> Text {
  keys = if list.is_empty() { "" } else { " keys {list.map(listed => listed.word()).join(" ")}" }
  "grade {@name} {@lowest_name} {@highest_name}{keys}\n"
}

// A note's name is its distance from C in fifths.
data Tone { fifths: Int, semitone: Int }

type Event =
  | note(Tone, Length, Bool)
  | rest(Text)
  | barline(Text)
  | line_break
  | key(Scale)
  | copied(Text)

fn tone_at(position: Int, sharps: Int) -> Tone {
  Tone {
    fifths: [0, 2, 4, -1, 1, 3, 5][position % 7] + 7 * sharps,
    semitone: 12 * (position / 7) + [0, 2, 4, 5, 7, 9, 11][position % 7] + sharps,
  }
}

fn Tone.octave(self) -> Int { (@semitone - sharps_on(@fifths)).floor_div(12) }

// A note as it's printed. `tone` is what it means unless a tie leads to it.
data Head { tone: Tone, has_sign: Bool, is_tied: Bool }

// The index of each event in the order that it's played, with every passage written out twice.
fn playing_order(events: [Event]) -> List<Int> {
  var order = List<Int>(), start = 0
  for at, event in events {
    order.push(at)
    :barline(word) = event else continue
    if word.starts_with(":") {
      for again in start..at { order.push(again) }
    }

    if word.ends_with(":") { start = at }
  }

  order
}

// Each note's event and tone, and the events of the notes whose ties went wrong and of those that
// sounded different from their first time.
data Performance { notes: List<(Int, Tone)> = [], broken: List<Int> = [], changed: List<Int> = [] }

// A tie from a note that has changed isn't a second mistake.
fn Performance.break_tie(edit self, from: Int) {
  if not @changed.has(from) { @broken.push(from) }
}

// `heads` has each note under the index of its event.
fn perform(events: [Event], heads: Map<Int, Head>) -> Performance {
  var performance = Performance {}, held: (Int, Tone)? = none
  for at in playing_order(events) {
    if events[at] is :rest(_) and held.take() is some((from, _)) { performance.break_tie(from) }
    head = heads.get(at) else continue
    var tone = head.tone
    if held is some((from, tied)) {
      is_same_line = letter(tied.fifths) == letter(tone.fifths) and tied.octave() == tone.octave()
      if is_same_line and not head.has_sign { tone = tied }
      if tone.semitone != tied.semitone { performance.break_tie(from) }
    }

    if performance.notes.any(((event, was)) => event == at and was.semitone != tone.semitone) {
      performance.changed.push(at)
    }

    performance.notes.push((at, tone))
    held = if head.is_tied { (at, tone) } else { none }
  }

  performance
}

fn letter(fifths: Int) -> Char { "FCGDAEB".char_list()[(fifths + 1).floor_mod(7)] }
fn sharps_on(fifths: Int) -> Int { (fifths + 1).floor_div(7) }
fn sign(sharps: Int) -> Str { ["bb", "b", "n", "#", "##"][sharps + 2] }

fn name_of(fifths: Int) -> Text { "{letter(fifths)}{sign(sharps_on(fifths)).replace("n", "")}" }

fn Scale.name(self) -> Text {
  if @is_minor { "{name_of(@sharps + 3)} minor" } else { "{name_of(@sharps)} major" }
}

fn Scale.line(self) -> Text { "key {@name()}" }

fn end_line(edit text: Text) {
  if not text.is_empty() and not text.ends_with("\n") { text.add("\n") }
}

fn add_line(edit text: Text, line: Str) {
  end_line(edit text)
  text.add("{line}\n")
}

fn add_word(edit text: Text, word: Str) {
  text.add(if text.is_empty() or text.ends_with("\n") { "{word}" } else { " {word}" })
}

// A signature has the seven names from one fifth below its major tonic to five above.
fn in_key(sharps: Int, name: Char) -> Int {
  for fifths in sharps - 1..=sharps + 5 {
    if letter(fifths) == name { return sharps_on(fifths) }
  }

  panic("every letter is in every key")
}

fn respelled(fifths: Int, least: Int, most: Int) -> Int {
  if fifths > most { return respelled(fifths - 12, least, most) }
  if fifths < least { respelled(fifths + 12, least, most) } else { fifths }
}

// Builds an input, and beside it the events that it should turn into, before an octave is picked.
type Source {
  shift: Tone,
  extra: Int,  // Semitones that are added for a nearby key.
  list: List<Listed>,
  palette: Palette,
  is_roomy: Bool,
  text: Text = "",
  events: List<Event> = [],
  heads: Map<Int, Head> = Map(),  // The input's.
  sharps: Int = 0,
  new_sharps: Int = 0,
  bar: Map<Int, Int> = Map(),
  meter: Meter? = none,
  bars: List<List<Beat>> = [[]],
}

// Counts the latest event.
fn Source.count_beat(edit self, length: Length, is_rest: Bool = false) {
  beat = Beat { event: @events.size - 1, length, is_rest, line: @text.count("\n"), meter: @meter }
  @bars[@bars.size - 1].push(beat)
}

// The signature that a key is printed with. A semitone is seven fifths.
fn Source.spell(self, scale: Scale) -> Int {
  fifths = scale.sharps + @shift.fifths + 7 * @extra
  usual = respelled(fifths, -7, 7)
  allowed = [usual, usual - 12, usual + 12].filter(
    sharps => sharps.abs() <= 7 and is_allowed(@list, sharps, scale.is_minor)
  )
  chosen = if @extra == 0 {
    allowed.first()
  } else {
    allowed.min_by(sharps => (sharps.abs(), sharps))
  }

  chosen else usual
}

fn Source.add_note(edit self, place: Place, accidental: Accidental?, length: Length, tie: Tie?) {
  position = @palette.bottom + @palette.heights[place]
  name = "CDEFGAB".char_list()[position % 7]
  if accidental is some(sharps) { @bar[position] = sharps }
  sharps = @bar.get(position) else in_key(@sharps, name)
  was = tone_at(position, sharps)
  tone = Tone {
    fifths: respelled(was.fifths + @new_sharps - @sharps, -15, 19),
    semitone: was.semitone + @shift.semitone + @extra,
  }

  printed = if accidental is none { "" } else { sign(sharps) }
  add_word(edit @text, "{name}{printed}{position / 7}/{length.text()}")
  @heads[@events.size] = Head {
    tone: was,
    has_sign: accidental is not none,
    is_tied: tie is not none,
  }

  @events.push(:note(tone, length, tie is not none))
  @count_beat(length)
  held = tie else return
  @text.add("~")
  match held.gap {
    :nothing => {}
    :barline(bar) => @add(:barline(bar))
    :line_break => @add(:line_break)
    :key(scale) => @add(:key(scale))
    :key_and_barline(scale, bar) => {
      @add(:key(scale))
      @add(:barline(bar))
    }
  }

  if held.has_sign { @bar[position] = sharps }
  untied = tone_at(position, @bar.get(position) else in_key(@sharps, name))
  again = if held.has_sign { sign(sharps) } else { "" }
  add_word(edit @text, "{name}{again}{position / 7}/{held.length.text()}")
  @heads[@events.size] = Head { tone: untied, has_sign: held.has_sign, is_tied: false }
  @events.push(:note(tone, held.length, false))
  @count_beat(held.length)
}

fn Source.add(edit self, step: Step) {
  match step {
    :note(place, accidental, length) => @add_note(place, accidental, length, none)
    :tie(place, accidental, length, tie) => @add_note(place, accidental, length, tie)
    :rest(length) => {
      add_word(edit @text, "r/{length.text()}")
      @events.push(:rest("r/{length.text()}"))
      @count_beat(length, is_rest: true)
    }
    :barline(bar) => {
      add_word(edit @text, bar.word)
      @events.push(:barline(bar.word))
      @bar.clear()
      @bars.push([])
    }
    :line_break => {
      end_line(edit @text)
      @events.push(:line_break)
    }
    :key(scale) => {
      @sharps = scale.sharps
      @new_sharps = @spell(scale)
      add_line(edit @text, scale.line())
      @events.push(:key(Scale { ..scale, sharps: @new_sharps }))
    }
    :time(count, unit) => {
      beats = if @is_roomy { 1000 * count } else { count }
      @meter = Meter { beats, unit }
      line = "time  {beats}/{unit}"
      add_line(edit @text, line)
      @events.push(:copied(line))
    }
    :remark(remark) => {
      add_line(edit @text, remark.line)
      @events.push(if remark == :old_flag { :line_break } else { :copied(remark.line) })
    }
  }
}

// The heads are as they'd be with no octaves added.
data Printed { text: Text, heads: Map<Int, Head> }

// The events in `signed` get an accidental, whatever comes before them.
fn printed(events: [Event], octaves: Int, signed: [Int]) -> Printed {
  var text = "", heads = Map<Int, Head>(), key_sharps = 0, is_held = false
  var bar = Map<Text, Int>(), heard = List<(Text, Int)>()
  for at, event in events {
    if event is :barline(_) | :key(_) { bar.clear() }
    if event is :barline(_) { heard.clear() }

    match event {
      :rest(word) | :barline(word) => add_word(edit text, word)
      :line_break => end_line(edit text)
      :copied(line) => add_line(edit text, line)
      :key(scale) => {
        key_sharps = scale.sharps
        add_line(edit text, scale.line())
      }
      :note(tone, length, is_tied) => {
        name = letter(tone.fifths)
        sharps = sharps_on(tone.fifths)
        octave = tone.octave() + octaves
        line = "{name}{octave}"
        differs = sharps != (bar.get(line) else in_key(key_sharps, name))
        changes = heard.last_where(earlier => earlier.0 == line) is some((_, was)) and was != sharps
        has_sign = signed.has(at) or (not is_held and (differs or changes))
        heard.push((line, sharps))
        if has_sign { bar[line] = sharps }
        lacking = (bar.get(line) else in_key(key_sharps, name)) - sharps
        untied = Tone { fifths: tone.fifths + 7 * lacking, semitone: tone.semitone + lacking }
        heads[at] = Head { tone: untied, has_sign, is_tied }
        printed_sign = if has_sign { sign(sharps) } else { "" }
        add_word(edit text, "{name}{printed_sign}{octave}/{length.text()}")
        if is_tied { text.add("~") }
        is_held = is_tied
      }
    }
  }

  end_line(edit text)
  Printed { text, heads }
}

// The semitone that each note of a performance should come out at, before an octave is picked.
fn Source.sounds(self) -> List<Int> {
  perform(@events, @heads).notes.map(((_, tone)) => tone.semitone + @shift.semitone + @extra)
}

// The events that a player of this page gets wrong at some time.
fn Source.misplayed(self, page: Printed) -> List<Int> {
  sounds = @sounds()
  var wrong = List<Int>()
  for index, (at, tone) in perform(@events, page.heads).notes {
    if tone.semitone != sounds[index] { wrong.push(at) }
  }

  wrong
}

// Gives an accidental to one misplayed note after another.
fn Source.page(self, octaves: Int) -> Printed {
  var signed = List<Int>()
  loop {
    page = printed(@events, octaves, signed)
    wrong = @misplayed(page).min() else return page
    if signed.has(wrong) { panic("an accidental settles a note that has one pitch") }
    signed.push(wrong)
  }
}

fn Source.line_of(self, event: Int) -> Int {
  beats = @bars.flat_map(bar => bar)
  beats.first_where(beat => beat.event == event)?.line else panic("not a note")
}

fn tones(events: [Event]) -> List<Tone> {
  events.filter_map(event => if event is :note(tone, _, _) { tone } else { none })
}

fn scales(events: [Event]) -> List<Scale> {
  events.filter_map(event => if event is :key(scale) { scale } else { none })
}

fn Source.first_unlisted(self) -> Scale? {
  scales(@events).filter(scale => not is_allowed(@list, scale.sharps, scale.is_minor)).first()
}

// Tries each octave, the nearest first.
fn fitting_octaves(sounds: [Int], limits: Limits) -> Int? {
  for distance in 0..25 {
    for octaves in [distance, -distance] {
      if sounds.all(sound => limits.lowest <= sound + 12 * octaves <= limits.highest) {
        return octaves
      }
    }
  }

  none
}

fn flag_reason(notes: [Tone], limits: Limits) -> Text {
  [lowest, highest] = [
    notes.min_by(tone => tone.semitone),
    notes.max_by(tone => tone.semitone),
  ].filter_map(end => end.map(tone => "{name_of(tone.fifths)}{tone.octave()}"))
    else panic("rests fit any range")
  allowed = "{limits.lowest_name} to {limits.highest_name}"
  "no octave of {lowest} to {highest} fits grade {limits.name}'s range of {allowed}"
}

const broken_tie = "a tie doesn't lead to a note of the same pitch"

// What's wrong with an exercise, as its last lines. The mistake is on the first of them.
table Fault      | lines: Str        | message: Str {
  typo           | "C4/4 H4/4"       | "'H4/4' isn't a note, a rest or a barline"
  sharp_first    | "#F4/4 G4/4"      | "'#F4/4' isn't a note, a rest or a barline"
  bad_key        | "key C\nC4/4"     | "expected a key such as 'key F# minor'"
  bad_time       | "time 3"          | "expected a time such as 'time 3/4'"
  second_grade   | "grade wide"      | "there's a second grade"
  tie_to_other   | "Cn4/4~ |\nC#4/4" | broken_tie
  tie_to_rest    | "C4/4~\nr/4 C4/4" | broken_tie
  tie_to_nothing | "C4/4~ |"         | broken_tie
}

// Few drawn bars fit their time, so a roomy piece has far more beats in each, and gets rewritten.
data Piece { limits: Limits, palette: Palette, is_roomy: Bool, first_key: Scale, steps: List<Step> }

fn Piece.source(self, shift: Shift, list: [Listed] = [], extra: Int = 0) -> Source {
  var source = Source { shift: shift.tone(), extra, list, palette: @palette, is_roomy: @is_roomy }
  source.add(:key(@first_key))
  for step in @steps { source.add(step) }
  source.add(:line_break)
  source
}

type Nearby = Int where 0 <= it <= 6

// An input, and all that the command should answer.
type Book {
  shift: Shift,
  lists: [List<Listed>; 5] = [[], [], [], [], []],  // One for each of the Limits.
  nearby: Nearby? = none,
  input: Text = "",
  expected: CommandResult = CommandResult {},
}

fn Book.add_message(edit self, exit_code: Int, line_number: Int, message: Str) {
  @expected.exit_code = max(@expected.exit_code, exit_code)
  @expected.stderr.add("transpose: line {line_number}: {message}\n")
}

fn Book.next_line_number(self) -> Int { @input.count("\n") + 1 }

fn Book.leave_out(edit self, heading_line: Int, line: Int, problem: Str) {
  @add_message(2, heading_line + 2 + line, "left out 'exercise {heading_line}': {problem}")
}

// Adds the message for the first bar that's too long or tie that a repeat breaks, and says whether
// there was one.
fn Book.refuse_bar_or_tie(edit self, source: Source, heading_line: Int) -> Bool {
  broken = perform(source.events, source.heads).broken.min()
  if source.bars.filter_map(bar => overfill(bar)).first() is some((beat, meter))
      and beat.event <= (broken else beat.event) {
    @leave_out(heading_line, beat.line, "the bar is too long for {meter.beats}/{meter.unit}")
    return true
  }

  tied = broken else return false
  @leave_out(heading_line, source.line_of(tied), "{broken_tie} when its passage is repeated")
  true
}

// The same for a note that sounds different on a repeat.
fn Book.refuse_two_pitches(edit self, source: Source, heading_line: Int) -> Bool {
  changed = perform(source.events, source.heads).changed.min() else return false
  @leave_out(heading_line, source.line_of(changed), "a tie gives a repeated note two pitches")
  true
}

fn Book.add_faulty(edit self, piece: Piece, fault: Fault) {
  var source = piece.source(@shift)
  line_number = @next_line_number()
  heading = "exercise {line_number}"
  @input.add("{heading}\ngrade {piece.limits.name}\n{source.text}")

  // A broken tie starts on a crotchet, and gives way to a bar that's overfilled by then.
  source.add(:rest(plain(3)))
  if not (fault.message == broken_tie and @refuse_bar_or_tie(source, line_number)) {
    @add_message(2, @next_line_number(), "left out '{heading}': {fault.message}")
  }

  @input.add("{fault.lines}\n")
}

// Its grade is a piece of the name of one that has a range.
fn Book.add_ungraded(edit self, piece: Piece) {
  heading = "exercise {@next_line_number()}"
  grade = "grade {piece.limits.name[..2]}"
  @input.add("{heading}\n{piece.source(@shift).text}")
  @add_message(2, @next_line_number(), "left out '{heading}': the ranges file has no {grade}")
  @input.add("{grade}\n")
}

// Writes out every try, and sorts those that fit. If none does, it's the named interval's.
fn Book.best_try(self, piece: Piece) -> Source {
  list = @lists[Int(piece.limits)]
  nearby = @nearby else 0
  var fitting = List<(Int, Int, Int, Int)>()
  for extra in -nearby..=nearby {
    source = piece.source(@shift, list, extra)
    octaves = fitting_octaves(source.sounds(), piece.limits) else continue
    if source.first_unlisted() is none {
      fitting.push((extra.abs(), octaves.abs(), scales(source.events)[0].sharps.abs(), extra))
    }
  }

  piece.source(@shift, list, fitting.sorted().first().map(best => best.3) else 0)
}

fn Book.add(edit self, piece: Piece) {
  source = @best_try(piece)
  line_number = @next_line_number()
  heading = "exercise {line_number}"
  grade = "grade {piece.limits.name}"
  @input.add("{heading}\n{grade}\n{source.text}")
  if @refuse_bar_or_tie(source, line_number) or @refuse_two_pitches(source, line_number) { return }

  fitting = fitting_octaves(source.sounds(), piece.limits)
  octaves = fitting else 0
  var added = List<Text>()
  for (count, unit) in [(source.extra, "semitone"), (octaves, "octave")] {
    way = if count > 0 { "up" } else { "down" }
    if count != 0 {
      added.push("{way} {count.abs()} {unit}{if count.abs() > 1 { "s" } else { "" }}")
    }
  }

  if not added.is_empty() {
    @add_message(0, line_number, "put '{heading}' {added.join(" and ")} to fit {grade}")
  }

  var reasons = List<Text>()
  if fitting is none {
    reasons.push(flag_reason(tones(source.events), piece.limits))
  }

  if source.first_unlisted() is some(scale) {
    reasons.push("{scale.name()} is not among {grade}'s keys")
  }

  @expected.stdout.add("{heading}\n")
  for reason in reasons {
    @expected.stdout.add("flag {reason}\n")
    @add_message(1, line_number, "flagged '{heading}': {reason}")
  }

  @expected.stdout.add("{grade}\n{source.page(octaves).text}")
}

fn Book.check(self) {
  ranges = Limits.all.map(limits => limits.ranges_line(@lists[Int(limits)])).join("")
  option = if @nearby is some(number) { " --nearby {number}" } else { "" }
  scenarios.run(main.main, autostart: false, files: [("ranges", ranges.bytes)], () => {
    expect run_command("{@shift.words()} -r ranges{option}", input: @input) == @expected
  })
}

test "the command matches the model" (shift: Shift, piece: Piece) with scenarios {
  var book = Book { shift }
  book.add(piece)
  book.check()
}

test "the command matches the model with lists of keys, and nearby ones" (
  shift: Shift,
  lists: [List<Listed>; 5],
  nearby: Nearby?,
  pieces: List<Piece>,
) with scenarios {
  var book = Book { shift, lists, nearby }
  for piece in pieces { book.add(piece) }
  book.check()
}

// Drawn tries seldom tie, so this takes every key through a range that's tight and one that isn't.
test "every key matches the model, with each reach and several lists" with scenarios {
  signatures: List<ListedSignature> =
    each([], [-1, 0, 1], [-7, -6, 6, 7], [-5, -3, 3, 5], [-7, -4, -2, 2, 5, 6])
  list = signatures.flat_map(sharps => [
    Listed { sharps, is_minor: false },
    Listed { sharps: -sharps, is_minor: true },
  ])
  var book = Book {
    shift: Shift { is_up: true, quality: :major, number: 2 },
    lists: [list, list, list, list, list],
    nearby: each(0..7),
  }

  for sharps in -14..=14 {
    for limits in [Limits.wide, Limits.narrow] {
      change: Step = :key(Scale { sharps: -sharps, is_minor: true })
      notes: List<Step> = [:note(0, none, plain(3)), :note(1, 2, plain(3)), :note(2, -2, plain(3))]
      for steps in [notes, notes + [change] + notes] {
        book.add(Piece {
          limits,
          palette: Palette { bottom: 30, heights: [0, 3, 5, 5] },
          is_roomy: false,
          first_key: Scale { sharps, is_minor: false },
          steps,
        })
      }
    }
  }

  book.check()
}

type Entry = sound(Piece) | faulty(Piece, Fault) | ungraded(Piece)

// Nothing carries over from one exercise to the next: not a key, an accidental, a tie or a grade.
test "a book of exercises matches the model" (
  shift: Shift,
  opening: List<Remark>,
  entries: List<Entry>,
) with scenarios {
  var book = Book { shift }
  for remark in opening {
    book.input.add("{remark.line}\n")
    if remark != :old_flag { book.expected.stdout.add("{remark.line}\n") }
  }

  for entry in entries {
    match entry {
      :sound(piece) => book.add(piece)
      :faulty(piece, fault) => book.add_faulty(piece, fault)
      :ungraded(piece) => book.add_ungraded(piece)
    }
  }

  book.check()
}

// Drawn bars are seldom exactly full or a lone rest, so this tries every four of these steps.
test "short runs of notes, rests, barlines and times match the model" with scenarios {
  choices: List<Step> = [
    :rest(plain(1)),
    :note(0, none, plain(1)),
    :note(0, 1, plain(2)),
    :barline(:single),
    :time(2, 4),
    :time(4, 4),
    :key(Scale { sharps: -1, is_minor: false }),
  ]
  (first, second) = (each(choices), each(choices))
  var book = Book { shift: Shift { is_up: true, quality: :major, number: 2 } }
  for third in choices {
    for fourth in choices {
      book.add(Piece {
        limits: :wide,
        palette: Palette { bottom: 31, heights: [0; 4] },
        is_roomy: false,
        first_key: Scale { sharps: 0, is_minor: false },
        steps: [:time(3, 4), first, second, :line_break, third, :line_break, fourth],
      })
    }
  }

  book.check()
}

// Drawn ties seldom cross a repeat sign, so this tries every four of these steps.
test "short runs of ties and repeat signs match the model" with scenarios {
  over = Tie { gap: :barline(:open), length: plain(3), has_sign: false }
  choices: List<Step> = [
    :note(0, none, plain(3)),
    :rest(plain(3)),
    :barline(:open),
    :barline(:close),
    :tie(0, 1, plain(3), over),
    :tie(0, 1, plain(3), Tie { ..over, has_sign: true }),
    :tie(0, 2, plain(3), Tie { ..over, gap: :barline(:both) }),
    :tie(0, 1, plain(3), Tie { ..over, gap: :barline(:close) }),
    :tie(0, -1, plain(3), Tie {
      ..over,
      gap: :key_and_barline(Scale { sharps: 6, is_minor: false }, :open),
    }),
  ]
  (first, second) = (each(choices), each(choices))
  var book = Book { shift: Shift { is_up: true, quality: :major, number: 2 }, nearby: 1 }
  for third in choices {
    for fourth in choices {
      book.add(Piece {
        limits: :narrow,
        palette: Palette { bottom: 28, heights: [0; 4] },
        is_roomy: false,
        first_key: Scale { sharps: 0, is_minor: false },
        steps: [first, :line_break, second, :line_break, third, :line_break, fourth],
      })
    }
  }

  book.check()
}

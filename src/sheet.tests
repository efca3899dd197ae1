fn has_value(number: Fraction, top: Int, bottom: Int = 1) -> Bool {
  number.compare(Fraction(top, bottom)) == 0
}

test "lines come in any order, and places follow the meters" {
  sheet = parse("""
    # Main title
    4:2.5 flash
    3 streamer 36f red  # the door opens
    2:4/3 tempo 3/8=60

    2 meter 6/8
    5 end
    1 tempo 92.5
    start 1.5s
    """)

  expect sheet.start is :after(:seconds(start)) and has_value(start, 3, 2)
  expect sheet.end is some(end) and has_value(end, 22)

  [opening, change] = sheet.tempos else panic("expected two tempos")
  expect has_value(opening.beat, 0) and has_value(opening.whole_notes_per_minute, 185, 8)
  expect has_value(change.beat, 13, 3) and has_value(change.whole_notes_per_minute, 45, 2)

  [door, flash] = sheet.cues else panic("expected two cues")
  expect door.line == 3 and has_value(door.beat, 10)
  expect door.signal is :streamer(:frames(length), :red) and has_value(length, 36)
  expect flash.place == "4:2.5" and has_value(flash.beat, 35, 2) and flash.signal is :flash
}

test "a streamer is white and two seconds long unless it says otherwise" {
  cues = parse("1 tempo 60\n2 streamer\n3 streamer blue\n4 streamer 3s").cues
  expect cues[0].signal is :streamer(:seconds(first), :white) and has_value(first, 2)
  expect cues[1].signal is :streamer(:seconds(second), :blue) and has_value(second, 2)
  expect cues[2].signal is :streamer(:seconds(third), :white) and has_value(third, 3)
}

test "a fermata is on a whole beat of its bar's meter, however that's written" {
  text = "1 tempo 60\n3 fermata 1/3s\n2:6.0 fermata 0.7f\n2 meter 6/8\n1:6/2 fermata 3s"
  fermatas = parse(text).fermatas
  expect fermatas.map(it => (it.line, it.beat)) == [(5, 2), (3, 9), (2, 10)]
  expect fermatas[1].length is :frames(frames) and has_value(frames, 7, 10)
  expect fermatas[2].length is :seconds(seconds) and has_value(seconds, 1, 3)
}

test "a sheet that was saved on Windows" {
  expect parse("\u{feff}1 tempo 60\r\n2 flash\r\n").cues.size == 1
}

test "a comment doesn't swallow the cues after a carriage return" {
  expect parse("1 tempo 120  # main title\r2 streamer red\r3 flash\r").cues.size == 2
}

// Wherever Unicode says that a line has to break, as an editor would show it.
table Ending          | text: Str {
  unix                | "\n"
  windows             | "\r\n"
  old_mac             | "\r"
  vertical_tab        | "\u{b}"
  form_feed           | "\u{c}"
  next_line           | "\u{85}"
  line_separator      | "\u{2028}"
  paragraph_separator | "\u{2029}"
}

data Written { has_cue: Bool, comment: Text, ending: Ending }

test "every cue that's seen is read, on the line where it's seen" (lines: List<Written>) {
  var text = "1 tempo 60\n", expected = List<Int>()
  for index, line in lines {
    if line.has_cue {
      text.add("{index + 1} flash")
      expected.push(index + 2)
    }

    var comment = copy line.comment
    for ending in Ending.all { comment = comment.replace(ending.text, " ") }
    text.add("# {comment}{line.ending.text}")
  }

  expect parse(text).cues.map(cue => cue.line) == expected
}

const mistakes: List<(Text, Mistake)> = [
  ("2 stremer", :unknown_line),
  ("flash", :unknown_line),
  ("0 flash", :bad_place),
  ("2:0.5 flash", :bad_place),
  ("2: flash", :bad_place),
  ("99999999999999999999 flash", :bad_place),
  ("2:5 flash", :no_such_beat),
  ("3:4 flash", :no_such_beat),
  ("2 meter 0/4", :bad_meter),
  ("2 meter 3", :bad_meter),
  ("2:2 meter 3/4", :meter_inside_bar),
  ("2 tempo 0", :bad_tempo),
  ("2 tempo 0=60", :bad_tempo),
  ("2 tempo -60", :bad_tempo),
  ("2 tempo 4.=60", :bad_tempo),
  ("2 tempo 2=60", :ambiguous_note),
  ("2 tempo 2.0=60", :ambiguous_note),
  ("2 tempo 8=200", :ambiguous_note),
  ("2 tempo 99999999999999999999=60", :ambiguous_note),
  ("2 tempo 4=fast", :ambiguous_note),
  ("2 tempo dotted=3/8", :note_for_count),
  ("2 tempo 0/4", :note_for_count),
  ("2 tempo 4=3/8", :note_for_count),
  ("2 tempo 2/1=19/2", :note_for_count),
  ("2 tempo 99999999999999999999/10000000000000000000", :note_for_count),
  ("2 tempo 6/0", :bad_tempo),
  ("2 streamer 2", :bad_streamer),
  ("2 streamer 2s mauve", :bad_streamer),
  ("start 48", :bad_start),
  ("start 1:00:00:00", :bad_timecode),
  ("start 01:00:00:00", :no_reel),
  ("reel", :bad_reel),
  ("reel 01:00:00:00 24", :bad_reel),
  ("reel 0s", :bad_timecode),
  ("reel 01:60:00:00", :bad_timecode),
  ("2 streamer 00:00:02:00", :bad_streamer),
  ("01:00:00:00 flash", :no_reel),
  ("1:00:00:00 flash", :bad_timecode),
  ("01:00:00:00 tempo 60", :locked_place),
  ("01:00:00;00 meter 3/4", :locked_place),
  ("01:00:00:00 hit 2s", :locked_place),
  ("2:2.5 fermata 1s", :fermata_off_beat),
  ("2:4.99999999999999999999 fermata 1s", :fermata_off_beat),
  ("3:4 fermata 1s", :no_such_beat),
  ("01:00:00:00 fermata 1s", :locked_place),
  ("2 fermata 00:00:02:00", :bad_fermata),
  ("2 fermata", :bad_fermata),
  ("2 fermata 3", :bad_fermata),
  ("2 fermata 0s", :bad_fermata),
  ("2 fermata 0.0f", :bad_fermata),
  ("2 fermata -1s", :bad_fermata),
  ("2 fermata 1s 2s", :bad_fermata),
  ("2 hit", :bad_hit),
  ("2 hit 48", :bad_hit),
  ("2 hit 2s 3s", :bad_hit),
  ("2 hit 01:00:02:00", :no_reel),
  ("1 hit 0s", :hit_on_start),
  ("1:1.0 hit 2s", :hit_on_start),
  ("2 flash red", :extra_words),
  ("1:1.0 tempo 61", :repeated),
  ("3 meter 5/4", :repeated),
  ("8 end", :repeated),
]

test "a mistake is refused with its line" {
  (line, expected) = mistakes[each(0..mistakes.size)]
  _ = parse("1 tempo 60\n3 meter 3/4\n9 end\n{line}") catch e {
    expect e == :at_line(4, expected)
    return
  }

  panic("the sheet was accepted")
}

expect parse("1 tempo 1.99999999999999999999=60") succeeds
expect parse("start 1s\nstart 2s") fails :at_line(2, :repeated)
expect parse("reel 01:00:00:00\nreel 01:00:00:00") fails :at_line(2, :repeated)
expect parse("reel 01:00:00:00\n1 tempo 60\n01:00:09:00 end") fails :at_line(3, :locked_place)
expect parse("reel 01:00:00:00\n01:00:09:00 flash") fails :no_opening_tempo
expect parse("1 tempo 60\n2 hit 4s\n3 hit 8s\n2:1 hit 4s") fails :at_line(4, :repeated)
expect parse("1 tempo 60\n2:1 fermata 1s\n1 fermata 1s\n2 fermata 1s") fails :at_line(4, :repeated)
expect parse("1 tempo 60\n2 hit 4s\n2 hit 4s\n1 tempo 60") fails :at_line(4, :repeated)
expect parse("1 tempo 60\n1 fermata 1s\n1 fermata 1s\n2 hit 4s\n2 hit 4s") fails :at_line(5, _)
expect parse("") fails :no_opening_tempo
expect parse("1:2 tempo 60") fails :no_opening_tempo

type Small = Int where 1 <= it <= 128
type Places = Int where 0 <= it <= 3

// The ways to write a note. A plain one is `digits` with a point that many places from its end.
type Note = plain(digits: u16, Places) | slashed(top: Small, bottom: Small)

// Returns the note as it's written, and its value as a numerator and a denominator.
fn spell(note: Note) -> (Text, Int, Int) {
  match note {
    :plain(digits, 0) => ("{digits}", digits, 1)
    :plain(digits, places) => {
      unit = 10.pow(places)
      ("{digits / unit}.{(digits % unit).zero_pad(places)}", digits, unit)
    }
    :slashed(top, bottom) => ("{top}/{bottom}", top, bottom)
  }
}

// Musicians call a half note 2 and a quarter note 4, so a plain number from 2 up has two meanings.
test "a tempo's note is read at its value, unless it could mean another note" (
  note: Note,
  has_leading_zero: Bool,
  count: Small,
  bar: Small,
) {
  (written, top, bottom) = spell(note)
  text = "1 tempo 60\n{bar}:2 tempo {if has_leading_zero { "0" } else { "" }}{written}={count}"
  if top == 0 or (note is :plain(_, _) and top >= 2 * bottom) {
    expect parse(text) fails :at_line(2, _)
  } else {
    expect has_value(parse(text).tempos[1].whole_notes_per_minute, top * count, bottom)
  }
}

// Notes and meters are written with a slash, and none in use comes to 10 whole notes.
test "a tempo's count is read at its value, unless it could be a note or a meter" (
  count: Note,
  note: (Small, Small)?,
) {
  (written, top, bottom) = spell(count)
  (length, unit) = note else (1, 4)
  text = "1 tempo 60\n2 tempo {if note is none { "" } else { "{length}/{unit}=" }}{written}"
  if top == 0 or (count is :slashed(_, _) and top < 10 * bottom) {
    expect parse(text) fails :at_line(2, _)
  } else {
    expect has_value(parse(text).tempos[1].whole_notes_per_minute, length * top, unit * bottom)
  }
}

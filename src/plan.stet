// Lists where everything in a sheet falls, in the picture and in the music.
import big { Nat }
import ./film_time
import ./fraction { Fraction }
import ./meters { Meters }
import ./playhead { Playhead }
import ./rates { Rate }
import ./schedule { Landing, Schedule }
import ./sheet { Fermata, Sheet }

// A locked cue has no place, until its frame's is looked up.
data Row { frame: Nat, line: Int, place: Text?, what: Text }

// Returns a table, in order of frame and then of line.
pub fn report(music: Sheet, rate: Rate) -> Text {
  var rows = cue_rows(Schedule(music, rate))
  var head = Playhead(music, rate)
  for fermata in music.fermatas { rows.push(fermata_row(edit head, fermata)) }
  if not music.hits.is_empty() {
    for tempo in music.tempos {
      rows.push(tempo_row(edit head, tempo.line, tempo.place, tempo.beat, "tempo"))
    }

    for hit in music.hits {
      rows.push(tempo_row(edit head, hit.line, hit.place, hit.beat, "hit, then tempo"))
    }
  }

  rows.sort_by(row => row.line)
  rows.sort_with((a, b) => a.frame.compare(b.frame) < 0)

  ruler = film_time.ruler_of(music, rate)
  var text = in_columns("place", "frame", ruler.map(_ => copy "timecode"), "cue")
  for row in rows {
    place = row.place else place_of(head.beat_at(Fraction.of_whole(row.frame)), music.meters)
    label = ruler.map(labels => labels.label_of(row.frame).text())
    text.add(in_columns(place, row.frame.decimal(), label, row.what))
  }

  text
}

fn in_columns(place: Str, frame: Str, timecode: Text?, what: Str) -> Text {
  column = if timecode is some(label) { "{label.pad_end(11)}  " } else { "" }
  "{place.pad_end(10)} {frame.pad_start(7)}  {column}{what}\n"
}

fn cue_rows(cues: Schedule) -> List<Row> {
  var rows = cues.flashes.map(flash => cue_row(flash, "flash"))
  for streamer in cues.streamers {
    (color, first, lane) = (streamer.color.name, streamer.flight.first, streamer.lane)
    what = "{color} streamer from frame {first}, in lane {lane.index + 1} of {lane.count}"
    rows.push(cue_row(streamer.landing, what))
  }

  rows
}

fn cue_row(cue: Landing, what: Str) -> Row {
  Row { frame: Nat.from_u64(u64(cue.frame)), line: cue.line, place: cue.place, what }
}

fn fermata_row(edit head: Playhead, fermata: Fermata) -> Row {
  frame = head.time_of(Fraction(fermata.beat)).nearest_nat()
  until = head.time_of(Fraction(fermata.beat + 1)).nearest_nat()
  what = "fermata until frame {until.decimal()}"
  Row { frame, line: fermata.line, place: fermata.place, what }
}

// Gives the tempo that's played from this beat on, in quarter notes a minute.
fn tempo_row(edit head: Playhead, line: Int, place: Str, beat: Fraction, title: Str) -> Row {
  quarters = head.tempo_at(beat).times(Fraction(4))
  (whole, thousandths) = fraction.split(quarters.times(Fraction(1000)).nearest_nat(), 1000)
  what = "{title} {whole.decimal()}.{thousandths.zero_pad(3)}"
  Row { frame: head.time_of(beat).nearest_nat(), line, place: copy place, what }
}

// Returns BAR:BEAT, with the beat rounded down to two decimals, or "-" before the music starts.
fn place_of(beat: Fraction?, meters: Meters) -> Text {
  beats = beat else return "-"
  (whole, hundredths) = fraction.split(beats.times(Fraction(100)).floor_nat(), 100)
  (bar, in_bar) = meters.count_of_nat(whole)
  "{bar.decimal()}:{in_bar}.{hundredths.zero_pad(2)}"
}

// Decides which bar and beat the counter shows on each frame.
import ./fraction { Fraction }
import ./meters { Count, Meters }
import ./playhead { Playhead }
import ./rates { Rate }
import ./ratio { whole }
import ./sheet { Sheet }
import ./tempo_map { TempoMap }

// Exact times can be long, so a count is worked out only once a beat, and kept until the next.
pub type Counter {
  playhead: Playhead,
  meters: Meters,
  end: Fraction?,
  kept: Count? = none,
  kept_from: Int = 0,   // The first frame that it's right for.
  kept_until: Int = 0,  // The frame after the last.
}
  // The count that it keeps is never stale.
  claim every frame in @kept_from..@kept_until {
    is_count_on(frame, @kept, @playhead.map, @meters, @end)
  }

pub fn Counter.new(music: Sheet, rate: Rate) -> Counter {
  claim if succeeds { result.is_for(music, rate) }

  Counter { playhead: Playhead(music, rate), meters: music.meters, end: music.end }
}

// Returns the latest beat to have landed by this frame, while the music lasts.
pub fn Counter.count_on(edit self, frame: Size) -> Count? {
  claim @counts_as(old self)
  claim is_count_on(frame, result, @playhead.map, @meters, @end)

  if not (@kept_from <= frame < @kept_until) {
    (count, until) = count_from(frame, edit @playhead, @meters, @end)
    (@kept, @kept_from, @kept_until) = (count, frame, until)
  }

  @kept
}

// Returns this frame's count, and the frame of the next beat or the end, which may change it.
fn count_from(frame: Size, edit head: Playhead, bars: Meters, end: Fraction?) -> (Count?, Int) {
  claim identical(head.map, old head.map)
  claim is_count_on(frame, result.0, head.map, bars, end)
  claim every later in frame..result.1 { is_count_on(later, result.0, head.map, bars, end) }

  never_again = Int.max_value()
  reached = head.beats_reached(frame)
  if end is some(stop) and stop.compare(reached) < 0 { return (none, never_again) }
  proof fraction.compare_with_whole(reached, meters.last_bar)
  landed = reached.ceiling_int() else return (none, never_again)
  proof fraction.compare_with_whole(reached, max(landed - 1, 0))
  proof fraction.compare_with_whole(reached, landed)
  count = if landed == 0 { none } else { bars.count_of_int(landed - 1) }

  var next = Fraction(landed)
  if end is some(stop) and stop.compare(next) < 0 { next = stop }
  until = head.time_of(next).nearest_int() else never_again
  proof tempo_map.frames_keep_order(head.map, next.value(), whole(landed))
  proof tempo_map.frames_keep_order(head.map, next.value(), (end else next).value())
  prove every later in frame..until { landed == 0 or is_on_beat(later, landed - 1, head.map) }
  (count, until)
}

// ## Terms for the claims

// Whether it counts this sheet's music at this rate.
pub spec fn Counter.is_for(self, music: Sheet, rate: Rate) -> Bool {
  identical(@playhead.map, tempo_map.of(music, rate.value()))
    and identical(@meters, music.meters)
    and identical(@end, music.end)
}

// Whether the two count the same music.
pub spec fn Counter.counts_as(self, other: Counter) -> Bool {
  identical(@playhead.map, other.playhead.map)
    and identical(@meters, other.meters)
    and identical(@end, other.end)
}

// Whether this is the last beat whose frame has come, while the music is playing, and else none.
spec fn is_count_on(
  frame: Int,
  count: Count?,
  map: TempoMap,
  bars: Meters,
  end: Fraction?,
) -> Bool {
  is_playing = map.frame_of(whole(0)) <= frame
    and not (end is some(stop) and map.frame_of(stop.value()) <= frame)
  shown = count else return not is_playing or map.frame_of(whole(meters.last_bar)) <= frame
  is_playing and any beat: Int { is_on_beat(frame, beat, map) and bars.names(shown, beat) }
}

spec fn is_on_beat(frame: Int, beat: Int, map: TempoMap) -> Bool {
  beat >= 0 and map.frame_of(whole(beat)) <= frame < map.frame_of(whole(beat + 1))
}

import ./font
import ./fraction { Fraction }
import ./picture { Sampling, Side }

// At 24 frames a second, a beat is four frames.
const tempo = "1 tempo 360\n"

fn overlay_for(
  text: Str,
  shape: Shape = Shape { width: 240, height: 8, sampling: :yuv420 },
) -> Overlay {
  Overlay(sheet.parse(tempo + text), Format { shape, rate: Fraction(24), pixel_aspect: 1.0 })
}

// Returns what `look` finds among the marks of each frame.
fn watch<T: Owned>(text: Str, frames: Size, look: fn(Mark) -> T?) -> List<List<T>> {
  var overlay = overlay_for(text)
  seen = List.filled_by(frames, _ => overlay.next().filter_map(mark => look(mark)))
  overlay.finish()
  seen
}

fn stripe_in(mark: Mark) -> (Int, Int, Int)? {
  :stripe(stripe) = mark.figure else return none
  (Int(stripe.right), Int(mark.area.top), Int(mark.area.bottom))
}

fn opacity_in(mark: Mark) -> Int? {
  if mark.figure is :disc(disc) { Int(disc.opacity) } else { none }
}

fn count_in(mark: Mark) -> Text? {
  :label(label) = mark.figure else return none
  label.glyphs.map(glyph => if glyph == font.colon { ":" } else { "{glyph}" }).join("")
}

test "a streamer crosses in equal steps, and is gone after its beat" {
  expect watch("1:2 streamer 3f", 6, mark => stripe_in(mark))
    == [[], [(512, 0, 8)], [(20_821, 0, 8)], [(41_130, 0, 8)], [(240 * parts, 0, 8)], []]
}

test "a streamer that set off before the reel is already on its way" {
  expect watch("1:1.25 streamer 2f", 3, mark => stripe_in(mark))
    == [[(30_976, 0, 8)], [(240 * parts, 0, 8)], []]
}

test "a streamer isn't early at the edge of a picture two pixels wide" {
  var overlay = overlay_for("1:1.5 streamer 2f", Shape { width: 2, height: 2, sampling: :gray })
  expect List.filled_by(3, _ => overlay.next().filter_map(mark => stripe_in(mark)))
    == [[(256, 0, 2)], [(384, 0, 2)], [(2 * parts, 0, 2)]]
}

test "streamers that land together are both seen" {
  expect watch("1 streamer 0f\n1 streamer", 1, mark => stripe_in(mark))
    == [[(240 * parts, 0, 4), (240 * parts, 4, 8)]]
}

test "a flash fades, unless another follows" {
  expect watch("1:1.25 flash\n1:1.75 flash", 7, mark => opacity_in(mark))
    == [[], [256], [128], [256], [128], [51], []]
}

test "the counter runs from the start to the end" {
  seen = watch("start 2f\n1 meter 2/4\n2 meter 3/8\n3 end", 17, mark => count_in(mark))
  expect seen.map(counts => counts.first() else "-").join(" ")
    == "- - 1:1 1:1 1:1 1:1 1:2 1:2 1:2 1:2 2:1 2:1 2:2 2:2 2:3 2:3 -"
}

test "the counter keeps up with beats that are quicker than frames, and may end inside one" {
  seen = watch("1:2 tempo 2880\n2:2 tempo 360\n2:2.5 end", 10, mark => count_in(mark))
  expect seen.map(counts => counts.first() else "-").join(" ")
    == "1:1 1:1 1:1 1:1 1:2 1:4 2:2 2:2 - -"
}

test "a cue after the last frame is refused" {
  text = each("1:2 streamer", "1:2 flash")
  _ = watch(text, 5, mark => stripe_in(mark))
  expect watch(text, 4, mark => stripe_in(mark)) fails Undrawable.past_the_end(
    Landing { line: 2, .. },
    4,
  )
}

test "more streamers than there's room for are refused" {
  _ = overlay_for("2 streamer\n".repeat(4))
  expect overlay_for("2 streamer\n".repeat(5)) fails Undrawable.crowded(
    Landing { line: 6, .. },
    5,
    4,
  )
}

test "everything is drawn on a picture of any size" (
  width: Side,
  height: Side,
  sampling: Sampling,
) {
  shape = Shape { width, height, sampling }
  var overlay = overlay_for("1:2 streamer 4f\n1 flash", shape)
  for _ in 0..3 {
    expect overlay.next().count(mark => shape.contains(mark.area)) == 3
  }
}

test "the counter is yellow on each downbeat, and on no other beat" {
  seen = watch("1 meter 3/8\n2 meter 1/8\n3 meter 2/8", 14, mark => {
    "{try count_in(mark)} {mark.color.name}"
  })

  expect seen.chunks(2).map(frames => frames.join([]).join(" = "))
    == [
      "1:1 yellow", "1:2 white", "1:3 white", "2:1 yellow", "3:1 yellow", "3:2 white", "4:1 yellow",
    ].map(count => "{count} = {count}")
}

test "the counter shows bars and beats past nine" {
  seen = watch("1 meter 12/16", 12 * 101, mark => count_in(mark))
  for frame, counts in seen { expect counts == ["{frame / 12 + 1}:{frame % 12 + 1}"] }
}

test "locked cues are drawn before the music starts" {
  text = "reel 01:00:00:00\nstart 9s\n01:00:00:02 streamer 1f\n01:00:00:03 flash\n01:00:00:00 flash"
  expect watch(text, 4, mark => stripe_in(mark)) == [[], [(512, 0, 8)], [(240 * parts, 0, 8)], []]
  expect watch(text, 4, mark => opacity_in(mark)) == [[256], [128], [51], [256]]
}

test "the counter and its end follow a hit, which draws nothing and may be past the reel" {
  text = "1 meter 2/4\n2 hit 4f\n3 hit 16f\n2:2 end\n9 hit 64f"
  expect watch(text, 11, mark => count_in(mark) else copy "other").map(seen => seen.join("+"))
    == ["1:1", "1:1", "1:2", "1:2", "2:1", "2:1", "2:1", "2:1", "2:1", "2:1", ""]
}

test "the counter stays on a held beat, and a fermata draws nothing and may be past the reel" {
  text = "1 fermata 1f\n1:2 fermata 6f\n1:4 fermata 2f\n1:4.5 end\n9 fermata 1s"
  expect watch(text, 13, mark => count_in(mark) else copy "other").map(seen => seen.join("+"))
    == ["1:1", "1:2", "1:2", "1:2", "1:2", "1:2", "1:2", "1:3", "1:3", "1:3", "1:3", "1:4", ""]
}

fn label(word: Str) -> Timecode { Timecode.parse(word) else panic("{word} isn't a timecode") }

fn ruler(first: Str, rate: Str) -> Ruler {
  Ruler(label(first), Fraction.parse(rate) else panic("{rate} isn't a rate"))
}

fn nat(number: Int) -> Nat { Nat.from_u64(u64(number)) }

test "anything but four parts of two digits isn't a timecode" {
  word = each(
    "",
    "1:00:00:00",
    "100:00:00:00",
    "01:00:00:0",
    "01:00:00:000",
    "01:00:00",
    "01;00;00;00",
    "01:00;00:00",
    "01:00:00.00",
    "+1:00:00:00",
    "01:00:00:-1",
    "01:00:0a:00",
    "01:00:00:é",
    "01:60:00:00",
    "01:00:60:00",
  )

  expect Timecode.parse(word) is none
}

test "ten minutes of timecode is a whole number of frames" {
  expect ruler("01:00:00:00", "24000/1001").frame_of(label("01:10:00:00")) == nat(14_400)
  expect ruler("01:00:00:00", "30000/1001").frame_of(label("01:10:00:00")) == nat(18_000)
  expect ruler("01:00:00;00", "30000/1001").frame_of(label("01:10:00;00")) == nat(17_982)
  expect ruler("01:00:00;00", "60000/1001").frame_of(label("01:10:00;00")) == nat(35_964)
}

test "hours don't wrap" {
  expect ruler("23:59:59:24", "25").label_of(nat(1)).text() == "24:00:00:00"
  expect ruler("99:59:59;29", "30").label_of(nat(1)).text() == "100:00:00;00"
  expect ruler("00:00:00:00", "25").label_of(nat(10).pow(30)).text()
    == "11111111111111111111111111:06:40:00"
}

expect ruler("00:00:00:00", "0.5").per_second == 1
expect ruler("00:00:00:99", "100.49").per_second == 100
expect ruler("00:00:00:00", "0.49") fails :unfit_rate
expect ruler("00:00:00:00", "100.5") fails :unfit_rate
expect ruler("00:00:00:00", "99999999999999999999") fails :unfit_rate
expect ruler("00:00:00;00", "24000/1001") fails :unfit_for_drop
expect ruler("00:00:00;00", "90") fails :unfit_for_drop
expect ruler("00:00:00:24", "24") fails :no_such_frame
expect ruler("00:01:00;01", "30") fails :dropped
expect ruler("01:00:00:00", "30").frame_of(label("01:00:05;00")) fails :other_separator
expect ruler("01:00:00;00", "30").frame_of(label("01:00:05:00")) fails :other_separator
expect ruler("01:00:00:00", "24").frame_of(label("00:59:59:23")) fails :before_reel

// This counts through every spelling of twelve minutes, as a timecode generator would.
test "each label that exists names the next frame, and is printed as it was written" {
  (rate, per_second, separator, skipped) = each(
    ("1", 1, ":", 0),
    ("24000/1001", 24, ":", 0),
    ("30000/1001", 30, ":", 0),
    ("30000/1001", 30, ";", 2),
    ("60000/1001", 60, ";", 4),
    ("100", 100, ":", 0),
  )

  reel = ruler("09:50:00{separator}00", rate)
  var frame = 0
  for minute in 590..602 {
    for second in 0..60 {
      clock = "{(minute / 60).zero_pad(2)}:{(minute % 60).zero_pad(2)}:{second.zero_pad(2)}"
      for number in 0..min(per_second + 1, 100) {
        word = "{clock}{separator}{number.zero_pad(2)}"
        if number == per_second {
          expect reel.frame_of(label(word)) fails :no_such_frame
        } else if minute % 10 != 0 and second == 0 and number < skipped {
          expect reel.frame_of(label(word)) fails :dropped
        } else {
          expect reel.frame_of(label(word)) == nat(frame)
          expect reel.label_of(nat(frame)).text() == word
          frame += 1
        }
      }
    }
  }
}

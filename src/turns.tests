import random
import vectors { vec2 }
import ./earth { Bearing }
import ./fixtures { WindPart, at_km, cruising, eight_oclock }

fn on_tracks(tracks: [Int], apart: Duration = 1s) -> List<Sample> {
  List.filled_by(tracks.size, i => Sample {
    ..cruising(),
    time: eight_oclock + apart * i,
    ground: earth.toward(F64(tracks[i])).scale(28.0),
  })
}

fn cores(samples: [Sample]) -> List<(Int, Int, F64)> {
  unbroken_turns(samples).map(turn => (turn.core.start, turn.core.end, turn.degrees.round()))
}

const half_circle: List<Int> = List.filled_by(19, i => 10 * i)

test "a turn's core leaves out the legs on either side" {
  samples = on_tracks(List.filled(9, 0) + half_circle + List.filled(9, 180))
  expect cores(samples) == [(9, 28, 180.0)]
  expect unbroken_turns(samples)[0].within == Stretch { start: 7, end: 30 }
}

test "a straight leg, or turning the other way, ends a turn" {
  onward = half_circle.map(track => 180 + track)
  expect cores(on_tracks(half_circle + List.filled(8, 180) + onward))
    == [(0, 19, 180.0), (27, 46, 180.0)]
  expect cores(on_tracks(half_circle + half_circle.reversed())).map(core => core.2)
    == [180.0, 180.0]
}

test "a gap in the log or a leap in its place ends a turn" {
  var late = on_tracks(half_circle), moved = on_tracks(half_circle)
  for edit sample in late[10..] { sample.time += 30s }
  for edit sample in moved[10..] { sample.point = at_km(1.2, 0.0) }
  for samples in [late, moved] { expect cores(samples) == [(0, 10, 90.0), (10, 19, 80.0)] }
}

test "under a degree a second is straight" {
  expect cores(on_tracks(half_circle, 9s)) == [(0, 19, 180.0)]
  expect cores(on_tracks(half_circle, 11s)).is_empty()
  expect cores(on_tracks([90])).is_empty() and cores([]).is_empty()
}

type Rate = Int where 3 <= it <= 15

test "a circle is one turn in any wind, however fast and noisily it's logged" (
  first: Bearing,
  rate: Rate,
  east: WindPart,
  seed: u64,
) {
  var rng = random.new(seed)
  for apart in [100ms, 1s, 4s] {
    step = F64(rate) * apart.float_seconds()
    var samples = on_tracks(List.filled((360.0 / step).to_int_clamped(1, 9999), 0), apart)
    for i, edit sample in samples {
      noise = vec2(rng.normal(), rng.normal()).scale(0.1)
      sample.ground =
        earth.toward(F64(first) + step * F64(i)).scale(28.0) + vec2(F64(east), 0.0) + noise
    }

    expect unbroken_turns(samples) is [turn]
      and turn.within == Stretch { start: 0, end: samples.size }
  }
}

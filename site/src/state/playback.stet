// The moment of the match that the board shows.
import ../rules/corridors { Hundredths }
import ../rules/territory
import ./sketch

pub table Speed | factor: Int {
  real          | 1
  double        | 2
  fast          | 4
}

pub var speed = Speed.double
pub var is_playing = false

// While this is none the board shows the end of the spread, wherever an edit moves that.
var moment: Hundredths? = none

pub live end = territory.end_of_spread(sketch.outlook)
pub live now = min(@moment else @end, @end)

pub fn set_speed(chosen: Speed) { @speed = chosen }

pub fn go_to(time: Hundredths) {
  @is_playing = false
  @moment = if time < @end { time } else { none }
}

pub fn finish() { go_to(@end) }

pub fn play_or_pause() {
  if @now == @end { @moment = 0 }
  @is_playing = not @is_playing
}

task play {
  run while @is_playing

  var last_frame = await Window.next_frame(), hundredths = F64(@now)
  loop {
    frame = await Window.next_frame()

    // A hidden tab gets no frames, and shouldn't skip ahead when it's shown again.
    hundredths += min(frame - last_frame, 250.0) / 10.0 * F64(@speed.factor)
    last_frame = frame
    if hundredths >= F64(@end) { return finish() }
    @moment = hundredths.to_int_clamped(0, @end)
  }
}

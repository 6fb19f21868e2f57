// The controls that play the spread, or stop it at any moment.
import icons { Icon }
import ../rules/corridors { Hundredths }
import ../state/playback { Speed }
import ../state/sketch
import ../wording

pub view Timeline() {
  <div class="timeline">
    <button class="primary play" disabled={playback.end == 0} on.click={playback.play_or_pause()}>
      if playback.is_playing {
        <Icon name={icons.pause}/>"Pause"
      } else {
        <Icon name={icons.play}/>"Play"
      }
    </button>
    <div class="track">
      <Ticks/>
      <input
        type="range"
        aria-label="Time since the start"
        aria-valuetext={wording.seconds(playback.now)}
        min="0"
        max={playback.end}
        disabled={playback.end == 0}
        value={playback.now}
        on.input={playback.go_to(value)}
        on.keydown.left.prevent={playback.go_to(max(playback.now - 25, 0))}
        on.keydown.right.prevent={playback.go_to(playback.now + 25)}
      />
    </div>
    <span class="clock">"{(F64(playback.now) / 100.0).to_fixed(2)} s"</span>
    <div class="segmented wide-only" role="group" aria-label="Speed">
      for speed in Speed.all {
        <button aria-pressed={playback.speed == speed} on.click={playback.set_speed(speed)}>
          "{speed.factor}×"
        </button>
      }
    </div>
  </div>
}

view Ticks() {
  <div class="ticks" aria-hidden="true">
    for index, meeting in sketch.outlook.meetings key index {
      <span
        class.first={meeting.time == sketch.outlook.first_contact()}
        style.left="{percent_along(meeting.time, playback.end)}%"
      ></span>
    }
    if sketch.first_sight is some(first) {
      <span class="sight" style.left="{percent_along(first.time(), playback.end)}%"></span>
    }
  </div>
}

fn percent_along(time: Hundredths, end: Hundredths) -> F64 { 100.0 * F64(time) / F64(max(end, 1)) }

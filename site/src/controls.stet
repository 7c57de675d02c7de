// The row of buttons under the canvas.
import icons { Icon }
import ./game
import ./show

pub view Controls() {
  <div class="controls">
    <button class="go" on.click={game.ride_or_skip()}>
      if show.is_running {
        <Icon name={icons.fast_forward}/>
        "Skip"
      } else {
        <Icon name={icons.play}/>
        "Ride!"
      }
    </button>
  </div>
}

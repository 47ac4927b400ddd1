// The buttons that take changes back, or ask for help with the next.
import icons { Icon }
import ../play

pub view Controls() {
  <div class="controls" role="group" aria-label="Controls">
    <button
      class.primary={play.station.status() is :spoiled(_, _)}
      disabled={not play.can_undo}
      on.click={play.step_back()}
    >
      <Icon name={icons.undo_2}/>"Undo"
    </button>
    <button disabled={not play.can_redo} on.click={play.step_forward()}>
      <Icon name={icons.redo_2}/>"Redo"
    </button>
    <button disabled={play.game.changes == 0} on.click={play.start_over()}>
      <Icon name={icons.rotate_ccw}/>"Restart"
    </button>
    <button disabled={play.game.is_over()} on.click={play.ask_for_hint()}>
      <Icon name={icons.lightbulb}/>"Hint"
    </button>
  </div>
}

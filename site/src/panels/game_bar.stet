// Says what just happened, with the buttons that take changes back or ask for help with the next.
import icons { Icon }
import ../play
import ../story
import ./message_bar { MessageBar, UndoAndRedo }

pub view GameBar() {
  live message = story.tell(play.shift, play.station, play.event)

  <MessageBar message={@message}>
    <UndoAndRedo
      can_undo={play.can_undo}
      can_redo={play.can_redo}
      urges_undo={play.station.status() is :spoiled(_, _)}
      on.undo={play.step_back()}
      on.redo={play.step_forward()}
    />
    <button disabled={play.game.changes == 0} on.click={play.start_over()}>
      <Icon name={icons.rotate_ccw}/>"Restart"
    </button>
    <button disabled={play.game.is_over()} on.click={play.ask_for_hint()}>
      <Icon name={icons.lightbulb}/>"Hint"
    </button>
  </MessageBar>
}

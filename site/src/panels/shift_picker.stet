// The row of numbered shifts, with their stars.
import ../lobby
import ../play
import ../progress
import ../shifts/campaign { shifts }
import ./ratings { Stars }

pub view ShiftPicker() {
  // On a phone the list scrolls, and the current shift may be off its end.
  task show_current {
    restart on play.current

    :numbered(index) = play.current else return
    await next_draw()
    Window.scroll_into_view("shift-{index}")
  }

  <nav class="picker" aria-label="Shifts">
    for i, shift in shifts key i {
      <button
        id="shift-{i}"
        class="plain"
        aria-label="Shift {i + 1}"
        aria-description={progress.stars_of(shift).with_noun("star", "stars")}
        aria-current={if play.current == :numbered(i) and lobby.shows_game { "step" }}
        data-tip={tip(i)}
        on.click={lobby.enter(:numbered(i))}
      >
        <b>{i + 1}</b>
        <Stars count={progress.stars_of(shift)}/>
      </button>
    }
  </nav>
}

fn tip(index: Size) -> Text {
  shift = shifts[index]
  best = progress.best_of(shift) else return shift.title
  "{shift.title}: best {best}, par {shift.par}"
}

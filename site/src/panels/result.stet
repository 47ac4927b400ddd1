// The card at the end of a shift.
import icons { Icon }
import ../lobby
import ../play
import ../progress
import ../rules/stars
import ../shifts/campaign { shifts }
import ./ratings { Stars }

// A phone has no room for the card without covering something, so it can be put away.
pub view Result() {
  var is_put_away = false

  if not @is_put_away { <ResultCard on.close={@is_put_away = true}/> }
}

view ResultCard(on.close) {
  (changes, par) = (play.game.changes, play.shift.par)

  // The card takes the focus, perhaps while the key that won is still held down.
  <section
    class="result"
    aria-label="Result"
    on.keydown={if event.repeat and event.key == " " { event.prevent_default() }}
  >
    <Stars count={stars.earned(changes, par)}/>
    <h2>"Everyone's at work"</h2>
    <p>
      if changes > par {
        "That took {changes} changes. It can be done in {par}."
      } else {
        "That took {changes.with_noun("change", "changes")}, and it can't be done in fewer."
      }
    </p>
    if progress.is_all_done {
      <p class="finale">
        "Every shift is done. You have {progress.total_stars} of {shifts.size * stars.most} stars."
      </p>
    }
    <footer>
      <button on.click={play.start_over()}>
        if changes > par { "Try for par" } else { "Play again" }
      </button>
      if play.next_shift is some(next) {
        <button class="primary" autofocus on.click={lobby.enter(:numbered(next))}>
          "Next shift"<Icon name={icons.arrow_right}/>
        </button>
      }
    </footer>
    <button class="ghost icon put-away" aria-label="Put the result away" on.click={on.close()}>
      <Icon name={icons.x}/>
    </button>
  </section>
}

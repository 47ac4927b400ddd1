// The changes that stand, any of which can be taken out.
import ../play

const most_shown = 20

pub view ChangeList() {
  count = play.game.way.size

  <section class="changes">
    <h3>"Your changes"</h3>
    // This takes the focus when the letter that had it is gone.
    <div role="group" aria-label="Your changes" tabindex="-1">
      for at in max(0, count - most_shown)..count {
        letter = play.shift.door_name(play.game.way[at])
        <button
          class="plain"
          aria-label="Take out change {at + 1}, door {letter}"
          on.click={play.take_out(at)}
        >
          {letter}
        </button>
      }
    </div>
    <small class="muted">
      if count > most_shown { "These are the last {most_shown}. " }
      if count == 0 { "None yet." } else { "Press one to take it out." }
    </small>
  </section>
}

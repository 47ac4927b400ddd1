// "My shifts", which lists the made shifts that were played here.
import icons { Icon }
import widgets/dialog
import ../checker
import ../lobby
import ../made/check { Made }
import ../made/wording
import ../my_shifts { Entry }
import ./links
import ./ratings { Stars }

pub view MadeList(on.close) {
  live puzzles = my_shifts.entries.filter_map(entry => entry.design?.puzzle)

  // The small ones go first, so that they don't wait for a long search.
  task find_pars {
    restart on @puzzles

    for puzzle in @puzzles.sorted_by(it => it.gates.size + it.crew.size) {
      await checker.search(puzzle)
    }
  }

  <dialog.Dialog class="notice" aria-label="My shifts" on.close={on.close()}>
    <h2 tabindex="-1" autofocus>"My shifts"</h2>
    if my_shifts.entries.is_empty() {
      <p>"There are none yet. Make a shift and play it, or open a friend's link."</p>
    }
    <ul class="entries" tabindex="-1">
      for entry in my_shifts.entries { <Row entry={entry} on.play={on.close()}/> }
    </ul>
    <footer><button on.click={on.close()}>"Close"</button></footer>
  </dialog.Dialog>
}

view Row(entry: Entry, on.play) {
  live title = entry.design?.title else "A damaged entry"
  live verdict = entry.design.map(design => checker.verdict(design))

  <li>
    <div>
      <b>{@title}</b>
      <small>
        if @verdict is some(verdict) and entry.design is some(design) {
          {wording.sentences(verdict, design.puzzle).join(" ")}
          if verdict is :fit(made) { " {contents(made)}." }
        } else {
          "It can't be read as a shift."
        }
      </small>
    </div>
    if @verdict is some(:fit(made)) {
      <Stars count={entry.stars(made.par)}/>
      <button
        aria-label="Play {@title}"
        on.click={
          lobby.enter(:made(made))
          on.play()
        }
      >
        "Play"
      </button>
      <button aria-label="Share {@title}" on.click={links.share(made)}>"Share"</button>
    }
    <button class="ghost icon" aria-label="Remove {@title}" on.click={lobby.ask_to_remove(entry)}>
      <Icon name={icons.trash_2}/>
    </button>
  </li>
}

// This helps to tell apart two that have the same title.
fn contents(made: Made) -> Text {
  puzzle = made.design.puzzle
  [
    puzzle.sites.size.with_noun("room", "rooms"),
    puzzle.gates.size.with_noun("door", "doors"),
    puzzle.crew.size.with_noun("person", "people"),
  ].join(", ")
}

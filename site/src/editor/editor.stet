// The screen where a shift is made.
import icons { Icon }
import ../checker
import ../lobby
import ../made/puzzle { Design }
import ../made/wording
import ../panels/links
import ../panels/message_bar { MessageBar, UndoAndRedo }
import ../play
import ../story { Message }
import ./draft
import ./draft_map { DraftMap }
import ./inspector { Inspector }

pub view Editor() {
  task find_par {
    restart on draft.puzzle

    await checker.search(draft.puzzle)
  }

  <main class="layout editor">
    <Heading/>
    <DraftMap/>
    <Inspector/>
    <VerdictBar/>
  </main>
}

view Heading() {
  <section class="heading">
    <h2 class="sr-only">"Your draft"</h2>
    <label>
      "Title"
      <input
        autocomplete="off"
        value={draft.design.title}
        on.input={draft.retitle(value)}
        on.blur={draft.end_typing()}
      />
    </label>
    <div class="row">
      <button on.click={draft.clear()}>"Clear"</button>
      <button
        disabled={lobby.is_checking}
        data-tip="Replace the draft with the start of {play.shift.title}"
        on.click={draft.replace_with(Design.of(play.shift))}
      >
        "Copy current shift"
      </button>
      <button on.click={lobby.close_editor()}>"Close"</button>
    </div>
  </section>
}

fn message() -> Message {
  words = wording.sentences(draft.verdict, draft.puzzle)
  match draft.verdict {
    :faulty(_) => Message { tone: :alarm, headline: words[0], detail: words[1..].join(" ") }
    :thinking => Message { headline: words[0], detail: "You can go on editing." }
    :hopeless => Message { tone: :alarm, headline: words[0], detail: "Every way has been tried." }
    :gave_up => Message { headline: words[0], detail: "Try it with fewer doors or people." }
    :fit(_) => Message {
      tone: :success,
      headline: words[0],
      detail: "It's ready to play or share.",
    }
  }
}

view VerdictBar() {
  live told = message()

  <MessageBar message={@told}>
    <UndoAndRedo
      can_undo={draft.can_undo}
      can_redo={draft.can_redo}
      on.undo={draft.step_back()}
      on.redo={draft.step_forward()}
    />
    <button
      disabled={draft.verdict is not :fit(_)}
      on.click={if draft.verdict is :fit(made) { links.share(made) }}
    >
      <Icon name={icons.share_2}/>"Share"
    </button>
    <button
      class="primary"
      disabled={draft.verdict is not :fit(_)}
      on.click={if draft.verdict is :fit(made) { lobby.enter(:made(made)) }}
    >
      <Icon name={icons.play}/>"Play"
    </button>
  </MessageBar>
}

// A puzzle in which the player works the interlocked doors of a moon base.
import widgets/tooltips
import ./kept_games
import ./keys
import ./map/base_map { BaseMap }
import ./motion
import ./panels/briefing { Briefing, Readouts }
import ./panels/message_bar { MessageBar }
import ./panels/ratings { Result }
import ./panels/top_bar { TopBar }
import ./play
import ./progress
import ./saving
import ./sound { Speaker }
import ./synth { Synth }

// No handler saves anything but by these, so none can go around what `record` requires.
claim never uses Storage.set except [
  kept_games.keep,
  progress.record,
  progress.remember_playing,
  saving.try_again,
  sound.toggle,
]

with Speaker = Synth {}

view Page() {
  <div class="app dark" on.keydown={keys.hear(event)}>
    <TopBar/>
    <main class="layout">
      <Briefing/>
      <BaseMap/>
      if play.has_won and motion.has_ended { <Result/> }
      <MessageBar/>
      <Readouts/>
    </main>
    <tooltips.Tooltips/>
    <saving.Savers/>
  </div>
}

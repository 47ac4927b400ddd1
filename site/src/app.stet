// A puzzle in which the player works the interlocked doors of a moon base.
import widgets/dialog
import widgets/tooltips
import ./editor/draft
import ./editor/editor { Editor }
import ./kept_games
import ./keys
import ./last_played
import ./lobby
import ./map/base_map { BaseMap }
import ./motion
import ./my_shifts
import ./panels/briefing { Briefing, Readouts }
import ./panels/game_bar { GameBar }
import ./panels/links { Checking, LinkTrouble, SharedLink }
import ./panels/result { Result }
import ./panels/top_bar { TopBar }
import ./play
import ./progress
import ./saving
import ./sound { Speaker }
import ./synth { Synth }
import ./unsaved

// No handler saves anything but by these, so none can go around what `record` requires.
claim never uses Storage.set except [
  draft.save,
  kept_games.keep,
  last_played.remember,
  my_shifts.add_or_rename,
  my_shifts.keep_listed,
  my_shifts.remove,
  progress.record,
  sound.toggle,
  unsaved.try_again,
]

// Everything is saved in one way, which goes on working after the browser has refused a save.
claim never uses Storage.set except [saving.remove, saving.set, saving.set_aside, unsaved.try_again]

// Stars and games are only deleted once the player has said yes.
claim before my_shifts.remove(_) { dialog.confirm returned true }
claim never uses saving.remove except [my_shifts.remove]

with Speaker = Synth {}

view Page() {
  <div class="app dark" on.keydown={keys.hear(event)}>
    <TopBar/>
    if lobby.is_editing { <Editor/> } else if lobby.is_checking { <Checking/> } else { <Board/> }
    <LinkTrouble/>
    <SharedLink/>
    <dialog.ConfirmDialog/>
    <tooltips.Tooltips/>
    <unsaved.Warnings/>
  </div>
}

view Board() {
  <main class="layout">
    <Briefing/>
    <BaseMap/>
    // One win can follow straight on another, and each has its own card.
    if play.has_won and motion.has_ended { <Result key={play.event_count}/> }
    <GameBar/>
    <Readouts/>
  </main>
}

// A change takes effect at once, and the map then acts it out. This is how far that has got.
import ./cues
import ./map/trail { Trail }
import ./play
import ./sound

// This outlasts any walk, even one that gets longer because the map is turned after it has ended.
const for_good = 3600.0

pub var seconds = 0.0

// Each person's walk, if the last event was a change.
pub live trails = match play.aftermath.acted_out {
  some(report) => List.filled_by(
    report.walks.size,
    i => Trail(play.plan, report.before.crew, play.station.state.crew, i, report.walks[i]),
  )
  none => List<Trail>()
}

live ends_at = @trails.map(walk => walk.ends_at()).max() else 0.0
pub live has_ended = @seconds >= @ends_at

// Someone who only steps aside, to make room for another, isn't on their way anywhere.
pub fn is_on_the_way(member: Size) -> Bool {
  walk = @trails.get(member) else return false
  walk.points.size > 2 and @seconds < walk.ends_at()
}

// A new event cuts the last one short, so that a quick player never has to wait.
pub action act_out() {
  restart if running

  @seconds = 0.0
  for cue in cues.of(play.event, play.station) { sound.play(cue) }
  if not Window.matches_media("(prefers-reduced-motion: reduce)") {
    first_frame = await Window.next_frame()
    while not @has_ended {
      @seconds = (await Window.next_frame() - first_frame) / 1000.0
    }
  }

  @seconds = for_good
  if play.has_won { sound.play(:fanfare) }
}

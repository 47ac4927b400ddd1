// Which sounds go with an event.
import ./events { Event }
import ./rules/station { Station }

pub type Cue = slide | slam | drain | fill | alarm | wilt | fanfare

// The fanfare isn't among these, since it waits for the crew to arrive.
pub fn of(event: Event, station: Station) -> List<Cue> {
  if event is :refused(_, _) { return [:alarm] }
  if event is :took_out(removal) {
    if station.status() is :spoiled(_, _) { return [:wilt] }
    if removal.last is some(:refused(_, _)) { return [:alarm] }
  }

  :changed(report) = event else return []
  is_open = station.state.open[report.door]
  flows = report.flows(station)

  var heard = List<Cue>()
  if is_open { heard.push(:slide) }
  if not is_open or not report.slammed(station).is_empty() { heard.push(:slam) }
  if flows.any(flow => flow.element == :vacuum) { heard.push(:drain) }
  if flows.any(flow => flow.element == :air) { heard.push(:fill) }
  if station.status() is :spoiled(_, _) { heard.push(:wilt) }
  heard
}

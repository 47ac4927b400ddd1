// Which sounds go with an event.
import ./events { Event, Report }
import ./rules/station { Station }

pub type Cue = slide | slam | drain | fill | alarm | wilt | fanfare

// The fanfare isn't among these, since it waits for the crew to arrive.
pub fn of(event: Event, station: Station) -> List<Cue> {
  shown = event.aftermath(station)
  if shown.is_silent { return [] }
  var heard = if shown.acted_out is some(report) { of_change(report, station) } else { List<Cue>() }
  match shown.setback {
    some(:refusal(_, _)) => heard.push(:alarm)
    some(:loss(_)) => heard.push(:wilt)
    none => {}
  }

  heard
}

fn of_change(report: Report, station: Station) -> List<Cue> {
  is_open = station.state.open[report.door]
  flows = report.flows(station)

  var heard = List<Cue>()
  if is_open { heard.push(:slide) }
  if not is_open or not report.slammed(station).is_empty() { heard.push(:slam) }
  if flows.any(flow => flow.element == :vacuum) { heard.push(:drain) }
  if flows.any(flow => flow.element == :air) { heard.push(:fill) }
  heard
}

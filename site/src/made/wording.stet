// Says in words what the check found.
import ../rules/solver
import ../story { listed }
import ./check { Verdict }
import ./faults { Fault }
import ./puzzle { Puzzle }

pub fn sentences(verdict: Verdict, puzzle: Puzzle) -> List<Text> {
  match verdict {
    :faulty(found) => found.map(fault => sentence(fault, puzzle))
    :thinking => ["Working out the par…"]
    :hopeless => ["This shift can't be won."]
    :gave_up => [
      "The search gave up after {solver.most_positions.with_commas()} positions, so the par isn't known.",
    ]
    :fit(made) => ["Par {made.par}."]
  }
}

fn sentence(fault: Fault, puzzle: Puzzle) -> Text {
  shift = puzzle.bare_shift()
  match fault {
    :no_title => "There's no title."
    :long_title => "The title has more than {faults.longest_title} characters."
    :no_greenhouse => "There's no Greenhouse."
    :no_crew => "There's no crew."
    :no_post(member) => {
      person = shift.crew[member].person
      "{person.called}'s post, the {person.post.title}, is missing."
    }
    :clash(lock, doors) => {
      names = listed(doors.map(door => shift.door_name(door)))
      "Doors {names} are {if doors.size == 2 { "both" } else { "all" }} open on {lock.name}."
    }
    :exposed(members) => {
      names: List<Text> = members.map(member => shift.crew[member].person.called)
      if names.size == 1 {
        "{names[0]} is in vacuum without a suit."
      } else {
        "{listed(names)} are in vacuum without suits."
      }
    }
    :about_to_enter(element, rooms) => {
      names = listed(rooms.map(room => "the {shift.room_name(room)}"))
      match element {
        :air => "Air is about to fill {names}."
        :vacuum => "Air is about to leave {names}."
        :dust => "Dust is about to get into {names}."
      }
    }
    :already_lost(_, :dust) => "It's already lost, since the Greenhouse is dusty."
    :already_lost(_, :vacuum) => "It's already lost, since the Greenhouse has no air."
    :already_won => "It's already won."
  }
}

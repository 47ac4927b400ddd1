// The parts of a moon base that never change during a shift.
import ./doors { Door }

// What a room does to the air and to the people in it.
pub type Role = ordinary | greenhouse | air_plant | suit_room | breached | outdoors

// A room that's open to space can't hold air, and drains every room that's connected to it.
pub fn Role.leaks(self) -> Bool { self is :breached | :outdoors }

pub data Base { rooms: List<Role>, doors: List<Door> }
  where doors.all(door => door.first_room < rooms.size and door.second_room < rooms.size)

// The claims about air rest on these flags, so each says for itself which rooms it picks.
pub fn Base.leaks(self) -> List<Bool> {
  claim result.size == @rooms.size
  claim every room, role in @rooms { result[room] == (role == :breached or role == :outdoors) }

  @rooms.map(role => role.leaks())
}

pub fn Base.air_plants(self) -> List<Bool> {
  claim result.size == @rooms.size
  claim every room, role in @rooms { result[room] == (role == :air_plant) }

  @rooms.map(role => role == :air_plant)
}

// Flags one room alone, to search from it.
pub fn Base.only(self, room: Int) -> List<Bool> {
  claim result.size == @rooms.size
  claim every other in 0..result.size { result[other] == (other == room) }

  List.filled_by(@rooms.size, other => other == room)
}

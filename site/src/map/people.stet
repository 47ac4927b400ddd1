// The crew, each in the color of their post.
import icons { Icon }
import ../motion
import ../play
import ../shifts/places { Person }
import ./geometry { Point }
import ./symbols
import ./trail { Pose }

table looks(person: Person) -> (Literal, Literal) {
  :botanist    => ("#f1c9a5", "#23232e")
  :cook        => ("#c98e62", "#3a2519")
  :chemist     => ("#e0ac82", "#5a2f1d")
  :doctor      => ("#f3d2ae", "#15161f")
  :astronomer  => ("#f8d9c4", "#c8552b")
  :operator    => ("#a8714a", "#1d1a20")
  :mechanic    => ("#b9805a", "#8b8f99")
  :pilot       => ("#f5d0b5", "#e2b84f")
  :electrician => ("#7d4f33", "#17131a")
}

// A figure is drawn around the origin, about 34 wide and 54 tall.
pub view Figure(person: Person, has_suit: Bool) {
  (skin, hair) = looks(person)

  <g class="figure at-{person.post.name}" class.suited={has_suit}>
    <rect class="limb left" x="-9" y="10" width="8" height="14" rx="3.5"/>
    <rect class="limb right" x="1" y="10" width="8" height="14" rx="3.5"/>
    <rect class="limb" x="-17" y="-5" width="34" height="16" rx="7"/>
    <rect class="torso" x="-11.5" y="-8" width="23" height="24" rx="7"/>
    <Icon name={symbols.icon_of(person.post)} x="-7" y="-2" width="14" height="14"/>
    if has_suit {
      <circle class="helmet" cy="-17" r="14"/>
      <rect class="visor" x="-9.5" y="-24" width="19" height="14" rx="7"/>
      <path class="glint" d="M -5.5 -18 q 0.5 -3 4 -3"/>
    } else {
      <circle class="head" cy="-16" r="11" fill={skin}/>
      <path fill={hair} d="M -11 -15 a 11 11.5 0 1 1 22 0 q -2 -5 -7 -6.5 q -6 4 -15 6.5"/>
      <path class="face" d="M -4 -15 v 1 M 4 -15 v 1 M -2.5 -10 q 2.5 1.8 5 0"/>
    }
  </g>
}

// Someone on the game's map or the editor's, with their name. The children are drawn over them.
pub view Token(
  person: Person,
  has_suit: Bool,
  point: Point,
  is_in_vacuum: Bool,
  shows_name: Bool,
  has_shadow: Bool = false,
  children: view(),
  ...g,
) {
  <g
    class="walker"
    class.in-vacuum={is_in_vacuum}
    data-person={person.name}
    transform={point.translation()}
    ...
  >
    if has_shadow { <ellipse class="shadow" cy="24" rx="15" ry="4.5"/> }
    <Figure person={person} has_suit={has_suit}/>
    if shows_name { <text y="40">{person.called}</text> }
    children()
  </g>
}

pub view Walker(index: Size) {
  live person = play.shift.crew[index].person
  live member = play.station.state.crew[index]
  live pose = pose_of(index)
  live is_at_work = @member.is_at_post() and not motion.is_on_the_way(index)

  <Token
    class.walking={@pose.is_walking}
    person={@person}
    has_suit={wears_suit(index, @pose)}
    point={@pose.point}
    is_in_vacuum={not play.station.state.has_air[@member.room]}
    shows_name={trail.shows_names(play.plan, play.station.state.crew, @member.room)}
    has_shadow={true}
  >
    if @is_at_work {
      <g class="tick" transform="translate(14 -26)">
        <circle r="8"/>
        <path d="M -3.5 0 l 2.5 3 l 4.5 -5.5"/>
      </g>
    }
  </Token>
}

fn pose_of(member: Size) -> Pose {
  if motion.trails.get(member) is some(walk) { return walk.pose_at(motion.seconds) }
  point = trail.spot(play.plan, play.station.state.crew, member)
  Pose { point, rooms_crossed: 0, is_walking: false }
}

// A new suit shows once its wearer has crossed the suit room, and not from the start of the walk.
fn wears_suit(member: Size, pose: Pose) -> Bool {
  report = play.aftermath.acted_out else return play.station.state.crew[member].has_suit
  crossed = report.walks[member][..pose.rooms_crossed]
  report.before.crew[member].has_suit
    or crossed.any(room => play.station.base.rooms[room] == :suit_room)
}

// What's in the rooms. None of it affects the rules, and it keeps clear of the doors and the signs.
import ../screen
import ../shifts/places { Place }
import ./geometry

// A prop is drawn from above, in a box that's 44 wide and 30 tall: first its body, then its colored
// parts, and then its lines.
table Prop      | body: Str                                 | accent: Str                                 | lines: Str {
  bunk          | "M0 4h44v24H0z"                           | "M14 4h30v24H14z"                           | "M3 9h8v14H3zM20 4v24"
  table_for_two | "M9 16a13 13 0 1 0 26 0a13 13 0 1 0-26 0" | "M0 10h6v12H0zM38 10h6v12h-6z"              | "M17 16a5 5 0 1 0 10 0a5 5 0 1 0-10 0"
  stove         | "M0 6h44v24H0z"                           | "M5 18a7 7 0 1 0 14 0a7 7 0 1 0-14 0M25 18a7 7 0 1 0 14 0a7 7 0 1 0-14 0" | "M12 18h.1M32 18h.1"
  console       | "M0 8h44v22H0z"                           | "M4 12h23v14H4z"                            | "M7 20h4l2-5l4 8l2-4h5M32 14h8M32 19h8M32 24h8"
  bench         | "M0 14h44v16H0z"                          | "M9 3h6v8l6 13H3l6-13zM28 5h7v16a3.5 3.5 0 0 1-7 0z" | "M7 3h10M26 5h11M28 13h7"
  cot           | "M0 6h44v22H0z"                           | "M25 10h6v4h4v6h-4v4h-6v-4h-4v-6h4z"        | "M3 10h8v14H3zM15 6v22"
  telescope     | "M6 20l26-15l5 9l-26 15z"                 | "M29 3l7-4l8 14l-7 4z"                      | "M22 22l-6 8M22 22l6 8M1 27l7-3"
  crates        | "M0 8h22v22H0z"                           | "M25 13h17v17H25z"                          | "M0 8l22 22M22 8L0 30M25 21.5h17"
  tanks         | "M2 30V8a6 6 0 0 1 12 0v22zM30 30V8a6 6 0 0 1 12 0v22z" | "M16 30V8a6 6 0 0 1 12 0v22z" | "M2 14h40M2 24h40"
  suits         | "M3 30V18q0-4 7-4t7 4v12zM27 30V18q0-4 7-4t7 4v12zM2 8a8 8 0 1 0 16 0a8 8 0 1 0-16 0M26 8a8 8 0 1 0 16 0a8 8 0 1 0-16 0" | "M5 5h10v7H5zM29 5h10v7H29z" | "M10 23v7M34 23v7"
  rover         | "M2 9h32l8 7v7H2z"                        | "M25 12h8l5 5H25z"                          | "M5 25a5 5 0 1 0 10 0a5 5 0 1 0-10 0M28 25a5 5 0 1 0 10 0a5 5 0 1 0-10 0M8 9V1"
  panel         | "M0 4h44v26H0z"                           | "M2 6h40v22H2z"                             | "M12 6v22M22 6v22M32 6v22M2 17h40"
  lander        | "M10 15h24v9H10z"                         | "M14 15l4-14h8l4 14z"                       | "M10 21L4 30M34 21l6 9M0 30h8M36 30h8M22 8h.1"
  rubble        | "M2 28l5-13l12-3l6 10l-5 8z"              | "M29 29l2-9l9-2l3 9z"                       | "M7 15l7 8l11-1"
}

table props_in(place: Place) -> [Prop; 2] {
  :airlock                  => [:tanks, :console]
  :breach                   => [:rubble, :rubble]
  :corridor or :stores      => [:crates, :tanks]
  :hub                      => [:table_for_two, :console]
  :galley                   => [:stove, :table_for_two]
  :lab                      => [:bench, :console]
  :medbay                   => [:cot, :bench]
  :observatory              => [:console, :telescope]
  :air_plant or :greenhouse => [:tanks, :tanks]
  :quarters                 => [:bunk, :bunk]
  :radio_room               => [:console, :console]
  :suit_room                => [:suits, :suits]
  :garage                   => [:rover, :crates]
  :workshop                 => [:crates, :rover]
  :landing_pad              => [:lander, :crates]
  :solar_field              => [:panel, :panel]
}

// On the small map, the front of each room is cleared for the crew's larger names. In a tall room,
// that's all but its top cell.
pub view Fixtures(place: Place, width: F64, room_height: F64) {
  height = if screen.has_small_map { geometry.least_room_height } else { room_height }
  middle = "translate({width / 2.0} {height / 2.0 - if screen.has_small_map { 10.0 } else { 0.0 }})"

  <g class="fixtures">
    match place {
      :air_plant => <g transform={middle}><Fan/></g>
      :breach => <path
        class="hole"
        transform={middle}
        d="M-44-6l17-8l-3-14l19 6l14-10l9 14l24-4l-6 16l16 12l-20 7l-2 17l-19-8l-15 13l-7-16l-21 1l6-14z"
      />
      :landing_pad if not screen.has_small_map => <circle class="pad" transform={middle} r="52"/>
      else => {}
    }
    if place == :greenhouse {
      <Beds width={width} height={height}/>
    } else if not screen.has_small_map {
      for i, prop in props_in(place) key i {
        <g transform="translate({if i == 0 { 10.0 } else { width - 54.0 }} {height - 49.0})">
          <path class="body" d={prop.body}/>
          <path class="accent" d={prop.accent}/>
          <path class="lines" d={prop.lines}/>
        </g>
      }
    }
  </g>
}

view Fan() {
  <circle class="body" r="29"/>
  <g class="blades">
    for angle in 0..360 by 72 {
      <path class="accent" transform="rotate({angle})" d="M0 0q-13-12-4-24q15-1 4 24"/>
    }
  </g>
  <circle class="body" r="5"/>
}

// The crop grows in two rows on each side of the greenhouse, and wilts if the room is spoiled.
view Beds(width: F64, height: F64) {
  for side, x in [10.0, width - 58.0] key side {
    for row, y in [height - 70.0, height - 30.0] if row == 0 or not screen.has_small_map key row {
      <g transform="translate({x} {y})">
        <rect class="soil" width="48" height="11" rx="4"/>
        for offset in [9, 24, 39] {
          <g transform="translate({offset} 4)">
            <g class="plant">
              <path d="M0 0v-9M0-6q-8 1-8-9q8 0 8 9M0-9q-1-11 8-11q1 10-8 11"/>
              <circle cx="4" cy="-4" r="2.8"/>
            </g>
          </g>
        }
      </g>
    }
  }
}

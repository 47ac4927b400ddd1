// The rooms. Dust and vacuum are layers over the floor, which the style sheet fades in and out.
import icons { Icon }
import ../shifts/plan { Room }
import ./fixtures
import ./geometry
import ./symbols

pub view Patterns() {
  <defs>
    <pattern id="tiles" width="24" height="24" patternUnits="userSpaceOnUse">
      <path class="tile-lines" d="M 0 0.5 H 24 M 0.5 0 V 24"/>
    </pattern>
    <pattern
      id="void"
      width="14"
      height="14"
      patternUnits="userSpaceOnUse"
      patternTransform="rotate(45)"
    >
      <rect class="void-ground" width="14" height="14"/>
      <rect class="void-stripe" width="5" height="14"/>
    </pattern>
    <pattern
      id="grains"
      width="47"
      height="41"
      patternUnits="userSpaceOnUse"
      patternTransform="rotate(17)"
    >
      <rect class="dust-haze" width="47" height="41"/>
      <path
        class="dust-grains"
        d="M5 6h.1M19 3h.1M33 11h.1M12 19h.1M27 24h.1M42 21h.1M6 33h.1M20 36h.1M38 35h.1"
      />
      <path
        class="dust-grains fine"
        d="M12 9h.1M25 13h.1M41 4h.1M3 22h.1M19 27h.1M35 28h.1M29 37h.1M13 30h.1M44 13h.1"
      />
    </pattern>
  </defs>
}

pub fn condition(has_air: Bool, is_dusty: Bool) -> Text {
  if has_air {
    if is_dusty { "dusty" } else { "" }
  } else if is_dusty {
    "no air, dusty"
  } else {
    "no air"
  }
}

pub view Module(room: Room, has_air: Bool, is_dusty: Bool, is_post: Bool) {
  frame = geometry.room_frame(room)
  (width, height) = (frame.width, frame.height)

  <g
    class="room at-{room.place.name}"
    class.outdoors={room.place.role == :outdoors}
    class.airless={not has_air}
    class.dusty={is_dusty}
    class.post={is_post}
    transform="translate({frame.x} {frame.y})"
  >
    <rect class="shadow" x="2" y="6" width={width + 14.0} height={height + 14.0} rx="32"/>
    <rect class="hull" x="-7" y="-7" width={width + 14.0} height={height + 14.0} rx="29"/>
    <rect class="floor" width={width} height={height} rx="22"/>
    <rect class="tiling" width={width} height={height} rx="22"/>
    <rect class="vacuum" width={width} height={height} rx="22"/>
    <fixtures.Fixtures place={room.place} width={width} room_height={height}/>
    <rect class="dust" width={width} height={height} rx="22"/>
    <rect class="trim" x="-3" y="-3" width={width + 6.0} height={height + 6.0} rx="25"/>
    <g class="sign" transform="translate(22 22)">
      <circle r="14"/>
      <Icon name={symbols.icon_of(room.place)} x="-9" y="-9" width="18" height="18"/>
      <text class="name" x="20" y="5.5">{room.place.title}</text>
    </g>
    <text class="condition" x={width / 2.0} y={height - 7.0}>{condition(has_air, is_dusty)}</text>
  </g>
}

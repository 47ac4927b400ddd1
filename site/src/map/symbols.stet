// Each place has an icon, which is also worn by whoever works there.
import icons
import ../shifts/places { Place }

pub table icon_of(place: Place) -> icons.Drawing {
  :airlock     => icons.door_closed
  :breach      => icons.triangle_alert
  :corridor    => icons.footprints
  :greenhouse  => icons.sprout
  :hub         => icons.hexagon
  :galley      => icons.cooking_pot
  :lab         => icons.flask_conical
  :medbay      => icons.heart_pulse
  :observatory => icons.telescope
  :air_plant   => icons.fan
  :quarters    => icons.bed
  :radio_room  => icons.radio_tower
  :suit_room   => icons.shirt
  :stores      => icons.package
  :garage      => icons.truck
  :workshop    => icons.wrench
  :landing_pad => icons.rocket
  :solar_field => icons.sun
}

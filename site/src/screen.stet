// What the map needs to know of the window. The top of styles/layout.css has every layout's name
// and sizes, including these two.

const upright_query = "(width <= 50rem) and (orientation: portrait)"

// The map is then drawn so small that the crew's names have to be larger on it.
const small_map_query = "(width <= 30rem), (height <= 30rem)"

pub var is_upright = Window.matches_media(upright_query)
pub var has_small_map = Window.matches_media(small_map_query)

task follow_window {
  loop {
    await Window.wait_for(["resize"])
    @is_upright = Window.matches_media(upright_query)
    @has_small_map = Window.matches_media(small_map_query)
  }
}

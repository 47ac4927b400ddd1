// The shape of the window.

// This has to match the query that stacks the layout, in styles/narrow.css.
const upright_query = "(max-width: 50rem) and (orientation: portrait)"

pub var is_upright = Window.matches_media(upright_query)

task follow_window {
  loop {
    await Window.wait_for(["resize"])
    @is_upright = Window.matches_media(upright_query)
  }
}

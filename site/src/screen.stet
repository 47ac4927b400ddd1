// The shape of the window.

// This has to match the query for an upright phone, in styles/narrow.css.
const upright_query = "(max-width: 50rem) and (orientation: portrait)"

// A phone, either way up, draws the map so small that the crew's names have to be larger on it.
const phone_query = "(max-width: 30rem), (max-height: 30rem) and (orientation: landscape)"

pub var is_upright = Window.matches_media(upright_query)
pub var is_phone = Window.matches_media(phone_query)

task follow_window {
  loop {
    await Window.wait_for(["resize"])
    @is_upright = Window.matches_media(upright_query)
    @is_phone = Window.matches_media(phone_query)
  }
}

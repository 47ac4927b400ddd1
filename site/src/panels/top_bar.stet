// The bar along the top of the page.
import icons { Icon }
import ../lobby
import ../sound
import ./help { Help }
import ./made_list { MadeList }
import ./shift_picker { ShiftPicker }

pub view TopBar() {
  var shows_help = false
  var shows_made = false

  <header class="top">
    <h1><img src="/icon.svg" alt="" width="26" height="26"/>"One Door at a Time"</h1>
    <ShiftPicker/>
    <button
      class="ghost"
      aria-label="Make a shift"
      aria-current={if lobby.is_editing { "page" }}
      data-tip="Make a shift of your own"
      on.click={lobby.open_editor()}
    >
      <Icon name={icons.pencil_ruler}/><span>"Make a shift"</span>
    </button>
    <button
      class="ghost"
      aria-label="My shifts"
      data-tip="Shifts that you made or were sent"
      on.click={@shows_made = true}
    >
      <Icon name={icons.folder_open}/><span>"My shifts"</span>
    </button>
    <button
      class="ghost icon"
      aria-label="Sound"
      aria-pressed={sound.is_on}
      data-tip={if sound.is_on { "Mute" } else { "Unmute" }}
      on.click={sound.toggle()}
    >
      <Icon name={if sound.is_on { icons.volume_2 } else { icons.volume_x }}/>
    </button>
    <button class="ghost" aria-label="How to play" on.click={@shows_help = true}>
      <Icon name={icons.circle_help}/><span class="wide-only">"How to play"</span>
    </button>
    if @shows_made { <MadeList on.close={@shows_made = false}/> }
    if @shows_help { <Help on.close={@shows_help = false}/> }
  </header>
}

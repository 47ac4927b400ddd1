// What the player sees of links.
import browser
import router
import widgets/dialog
import ../lobby
import ../made/check { Made }
import ../made/link

var shared_link: Text? = none
var is_copied = false

pub action share(made: Made) {
  restart if running

  address = "{window.origin}{router.url.cut('#').0.cut('?').0}#{link.write(made.design)}"
  @shared_link = address
  @is_copied = false
  @is_copied = await Clipboard.write(address)
}

pub view SharedLink() {
  address = @shared_link else return

  <dialog.Dialog class="notice" aria-label="Share this shift" on.close={@shared_link = none}>
    <h2>"Share this shift"</h2>
    <textarea aria-label="Link" readonly autofocus value={address}></textarea>
    <p role="status">
      if @is_copied {
        "The link has been copied."
      } else {
        "Copy this link, and send it to a friend."
      }
    </p>
    <footer><button class="primary" on.click={@shared_link = none}>"Done"</button></footer>
  </dialog.Dialog>
}

pub view Checking() {
  <main class="checking">
    <span class="spinner"></span>
    <p role="status">"Checking the shift, and working out its par…"</p>
  </main>
}

pub view LinkTrouble() {
  reason = lobby.link_trouble else return

  <dialog.Dialog class="notice" aria-label="Bad link" on.close={lobby.dismiss_trouble()}>
    <h2>"That link can't be played"</h2>
    <p>{reason}</p>
    <footer><button class="primary" on.click={lobby.dismiss_trouble()}>"OK"</button></footer>
  </dialog.Dialog>
}

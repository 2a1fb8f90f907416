// Sends the open family to someone, as a link that needs no server.
import browser
import icons { Icon }
import widgets/dialog { Dialog }
import widgets/toasts
import ./state/address
import ./state/game

pub view Share() {
  // The link is only shown if it couldn't be copied.
  var shown: Text? = none

  action share() {
    skip if running

    link = "{window.location.origin}{window.location.pathname}{address.link_to(game.pattern)}"
    surname = game.pattern.surname
    if await Clipboard.write(link) {
      toasts.show("A link to the {surname} family is copied, ready to send.", kind: :success)
    } else {
      @shown = link
    }
  }

  <button class="ghost" on.click={share()}><Icon name={icons.share_2}/>"Share"</button>
  if @shown is some(link) {
    <Dialog class="share" aria-labelledby="share" on.close={@shown = none}>
      <h2 id="share">"Share this family"</h2>
      <label>
        "The link couldn’t be copied, so copy it from here."
        <textarea readonly autofocus value={link} on.mount={element.select()}></textarea>
      </label>
      <footer><button class="primary" on.click={@shown = none}>"Done"</button></footer>
    </Dialog>
  }
}

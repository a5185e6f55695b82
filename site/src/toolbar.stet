// The buttons at the top of the page.
import browser
import icons { Icon }
import widgets/toasts
import ./links
import ./session

pub view Toolbar() {
  <div class="row end">
    if session.game.phase is not :example {
      <button class="ghost" aria-label="Challenge a friend" on.click={copy_link()}>
        <Icon name={icons.link}/><span class="wide-only">"Challenge a friend"</span>
      </button>
    }
  </div>
}

action copy_link() {
  skip if running

  link = links.link_to(session.game, window.location.href)
  if await Clipboard.write(link) {
    toasts.show("Link copied. It opens this very party.", kind: :success)
  } else {
    toasts.show("This browser wouldn’t copy the link, so here it is: {link}", duration: 0s)
  }
}

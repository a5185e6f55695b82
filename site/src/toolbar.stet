// The buttons at the top of the page.
import browser
import icons { Icon }
import widgets/toasts
import ./band
import ./copier { Copier }
import ./keys
import ./links
import ./session

live sound_label = if band.is_muted { "Turn the sound on" } else { "Turn the sound off" }

pub view Toolbar() {
  <div class="row end">
    if session.game.phase is not :example {
      <button class="ghost" aria-label="Challenge a friend" on.click={copy_link()}>
        <Icon name={icons.link}/><span class="wide-only">"Challenge a friend"</span>
      </button>
    }
    <button
      class="ghost icon"
      aria-label={@sound_label}
      data-tip={@sound_label}
      on.click={band.mute_or_unmute()}
    >
      <Icon name={if band.is_muted { icons.volume_x } else { icons.volume_2 }}/>
    </button>
    <button
      class="ghost icon wide-only"
      aria-label="Show the keys"
      data-tip="Show the keys"
      on.click={keys.open_help()}
    >
      <Icon name={icons.keyboard}/>
    </button>
  </div>
}

action copy_link() {
  skip if running

  link = links.link_to(session.game, window.location.href)
  if await Copier.copy_text(link) is :copied {
    toasts.show("Link copied. It opens this very party.", kind: :success)
  } else {
    toasts.show("This browser wouldn’t copy the link, so here it is: {link}", duration: 0s)
  }
}

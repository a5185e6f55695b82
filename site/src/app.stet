// A game of following an invisible secret through a party where everyone whispers.
import site
import widgets/toasts
import widgets/tooltips
import ./caption { Caption }
import ./copier { BrowserCopier, Copier }
import ./floor { Floor }
import ./guide { Guide }
import ./invitations { Invitations }
import ./keys
import ./lobby
import ./prompt { Prompt }
import ./room { Room }
import ./session
import ./speakers { Speakers, WebAudio }
import ./timeline { Timeline }
import ./toolbar { Toolbar }

const config = site.Config { base: "./" }

with Speakers = WebAudio {}, Copier = BrowserCopier {}

view Page() {
  <div class="page" style.--wide-shape="{Floor.wide.shape()}" on.keydown={keys.press(event)}>
    <header>
      <h1>"Who Has the " <em>"Secret"</em></h1>
      <p>{lobby.invitation?.title else ""}</p>
      <Toolbar/>
    </header>
    <main>
      <div id="stage" class="panel" class.opening={session.game.phase is :example | :waiting}>
        <div id="room" tabindex="-1" on.keydown.space={keys.press_space_in_room(event)}>
          <Caption/><Room/>
        </div>
        <Prompt/>
      </div>
      <aside>
        if session.game.outcome() is some(outcome) {
          <Timeline party={session.game.party} outcome={outcome}/>
        } else {
          <Guide/>
        }
        <Invitations/>
      </aside>
    </main>
    <keys.Help/>
    <toasts.ToastList/>
    <tooltips.Tooltips/>
  </div>
}

// A game of following an invisible secret through a party where everyone whispers.
import ./guide { Guide }
import ./invitations { Invitations }
import ./prompt { Prompt }
import ./room { Room }
import ./session

view Page() {
  <div class="page dark">
    <header>
      <h1>"Who Has the " <em>"Secret"</em></h1>
      <p>{session.game.occasion.title}</p>
    </header>
    <main>
      <div id="stage" class="panel">
        <Room/>
        <Prompt/>
      </div>
      <aside>
        <Guide/>
        <Invitations/>
      </aside>
    </main>
  </div>
}

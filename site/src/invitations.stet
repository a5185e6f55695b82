// The list of occasions to choose from, with the player's score at each.
import icons { Icon }
import ./lobby
import ./occasions { Occasion, blurb }
import ./scorebook

pub view Invitations() {
  <nav class="panel" aria-labelledby="invitations">
    <h2 id="invitations">"Your invitations"</h2>
    <ol>
      for occasion in Occasion.all { <li><Invitation occasion={occasion}/></li> }
    </ol>
  </nav>
}

view Invitation(occasion: Occasion) {
  score = scorebook.scores.at(occasion)

  <button
    class="plain"
    aria-current={if occasion == lobby.invitation { "true" } else { "false" }}
    on.click={lobby.accept_invitation(occasion)}
  >
    <span class="seal" class.won={score.won > 0} aria-hidden="true">
      if score.won > 0 { <Icon name={icons.check}/> } else { "{Int(occasion) + 1}" }
    </span>
    <span class="about"><strong>{occasion.title}</strong><small>{blurb(occasion)}</small></span>
    if score.played > 0 {
      <small class="score">"{score.won} of {score.played} right"</small>
    }
  </button>
}

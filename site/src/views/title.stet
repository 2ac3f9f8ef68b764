// The first screen, which lies over a day that plays by itself.
import ../game
import ../saving
import ../wording

pub view Title() {
  if saving.is_unreadable {
    <p class="notice" role="alert">
      "{wording.unreadable_save} Opening the station starts afresh."
    </p>
  }
  <hgroup class="masthead">
    <h1>"The Cleaning Station"</h1>
    <p>"Five days on a reef where everyone in line is watching."</p>
  </hgroup>
  <section class="briefing">
    <p>
      <strong class="parasite">"Pick the parasites"</strong>
      "You're the little striped one. Click or tap the red spots to stay fed."
    </p>
    <p>
      <strong class="slime">"The slime tastes better"</strong>
      "Gold is five times as filling. Your client will feel the bite."
    </p>
    <p>
      <strong class="sight">"Mind who can see"</strong>
      "Every witness remembers. Rocks and shoals block the view."
    </p>
    if game.can_continue {
      <button class="primary" autofocus on.click={game.show_evening()}>"Continue your game"</button>
    } else {
      <button class="primary" autofocus on.click={game.open_station()}>"Open the station"</button>
    }
  </section>
}

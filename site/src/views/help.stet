// How to play. This is also the pause screen.
import widgets/dialog
import widgets/shortcuts
import ../controls
import ../game
import ../rules/belly { Food }
import ../rules/incident { Deed }
import ../rules/opinion { shunning_trust }
import ../wording { signed }

pub view Help() {
  <dialog.Dialog
    class="help"
    aria-label="Paused"
    on.close={game.resume()}
    on.keydown={controls.key_down(event)}
  >
    <header class="row">
      <h2>"Paused"</h2>
      <button class="primary end" autofocus on.click={game.resume()}>"Resume"</button>
    </header>
    <h3>"Eating"</h3>
    <p>
      "Point to swim, and click or tap to nip. Or swim with the arrows or WASD, and nip with Space. "
      "A parasite fills {Food.parasite.worth}% of your belly, and slime {Food.slime.worth}%."
    </p>
    <h3>"The line"</h3>
    <p>
      "Locals wait all day, and visitors only a few seconds. Nip a waiting fish to serve it now. "
      "A local who has to make way goes back in line, but a visitor leaves."
    </p>
    <h3>"Trust"</h3>
    <ul>
      for deed in Deed.all {
        <li>"{deed_label(deed)}: {signed(deed.felt)} if felt, {signed(deed.seen)} if seen"</li>
      }
    </ul>
    <p>
      "A fish stays away once its trust falls to {signed(shunning_trust)}. "
      "A local still swims past and can be won back, and a visitor only until it has left the picture. "
      "The more a fish trusts you, the earlier it comes and the more parasites it brings."
    </p>
    <shortcuts.Sheet commands={controls.commands}/>
  </dialog.Dialog>
}

table deed_label(deed: Deed) -> Str {
  :cleaned => "Picking the last parasite"
  :bit     => "Stealing a bite"
  :rushed  => "Sending a visitor off early"
  :ignored => "Letting a visitor give up"
}

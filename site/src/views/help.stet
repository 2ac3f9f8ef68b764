// How to play. This is also the pause screen.
import widgets/dialog
import widgets/shortcuts
import ../controls
import ../game
import ../rules/belly { Food, most_reserve }
import ../rules/incident { Deed }
import ../rules/opinion { shunning_trust }
import ../rules/venue { Venue, most_parasites }
import ../wording { signed }

pub view Help() {
  <dialog.Dialog
    class="help"
    aria-label="Paused"
    on.close={game.resume()}
    on.keydown={controls.key_down(event)}
  >
    <header class="row">
      <h2>"Paused"</h2>
      <button class="primary end" autofocus on.click={game.resume()}>"Resume"</button>
    </header>
    <h3>"Eating"</h3>
    <p>
      "Point to swim, and click or tap to nip. Or swim with the arrows or WASD, and nip with Space. "
      "A parasite fills {Food.parasite.worth}% of your belly, and slime {Food.slime.worth}%."
    </p>
    <h3>"The reserve"</h3>
    <p id="about-reserve">
      "What doesn't fit in your belly is kept as fat, up to {most_reserve}% of a belly, and any more is wasted. "
      "When your belly runs out, the whole reserve moves into it. "
      "You keep it overnight, and starve only when both are empty."
    </p>
    <h3>"The line"</h3>
    <p>
      "Locals wait all day, and visitors only a few seconds. Nip a waiting fish to serve it now. "
      "A local who has to make way goes back in line, but a visitor leaves."
    </p>
    <h3>"Trust"</h3>
    <ul>
      for deed in Deed.all {
        <li>"{deed_label(deed)}: {signed(deed.felt)} if felt, {signed(deed.seen)} if seen"</li>
      }
    </ul>
    <p>
      "A fish stays away once its trust falls to {signed(shunning_trust)}. "
      "A local still swims past and can be won back, and a visitor only until it has left the picture. "
      "The more a fish trusts you, the earlier it comes and the more parasites it brings."
    </p>
    <h3>"The places"</h3>
    <p>"Day 1 is at the Coral Head, and at each dusk you choose where to set up next."</p>
    <ul class="places">
      for venue in Venue.all { <li><strong>"{venue.title}: "</strong>{about(venue)}</li> }
    </ul>
    <p id="about-warning">
      "A card says “You'd starve here” if your belly, your reserve, every parasite and every bite, less one parasite for each client, couldn't get you to dusk. "
      "It also says so if your belly and your reserve would be gone by the time that you can nip the first client, about half a second into the day. "
      "A visitor that misses a day holds no grudge."
    </p>
    <shortcuts.Sheet commands={controls.commands}/>
  </dialog.Dialog>
}

fn about(venue: Venue) -> Text {
  match venue {
    :coral_head => "Locals and visitors come. "
      + "Rocks give only some cover from the lower berths, so watch the beams."
    :grotto => "Only locals come, and you burn {100 - venue.effort}% less. "
      + "Rocks hide the station's middle from five of the six berths."
    :sandbar =>
      "Each client brings {venue.extra_parasites} more parasites, up to {most_parasites}, "
        + "but you burn {venue.effort - 100}% more. There are no rocks."
  }
}

table deed_label(deed: Deed) -> Str {
  :cleaned => "Picking the last parasite"
  :bit     => "Stealing a bite"
  :rushed  => "Sending a visitor off early"
  :ignored => "Letting a visitor give up"
}

// A way to go back through the incidents, and see who saw each.
import icons { Icon }
import ../art/flashback
import ../art/tones
import ../play/reef
import ../rules/incident { Incident }
import ../wording { names, signed }
import ./picture { Picture }

// `shown` is how many of the incidents the map includes, and the last of those is pictured here.
pub view Moments(incidents: List<Incident>, edit shown: Int) {
  var is_replaying = false

  task replay {
    run while @is_replaying

    if @shown == incidents.size { @shown = 1 }
    while @shown < incidents.size {
      await sleep(900ms)
      @shown = min(@shown + 1, incidents.size)
    }

    @is_replaying = false
  }

  fn go_to(moment: Int) {
    @is_replaying = false
    @shown = moment
  }

  if incidents.get(@shown - 1) is some(incident) {
    <Picture
      id="flashback"
      class="flashback"
      role="img"
      aria-label="Who could see it"
      subject={incident}
      draw={flashback.draw}
      width={reef.width}
      height={reef.height}
    />
    <div class="ticks" aria-hidden="true">
      for i, other in incidents key i {
        <i
          class.later={i >= @shown}
          class.bite={other.deed == :bit}
          style.background-color={tones.of_impression(other.deed.felt)}
        ></i>
      }
    </div>
    <input
      type="range"
      aria-label="Moment"
      min="1"
      max={incidents.size}
      value={@shown}
      on.input={go_to(value)}
    />
    <div class="row steps">
      <button class="icon" aria-label="Earlier" disabled={@shown == 1} on.click={go_to(@shown - 1)}>
        <Icon name={icons.chevron_left}/>
      </button>
      <button
        class="icon"
        aria-label="Later"
        disabled={@shown == incidents.size}
        on.click={go_to(@shown + 1)}
      >
        <Icon name={icons.chevron_right}/>
      </button>
      <span id="when" class="muted">
        "{wording.occasion(incident.day, incident.venue)} · moment {@shown} of {incidents.size}"
      </span>
      <button class="end" on.click={@is_replaying = not @is_replaying}>
        if @is_replaying { "Stop" } else { "Replay" }
      </button>
    </div>
    <Account incident={incident}/>
  } else {
    <p class="empty">"Nothing has happened yet that a fish would remember."</p>
  }
}

view Account(incident: Incident) {
  live witnesses = incident.witnesses()
  live unaware = incident.unaware()

  <h2 id="deed">"You {wording.deed(incident.deed, incident.client.title)}"</h2>
  <ul class="account">
    <li>"{incident.client.title} felt it: {signed(incident.deed.felt)}."</li>
    if @witnesses.is_empty() {
      <li>"Nobody else saw it."</li>
    } else {
      <li>"{names(@witnesses)} saw it: {signed(incident.deed.seen)}."</li>
    }
    if not @unaware.is_empty() {
      <li class="muted">"{names(@unaware)} had no clear view."</li>
    }
  </ul>
}

// The map of how the cleaner's reputation formed.
import extra/zoomable { Zoomable }
import ../art/map as drawing
import ../art/tones
import ../play/chart
import ../rules/fish { Fish }
import ../rules/incident { Incident }
import ../rules/opinion { Opinion }
import ../wording
import ./picture { Picture }

pub view ReefMap(
  residents: List<Fish>,
  incidents: List<Incident>,
  chosen: Fish?,
  on.choose: Fish?,
) {
  live reputation = drawing.Reputation { residents, incidents, chosen }

  <figure>
    <Zoomable label="Map of your reputation" most={3.0}>
      <div class="chart">
        <Picture
          id="map"
          role="img"
          aria-label="Threads run to each fish from what it felt or saw"
          subject={@reputation}
          draw={drawing.draw}
          width={chart.width}
          height={chart.height}
        />
        for fish in residents {
          trust = opinion.trust_of(fish, incidents)
          <button
            class="plain home"
            style.left="{chart.home_of(fish).x * 100.0 / chart.width}%"
            style.top="{chart.home_of(fish).y * 100.0 / chart.height}%"
            aria-pressed={chosen == fish}
            on.click={on.choose(if chosen == fish { none } else { fish })}
          >
            <span>
              "{fish.title} "
              <b style.color={tones.of_opinion(Opinion.of(trust))}>{wording.signed(trust)}</b>
            </span>
          </button>
        }
      </div>
    </Zoomable>
    <Legend/>
  </figure>
}

view Legend() {
  <figcaption>
    <span><i class="felt"></i>"Felt it"</span>
    <span><i class="seen"></i>"Saw it"</span>
    <span class="gained"><i class="felt"></i>"Trust gained"</span>
    <span class="lost"><i class="felt"></i>"Lost"</span>
    for stance in Opinion.all {
      <span>
        <i class="stance" style.border-color={tones.of_opinion(stance)}></i>{stance.label}
      </span>
    }
  </figcaption>
}

// The map of how the cleaner's reputation formed.
import browser
import extra/zoomable { Zoomable }
import ../art/brush
import ../art/map as drawing
import ../art/tones
import ../play/chart
import ../rules/fish { Fish }
import ../rules/incident { Incident }
import ../rules/opinion { Opinion }
import ../wording

pub view ReefMap(
  residents: List<Fish>,
  incidents: List<Incident>,
  chosen: Fish?,
  on.choose: Fish?,
) {
  task follow_changes {
    restart on residents, incidents, chosen

    await next_draw()
    paint()
  }

  fn paint() {
    canvas = document.element("canvas#map")
    pen = brush.prepare(canvas, chart.width, chart.height) else return
    drawing.draw(pen, residents, incidents, chosen)
  }

  <figure>
    <Zoomable label="Map of your reputation" most={3.0}>
      <div class="chart">
        <canvas
          id="map"
          width="1000"
          height="640"
          role="img"
          aria-label="Threads run to each fish from what it felt or saw"
          on.mount={element.on_contextrestored(_ => paint())}
        ></canvas>
        for fish in residents {
          trust = opinion.trust_of(fish, incidents)
          <button
            class="plain home"
            style.left="{chart.home_of(fish).x * 100.0 / chart.width}%"
            style.top="{chart.home_of(fish).y * 100.0 / chart.height}%"
            aria-pressed={chosen == fish}
            on.click={on.choose(if chosen == fish { none } else { fish })}
          >
            <span>
              "{fish.title} "
              <b style.color={tones.of_opinion(Opinion.of(trust))}>{wording.signed(trust)}</b>
            </span>
          </button>
        }
      </div>
    </Zoomable>
    <Legend/>
  </figure>
}

view Legend() {
  <figcaption>
    <span><i class="felt"></i>"Felt it"</span>
    <span><i class="seen"></i>"Saw it"</span>
    <span class="gained"><i class="felt"></i>"Trust gained"</span>
    <span class="lost"><i class="felt"></i>"Lost"</span>
    for stance in Opinion.all {
      <span>
        <i class="stance" style.border-color={tones.of_opinion(stance)}></i>{stance.label}
      </span>
    }
  </figcaption>
}

// The three places to choose from.
import browser
import ../art/brush
import ../art/scene
import ../play/card { Card, all_warn }
import ../play/career { Career }
import ../play/reef
import ../rules/venue { Venue }

pub view Cards(morning: Career, cards: List<Card>, edit chosen: Venue) {
  <fieldset class="cards">
    <legend>
      if all_warn(cards) {
        <strong class="lost">"No place will feed you on day {morning.days + 1}."</strong>
      } else {
        "Choose a place for day {morning.days + 1}."
      }
      " You start with {morning.belly.percent()}% of a belly"
      if morning.belly.reserve > 0 { " and {morning.belly.reserve_percent()}% in reserve" }
      "."
    </legend>
    for card in cards {
      <label class="choice" class.chosen={card.venue == @chosen}>
        <canvas
          width="320"
          height="180"
          aria-hidden="true"
          on.mount={keep_painted(element, card.venue)}
        ></canvas>
        <span class="name">
          <input
            type="radio"
            name="venue"
            value={card.venue.name}
            checked={card.venue == @chosen}
            on.change={@chosen = card.venue}
          />
          {card.venue.title}
        </span>
        <span class="fact">
          <b>{card.clients.size}</b>if card.clients.size == 1 { " client" } else { " clients" }
        </span>
        <span class="fact">"Parasites fill "<b>"{card.food}%"</b></span>
        <span class="fact">"The day burns "<b>"{card.burn}%"</b></span>
        if card.would_starve { <strong class="starve">"You'd starve here"</strong> }
      </label>
    }
  </fieldset>
}

const picture_scale = 0.25

fn keep_painted(canvas: HTMLCanvasElement, venue: Venue) {
  paint(canvas, venue)
  canvas.on_contextrestored(_ => paint(canvas, venue))
}

fn paint(canvas: HTMLCanvasElement, venue: Venue) {
  pen = brush.prepare(canvas, reef.width * picture_scale, reef.height * picture_scale) else return
  pen.scale(picture_scale, picture_scale)
  scene.draw_view(pen, venue)
}

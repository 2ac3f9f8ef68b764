// The three places to choose from.
import browser
import ../art/brush { Pen }
import ../art/scene
import ../play/card { Card, all_warn }
import ../play/career { Career }
import ../play/reef
import ../rules/venue { Venue }
import ./picture { Picture }

pub view Cards(morning: Career, cards: List<Card>, edit chosen: Venue) {
  <fieldset class="cards">
    <legend>
      if all_warn(cards) {
        <strong class="lost">"No place will feed you on day {morning.days + 1}."</strong>
      } else {
        "Choose a place for day {morning.days + 1}."
      }
      " You start with {morning.belly.percent()}% of a belly"
      if morning.belly.reserve > 0 { " and {morning.belly.reserve_percent()}% in reserve" }
      "."
    </legend>
    for card in cards {
      <label class="choice" class.chosen={card.venue == @chosen}>
        <Picture
          class="picture"
          aria-hidden="true"
          subject={card.venue}
          draw={draw_small}
          width={reef.width * picture_scale}
          height={reef.height * picture_scale}
        />
        <span class="name">
          <input
            type="radio"
            name="venue"
            value={card.venue.name}
            checked={card.venue == @chosen}
            on.change={@chosen = card.venue}
          />
          {card.venue.title}
        </span>
        <span class="fact">
          <b>{card.clients.size}</b>if card.clients.size == 1 { " client" } else { " clients" }
        </span>
        <span class="fact">"Parasites fill "<b>"{card.food}%"</b></span>
        <span class="fact">"The day burns "<b>"{card.burn}%"</b></span>
        if card.would_starve { <strong class="starve">"You'd starve here"</strong> }
      </label>
    }
  </fieldset>
}

const picture_scale = 0.25

fn draw_small(pen: Pen, venue: Venue) {
  pen.scale(picture_scale, picture_scale)
  scene.draw_view(pen, venue)
}

// The line that the reef's opinions would form tomorrow.
import fields
import viewport
import extra/data_table { column }
import ../art/tones
import ../play/career { Career }
import ../rules/fish { Fish }
import ../rules/line
import ../rules/opinion { Opinion }
import ../rules/venue { Venue }
import ../wording

pub data Entry {
  place: Int,
  name: Text,
  kind: Text,
  opinion: Text,
  trust: Int,
  visits: Int,
  is_coming: Bool,
}

pub Entry is fields.Fields

// Those who will come are listed first, then those who can't, and then those who will stay away.
fn entries(morning: Career, venue: Venue) -> List<Entry> {
  tomorrow = morning.days + 1
  coming = line.clients(tomorrow, venue, morning.chronicle.incidents)
  absent = Fish.all
    .filter(fish => fish.first_day <= tomorrow and not coming.has(fish))
    .sorted_by(fish => not opinion.will_return(fish, morning.chronicle.incidents))
  known = morning.acquaintances()
  var rows = List<Entry>()
  for i, fish in coming + absent {
    trust = opinion.trust_of(fish, morning.chronicle.incidents)
    rows.push(Entry {
      place: i + 1,
      name: fish.title,
      kind: fish.kind(),
      opinion: if known.has(fish) { Opinion.of(trust).label } else { "New here" },
      trust,
      visits: morning.chronicle.visits_of(fish).size,
      is_coming: i < coming.size,
    })
  }

  rows
}

// After starving, `morning` lacks that day, and `is_retry` is true.
pub view Roster(morning: Career, chosen: Venue, is_retry: Bool) {
  live is_over = morning.next_day() is none

  // Once there's no place to choose, the line is the one that leaves nobody out.
  live venue = if @is_over { Venue.coral_head } else { chosen }
  live title = if @is_over {
    "The line you'd have tomorrow"
  } else if is_retry {
    "The line for another try {wording.whereabouts(chosen)}"
  } else {
    "Tomorrow's line {wording.whereabouts(chosen)}"
  }

  // On a phone each fish keeps to one line, so two of the columns have to go.
  live is_narrow = viewport.width < 700
  live columns = [
    column("name", "Fish"),
    column("place", if @is_narrow { "Place" } else { "Place in line" }),
    column("kind", "Kind", hidden: @is_narrow),
    column("opinion", "Opinion", sortable: false),
    column("trust", "Trust", numeric: true),
    column("visits", "Visits", hidden: @is_narrow, numeric: true),
  ]
  live table =
    data_table.table(entries(morning, @venue), entry => entry.name, @columns, default_sort: "place")

  <section class="roster" class.compact={@is_narrow}>
    <h2>{@title}</h2>
    <p class="muted">"The keenest come first, and bring the most parasites."</p>
    <data_table.Table table={@table} label={@title} cards={false}>
      view cell(entry, field) {
        match field {
          "place" => if entry.is_coming {
            "{entry.place}"
          } else if Opinion.of(entry.trust) == :shunning {
            "Stays away"
          } else {
            "Can't come"
          }
          "opinion" => <span style.color={tones.of_opinion(Opinion.of(entry.trust))}>
            {entry.opinion}
          </span>
          "trust" => "{wording.signed(entry.trust)}"
          else => "{@table.cell_text(entry, field)}"
        }
      }
    </data_table.Table>
  </section>
}

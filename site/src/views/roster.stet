// The line that the reef's opinions would form tomorrow.
import fields
import viewport
import extra/data_table { column }
import ../art/tones
import ../play/career { Career }
import ../rules/line
import ../rules/opinion { Opinion }
import ../wording

pub data Entry {
  place: Int,
  name: Text,
  kind: Text,
  opinion: Text,
  trust: Int,
  visits: Int,
  is_coming: Bool,
}

pub Entry is fields.Fields

// Those who will stay away are listed after those who will come.
fn entries(progress: Career) -> List<Entry> {
  tomorrow = progress.days + 1
  coming = line.clients(tomorrow, :coral_head, progress.chronicle.incidents)
  absent = progress.acquaintances().filter(fish => not coming.has(fish))
  var rows = List<Entry>()
  for i, fish in coming + absent {
    trust = opinion.trust_of(fish, progress.chronicle.incidents)
    rows.push(Entry {
      place: i + 1,
      name: fish.title,
      kind: fish.kind(),
      opinion: if fish.first_day == tomorrow { "New here" } else { Opinion.of(trust).label },
      trust,
      visits: progress.chronicle.visits_of(fish).size,
      is_coming: i < coming.size,
    })
  }

  rows
}

pub view Roster(progress: Career) {
  live title = if progress.next_day() is none {
    "The line you'd have tomorrow"
  } else {
    "Tomorrow's line"
  }

  // On a phone each fish keeps to one line, so two of the columns have to go.
  live is_narrow = viewport.width < 700
  live columns = [
    column("name", "Fish"),
    column("place", if @is_narrow { "Place" } else { "Place in line" }),
    column("kind", "Kind", hidden: @is_narrow),
    column("opinion", "Opinion", sortable: false),
    column("trust", "Trust", numeric: true),
    column("visits", "Visits", hidden: @is_narrow, numeric: true),
  ]
  live table =
    data_table.table(entries(progress), entry => entry.name, @columns, default_sort: "place")

  <section class="roster" class.compact={@is_narrow}>
    <h2>{@title}</h2>
    <p class="muted">"The keenest come first, and bring the most parasites."</p>
    <data_table.Table table={@table} label={@title} cards={false}>
      view cell(entry, field) {
        match field {
          "place" => if entry.is_coming { "{entry.place}" } else { "Stays away" }
          "opinion" => <span style.color={tones.of_opinion(Opinion.of(entry.trust))}>
            {entry.opinion}
          </span>
          "trust" => "{wording.signed(entry.trust)}"
          else => "{@table.cell_text(entry, field)}"
        }
      }
    </data_table.Table>
  </section>
}

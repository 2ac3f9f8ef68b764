// The screen between two days, and after the last.
import widgets/tabs
import ../play/career { Career }
import ../rules/fish { Fish }
import ./dossier { Dossier }
import ./map { ReefMap }
import ./moments { Moments }
import ./roster { Roster }
import ./summary { Summary }

table Panel | label: Str {
  moments   | "Who saw what"
  fish      | "One fish's story"
}

pub view Evening(progress: Career, morning: Career) {
  var venue = progress.latest_venue()
  var panel = Panel.moments
  var chosen: Fish? = none
  var shown: Int = progress.chronicle.incidents.size

  // A fish's story runs up to the present, so the map goes there too.
  live mapped: Int = if @panel == :fish { progress.chronicle.incidents.size } else { @shown }

  fn choose(fish: Fish?) {
    @chosen = fish
    @panel = if fish is none { :moments } else { :fish }
  }

  fn recall(moment: Size) {
    @shown = moment + 1
    @panel = :moments
  }

  <div class="evening">
    <Summary progress={progress} morning={morning} venue={edit @venue}/>
    <div class="spread">
      <ReefMap
        residents={progress.acquaintances()}
        incidents={progress.chronicle.incidents[..@mapped]}
        chosen={@chosen}
        on.choose={choose(value)}
      />
      <aside>
        <tabs.Tabs
          id="panels"
          aria-label="Details"
          items={Panel.all}
          selected={@panel}
          on.select={@panel = value}
        >
          view label(choice) { {choice.label} }
        </tabs.Tabs>
        <tabs.Panel id="panels" class="panel">
          if @panel == :moments {
            <Moments incidents={progress.chronicle.incidents} shown={edit @shown}/>
          } else if @chosen is some(fish) {
            <Dossier fish={fish} past={progress.chronicle} on.recall={recall(value)}/>
          } else {
            <p class="empty">"Choose a fish on the map to see its visits and what it remembers."</p>
          }
        </tabs.Panel>
      </aside>
    </div>
    <Roster morning={morning} chosen={@venue} is_retry={progress.has_starved()}/>
  </div>
}

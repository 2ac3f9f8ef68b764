// The screen between two days, and after the last.
import ../play/career { Career }
import ../rules/fish { Fish }
import ./map { ReefMap }
import ./moments { Moments }
import ./summary { Summary }

pub view Evening(progress: Career) {
  var chosen: Fish? = none
  var shown: Int = progress.chronicle.incidents.size

  <div class="evening">
    <Summary progress={progress}/>
    <div class="spread">
      <ReefMap
        residents={progress.acquaintances()}
        incidents={progress.chronicle.incidents[..@shown]}
        chosen={edit @chosen}
      />
      <aside>
        <Moments incidents={progress.chronicle.incidents} shown={edit @shown}/>
      </aside>
    </div>
  </div>
}

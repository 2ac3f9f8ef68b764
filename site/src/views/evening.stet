// The screen between two days, and after the last.
import ../play/career { Career }
import ../rules/fish { Fish }
import ./map { ReefMap }
import ./summary { Summary }

pub view Evening(progress: Career) {
  var chosen: Fish? = none

  <div class="evening">
    <Summary progress={progress}/>
    <ReefMap
      residents={progress.acquaintances()}
      incidents={progress.chronicle.incidents}
      chosen={edit @chosen}
    />
  </div>
}

// The screen between two days, and after the last.
import ../play/career { Career }
import ./summary { Summary }

pub view Evening(progress: Career) {
  <div class="evening">
    <Summary progress={progress}/>
  </div>
}

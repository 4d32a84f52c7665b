// An egg timer: a strip of the stages of cooking, with a mark at the time that an egg has had.
import ./doneness { Doneness }

const strip_seconds = 12 * 60

fn percent(seconds: Int) -> F64 {
  100.0 * F64(min(seconds, strip_seconds)) / F64(strip_seconds)
}

pub view Timer(seconds: Int, reached: Doneness) {
  <div class="timer" aria-hidden="true">
    for stage in Doneness.all {
      <span
        class="stage-{stage.name}"
        class.reached={stage == reached}
        style.left="{percent(stage.starts_at)}%"
      >
        {stage.label}
      </span>
    }
    <i style.left="{percent(seconds)}%"></i>
  </div>
}

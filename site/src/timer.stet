// An egg timer: a strip of the stages of cooking, with a mark at the time that an egg has had.
import widgets/toasts
import ./doneness { Doneness, doneness_at }
import ./game
import ./names { name_of }
import ./strip { StripTime, strip_seconds, time_after, time_at, time_before }
import ./words

fn percent(seconds: Int) -> F64 {
  100.0 * F64(min(seconds, strip_seconds)) / F64(strip_seconds)
}

pub view Timer(seconds: Int) {
  <div class="timer" aria-hidden="true">
    for stage in Doneness.all {
      <span
        class="stage-{stage.name}"
        class.reached={stage == doneness_at(seconds)}
        style.left="{percent(stage.starts_at)}%"
      >
        {stage.label}
      </span>
    }
    <i style.left="{percent(seconds)}%"></i>
  </div>
}

live name = name_of(game.chosen)
live cooked = game.chosen_piece.egg.seconds_cooked()

// A time that the mark has been moved to, and that hasn't been picked yet. If no pointer has hold
// of the mark, the keys moved it.
data Draft { seconds: StripTime, pointer: Int? = none }

// The timer as a control, which cooks the chosen egg.
pub view TimePicker() {
  var draft: Draft? = none
  live shown: Int = @draft?.seconds else @cooked
  live is_dragged = @draft?.pointer is not none

  // A time that was meant for one egg mustn't reach another. And a button that's let go in another
  // window is never reported.
  task put_mark_back {
    restart on @name

    loop {
      @draft = none
      await Window.wait_for(["blur"])
    }
  }

  fn holds_mark(event: PointerEvent) -> Bool { @draft?.pointer == event.id }

  fn follow(event: PointerEvent) {
    @draft = Draft { seconds: time_at(event.x / event.width), pointer: event.id }
  }

  fn pick_draft() { pick(@draft.take()?.seconds else return) }

  fn press(event: KeyEvent) {
    if event.key == "Escape" { @draft = none }
    if @is_dragged or event.alt or event.ctrl or event.meta { return }
    match event.key {
      "ArrowRight" | "ArrowUp" => @draft = Draft { seconds: time_after(@shown) }
      "ArrowLeft" | "ArrowDown" => @draft = Draft { seconds: time_before(@shown) }
      "Home" => @draft = Draft { seconds: 0 }
      "End" => @draft = Draft { seconds: strip_seconds }
      "Enter" => pick_draft()
      else => return
    }

    event.prevent_default()
  }

  <div
    class="time-picker"
    role="slider"
    tabindex="0"
    aria-label="Cooking time for {@name}"
    aria-valuemin="0"
    aria-valuemax={strip_seconds}
    aria-valuenow={min(@shown, strip_seconds)}
    aria-valuetext={caption(@shown)}
    on.keydown={press(event)}
    on.blur={@draft = none}
    on.pointerdown={
      if event.button == 0 and (not @is_dragged or holds_mark(event)) { follow(event) }
    }
    on.pointermove={if holds_mark(event) { follow(event) }}
    on.pointerup={
      if not holds_mark(event) { return }
      follow(event)
      pick_draft()
    }
    on.pointercancel={if holds_mark(event) { @draft = none }}
    // A finger may rest on the mark for a while, and mustn't open a menu.
    on.contextmenu={event.prevent_default()}
  >
    <Timer seconds={@shown}/>
    if @draft is none {
      <small class="hint">"Press a time to cook"</small>
    } else {
      // It slides along the mark as it goes, so that it never passes an end of the strip.
      <b class="bubble" style.left="{percent(@shown)}%" style.translate="{-percent(@shown)}%">
        {caption(@shown)}
      </b>
    }
  </div>
}

fn caption(seconds: Int) -> Text {
  warning = if seconds < @cooked { ", already past" } else { "" }
  "{words.clock_time(seconds)}, {doneness_at(seconds).name}{warning}"
}

fn pick(seconds: StripTime) {
  if seconds < @cooked {
    had = "{@name} has already had {words.clock_time(@cooked)}, and can't be uncooked."
    toasts.show("{had} Choose a fresher egg, or eat this one for a new one.")
  }

  game.cook_chosen_to(seconds)
}

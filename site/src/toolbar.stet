// The controls under the scene, and how to play.
import icons { Icon }
import ./clock
import ./game
import ./piece { touch, twirl }
import ./secrets
import ./sound

pub view Toolbar(on.keys) {
  <div class="toolbar" class.compact-buttons={game.has(:dishes)}>
    <button class="primary" on.click={game.grip_all(twirl)}>
      <Icon name={icons.rotate_cw}/>"Twirl all"
    </button>
    <button on.click={game.grip_all(touch)}><Icon name={icons.pointer}/>"Touch all"</button>
    <button
      class="ghost end"
      aria-pressed={secrets.shows_insides}
      disabled={not game.has(:seeing_inside)}
      on.click={secrets.toggle_inside()}
    >
      <Icon name={icons.scan_eye}/><span class="label">"See inside"</span>
    </button>
    <button class="ghost" aria-pressed={clock.is_slow} on.click={clock.toggle_slow()}>
      <Icon name={icons.snail}/><span class="label">"Slow motion"</span>
    </button>
    <button
      class="ghost icon"
      aria-label="Sound"
      data-tip="Sound"
      aria-pressed={sound.is_on}
      on.click={sound.toggle()}
    >
      <Icon name={if sound.is_on { icons.volume_2 } else { icons.volume_x }}/>
    </button>
    <button class="ghost icon wide-only" aria-label="Keys" data-tip="Keys" on.click={on.keys()}>
      <Icon name={icons.keyboard}/>
    </button>
  </div>
}

pub view HowToPlay() {
  <ul class="how">
    <li><b>"Twirl. "</b>"Flick an egg on the board, or circle it with your finger."</li>
    <li><b>"Touch. "</b>"Stop it with a quick tap, and see whether it starts again."</li>
    if game.has(:guesses) {
      <li><b>"Guess. "</b>"The further an egg creeps, the more of it is runny."</li>
    }
    if game.has(:dips) {
      <li><b>"Cook. "</b>"Drag an egg into the spring, and lift it out whenever you like."</li>
    }
    if game.has(:tests) {
      <li><b>"Test. "</b>"Have an egg twirled and touched the same way every time."</li>
    }
    if game.has(:picking_times) {
      <li><b>"Pick. "</b>"Press the timer strip to cook an egg to that time at once."</li>
    }
    if game.has(:dishes) {
      <li>
        <b>"Serve. "</b>"Drag an egg to a dish that wants it, or press Serve. A wrong egg is lost."
      </li>
      <li>
        <b>"Win. "</b>"Fill every dish before the eggs run short. Each win adds a dish, up to six."
      </li>
    }
  </ul>
}

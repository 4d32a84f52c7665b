import icons { Icon }
import ./game
import ./panel { Panel }
import ./piece { touch, twirl }
import ./stage { Stage }

view Page() {
  <main class="page dark">
    <header>
      <h1>"Spinning the Breakfast Eggs"</h1>
    </header>
    <div class="bench">
      <Stage/>
      <Toolbar/>
    </div>
    <Panel/>
  </main>
}

view Toolbar() {
  <div class="toolbar">
    <button class="primary" on.click={game.grip_all(twirl)}>
      <Icon name={icons.rotate_cw}/>"Twirl all"
    </button>
    <button on.click={game.grip_all(touch)}><Icon name={icons.pointer}/>"Touch all"</button>
  </div>
}

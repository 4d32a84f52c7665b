import widgets/tabs
import widgets/toasts
import widgets/tooltips
import ./actions
import ./breakfast { Breakfast }
import ./egg { Egg }
import ./game
import ./guesses { Guesses }
import ./keys { KeySheet }
import ./kitchen { Kitchen }
import ./mode { Mode }
import ./mystery
import ./orders { Dealer, Shuffler }
import ./panel { Panel }
import ./sound { Speaker, Tones }
import ./stage { Stage }
import ./toolbar { HowToPlay, Toolbar }
import ./tray { Tray }

with Dealer = Shuffler {}, Speaker = Tones {}

// Eating makes an egg raw again, so nothing but the Eat it button may do that.
claim never uses Kitchen.eat except [actions.eat]

// An egg is judged in one place, which also takes it out of the kitchen.
claim never uses Breakfast.serve except [orders.hand_over]

// Time reaches the eggs in one place, and only one other cooks an egg without the wait.
claim never uses Kitchen.advance except [game.advance]
claim never uses Kitchen.cook_to except [game.cook_chosen_to]

// Only Test stills an egg's liquid at once.
claim never uses Egg.still except [game.test_chosen]

fn switch_to(wanted: Mode) {
  if wanted == game.mode { return }
  match wanted {
    :cook => game.return_to_cooking()
    :mystery => mystery.begin()
    :breakfast => orders.begin()
  }
}

view Page() {
  <main class="page dark" class.compact-text={game.has(:dishes)} on.keydown={keys.press(event)}>
    <header>
      <h1>"Spinning the Breakfast Eggs"</h1>
      <tabs.Tabs
        id="modes"
        aria-label="Games"
        items={Mode.all}
        selected={game.mode}
        on.select={switch_to(value)}
      >
        view label(tab) { {tab.label} }
      </tabs.Tabs>
    </header>
    <tabs.Panel id="modes" class="play">
      <div class="bench">
        <Stage/>
        <Toolbar on.keys={keys.open_sheet()}/>
        if game.has(:guesses) { <Guesses/> }
      </div>
      <div class="beside">
        if game.has(:dishes) { <Tray/> }
        <Panel/>
      </div>
      <HowToPlay/>
    </tabs.Panel>
    <KeySheet/>
    <toasts.ToastList/>
    <tooltips.Tooltips/>
  </main>
}

import widgets/toasts
import ./keys { KeySheet }
import ./panel { Panel }
import ./stage { Stage }
import ./toolbar { HowToPlay, Toolbar }

view Page() {
  <main class="page dark" on.keydown={keys.press(event)}>
    <header>
      <h1>"Spinning the Breakfast Eggs"</h1>
    </header>
    <div class="bench">
      <Stage/>
      <Toolbar on.keys={keys.open_sheet()}/>
      <HowToPlay/>
    </div>
    <Panel/>
    <KeySheet/>
    <toasts.ToastList/>
  </main>
}

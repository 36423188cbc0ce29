// Out of the Lake Bed. The game's rules are in rules/, and its drawing is in picture/.
import widgets/dialog
import ./commands { PlankTools, Tools }
import ./dashboard { Advice, Progress, Wheels }
import ./game
import ./input
import ./levers { Levers, WaysOn }
import ./menu { Menu }
import ./notices { Notices }
import ./overhead { Overhead }
import ./stage { Stage }
import ./taps

// No button, now or later, may wipe out the player's struggle by surprise.
claim before game.start(_) {
  game.has_something_to_lose returned false or dialog.confirm returned true
}

view Page() {
  <main
    class="dark"
    on.keydown={commands.press(event)}
    on.keyup={input.release(event)}
    on.mount={taps.listen()}
  >
    <Stage/>
    match game.screen {
      :menu => <Menu/>
      :overhead => <Overhead/>
      :driving => {
        <Progress/>
        <Tools/>
        <Wheels/>
        <Advice/>
        <PlankTools/>
        if game.crossing.stage is :out { <WaysOn/> } else { <Levers/> }
      }
    }
    <dialog.ConfirmDialog/>
    <Notices/>
  </main>
}

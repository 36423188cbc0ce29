import ./dashboard { Progress, Wheels }
import ./input
import ./levers { Levers }
import ./stage { Stage }

view Page() {
  <main class="dark" on.keydown={input.press(event)} on.keyup={input.release(event)}>
    <Stage/>
    <Progress/>
    <Wheels/>
    <Levers/>
  </main>
}

import widgets/toasts
import ./commands
import ./dashboard { Advice, Progress, Wheels }
import ./input
import ./levers { Levers }
import ./stage { Stage }

view Page() {
  <main class="dark" on.keydown={commands.press(event)} on.keyup={input.release(event)}>
    <Stage/>
    <Progress/>
    <commands.Tools/>
    <Wheels/>
    <Advice/>
    <Levers/>
    <toasts.ToastList/>
  </main>
}

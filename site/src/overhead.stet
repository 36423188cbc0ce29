// The overhead picture, which can be taken at any time, and is shown when the car gets out.
import browser
import icons { Icon }
import extra/zoomable { Zoomable }
import widgets/dialog
import ./commands { Command, command_for }
import ./game
import ./menu
import ./notices
import ./picture/photograph
import ./rules/readings { Summary, clock }
import ./stage

pub view Overhead() {
  live summary = Summary(game.crossing)

  <dialog.Dialog
    class="overhead"
    aria-labelledby="verdict"
    on.close={game.show(:driving)}
    on.keydown={
      if not event.repeat and command_for(event) == Command.overhead { game.show(:driving) }
    }
  >
    <h2 id="verdict">
      if game.crossing.stage is :out {
        "Out of the lake bed in {clock(game.crossing.seconds())}"
        if game.is_record { " " <span class="badge primary">"Your best"</span> }
      } else {
        "The struggle so far"
      }
    </h2>
    <Zoomable label="The overhead picture" wheel_zooms={true} most={4.0}>
      <canvas
        id="photograph"
        width={photograph.width}
        height={photograph.height}
        role="img"
        aria-label="{game.lake.title} from above. {@summary.caption()}"
        on.mount={await stage.develop(element, @summary.caption())}
      ></canvas>
    </Zoomable>
    <div class="below">
      <dl class="ledger">
        <Entry name="Dug from ruts">"{@summary.litres_dug.with_commas()} L"</Entry>
        <Entry name="Piled beside them">"{@summary.litres_piled.with_commas()} L"</Entry>
        <Entry name="Water drained">"{@summary.litres_drained} L"</Entry>
        <Entry name="Rescues">"{@summary.rescues}"</Entry>
        <Entry name="Planks laid">"{@summary.planks_laid}"</Entry>
      </dl>
      <Choices/>
    </div>
  </dialog.Dialog>
}

view Entry(name: Str, children: view()) {
  <div><dt class="caption">{name}</dt><dd>children()</dd></div>
}

view Choices() {
  <div class="row">
    <button on.click={await save()}><Icon name={icons.download}/>"Save picture"</button>
    if game.crossing.stage is not :out {
      <button class="primary" autofocus on.click={game.show(:driving)}>"Keep driving"</button>
    } else {
      <button on.click={await menu.choose(game.lake)}>"Drive it again"</button>
      if game.lake.next() is some(next) {
        <button class="primary" autofocus on.click={await menu.choose(next)}>
          "On to {next.title}"
        </button>
      } else {
        <button class="primary" autofocus on.click={game.show(:menu)}>"Choose a lake"</button>
      }
    }
  </div>
}

fn save() {
  name = "out-of-the-lake-bed-{game.lake.name}.png"
  canvas = document.element("canvas#photograph")
  if await canvas.blob("image/png") is some(image) {
    Files.download(File([image], name, type: "image/png"))
  } else {
    notices.show(:not_saved)
  }
}

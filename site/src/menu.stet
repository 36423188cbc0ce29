// The first screen, which is also where the game is paused.
import widgets/dialog
import widgets/shortcuts { KeyCaps }
import ./game
import ./rules/crossing { plank_seconds, rescue_seconds }
import ./rules/lakes { Lake }
import ./rules/readings { clock }

pub view Menu() {
  <dialog.Sheet
    side={:right}
    class="menu"
    aria-labelledby="title"
    on.close={game.show(:driving)}
    // The Escape that opened the menu may still be down.
    on.keydown.escape={if event.repeat { event.prevent_default() }}
  >
    <h1 id="title">"Out of the Lake Bed"</h1>
    <p class="story">
      "The water has gone, and the car at the bottom starts. Coax it to the old boat ramp, and mind "
      "your foot: every spin of the wheels digs the ruts that you must deal with next."
    </p>
    if game.is_under_way {
      <button class="primary" autofocus on.click={game.show(:driving)}>"Keep driving"</button>
    } else if game.crossing.stage is :out {
      <button on.click={game.show(:overhead)}>"See the picture"</button>
    }
    <ol class="lakes">
      for lake in Lake.all { <LakeChoice lake={lake}/> }
    </ol>
    <HowToDrive/>
  </dialog.Sheet>
}

view LakeChoice(lake: Lake) {
  <li>
    <button
      class="plain"
      aria-label={lake.title}
      autofocus={lake == game.lake and not game.is_under_way}
      on.click={await choose(lake)}
    >
      <strong>{lake.title}</strong>
      <span class="best">
        if game.records.value.best_for(lake) is some(best) {
          "Best {clock(best)} →"
        } else {
          "Drive →"
        }
      </span>
      <small>{lake.blurb}</small>
    </button>
  </li>
}

pub fn choose(lake: Lake) {
  if game.has_something_to_lose() {
    (question, detail, accept) = if game.is_under_way {
      ("Give up this crossing?", "Its ruts and its time will be lost.", "Give up")
    } else {
      ("Leave this lake?", "Its picture will be lost, unless you’ve saved it.", "Leave it")
    }

    is_sure = await dialog.confirm(question, detail: detail, accept: accept, is_destructive: true)
    if not is_sure { return }
  }

  game.start(lake)
}

view HowToDrive() {
  <dl class="how">
    <dt>"Feather"</dt>
    <dd>
      "Tap " <KeyCaps keys="up"/> " or slide the pedal, and keep it in the green. Steer with "
      <KeyCaps keys="left"/> <KeyCaps keys="right"/> "."
    </dd>
    <dt>"Rock"</dt>
    <dd>"Stalled? Back up with " <KeyCaps keys="down"/> ". Each pass packs a firmer track."</dd>
    <dt>"Look"</dt>
    <dd>"Pale crust and planks are firm. Dark crust may break, and dark silt is deep."</dd>
    <dt>"Build"</dt>
    <dd>
      "Stop near a plank and pick it up with " <KeyCaps keys="p"/> ". Lay it under the wheels with "
      <KeyCaps keys="l"/> ". The roof holds two, and each move adds {plank_seconds} seconds."
    </dd>
    <dt>"Give in"</dt>
    <dd>
      "The tractor hauls you back to firm ground, and adds {rescue_seconds} seconds. To call it off, "
      "press " <KeyCaps keys="t"/> " or its button again before it hooks on."
    </dd>
  </dl>
}

// The answers to the player's presses. The style sheet hides those that there's no room for, or
// that are no longer true, and whatever it hides is dismissed, so that it can't come back.
import browser
import widgets/toasts
import ./game

pub view Notices() {
  task watch {
    await next_draw()
    list = document.element("div.toasts")
    MutationObserver(_ => dismiss_hidden(list)).observe(list, child_list: true, attributes: true)
    loop {
      await Window.wait_for(["resize"])
      dismiss_hidden(list)
    }
  }

  <toasts.ToastList class.towing={game.crossing.stage is :towed(_)}/>
}

// Only a toast's own button can take it back.
action dismiss_hidden(list: HTMLElement) {
  queue if running

  for toast in list.query_selector_all("div.toast") {
    if window.get_computed_style(toast).get_property_value("display") != "none" { continue }
    if toast.query_selector("button") is some(button) { await button.click() }
  }
}

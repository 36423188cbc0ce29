// The notices that answer the player's presses, and all the rules for which of them show.
//
// The newest is on top. widgets/toasts keeps three, besides any errors, and takes each away when
// its time is up. The rules that take one away sooner are in `may_stay`, and it never comes back.
import browser
import widgets/toasts
import ./game

pub type Notice = refused(why: Text) | called_off | not_saved

const call_off_words = "Tractor called off. No time lost."

// This is the small layout in layouts.css.
const small_window = "(max-width: 760px), (max-height: 520px)"

pub fn show(notice: Notice) {
  match notice {
    :refused(why) => toasts.show(why, duration: 3s)
    :called_off => toasts.show(call_off_words, kind: :success, duration: 3s)
    :not_saved => toasts.show("This browser wouldn’t save the picture.", kind: :error, duration: 5s)
  }

  weed()
}

live is_tractor_called = game.crossing.stage is :towed(_)

// A small window only has room for the newest, and a call-off is untrue once there's another call.
fn may_stay(words: Str, is_newest: Bool) -> Bool {
  has_room = is_newest or not Window.matches_media(small_window)
  has_room and not (words == call_off_words and @is_tractor_called)
}

// Only a toast's own button can take it back.
action weed() {
  queue if running

  await next_draw()
  for i, toast in document.query_selector_all("div.toast") {
    if may_stay(toast.query_selector("span")?.text_content else "", i == 0) { continue }
    if toast.query_selector("button") is some(button) { await button.click() }
  }
}

task weed_on_a_call {
  run while @is_tractor_called

  weed()
}

task weed_on_a_resize {
  loop {
    await Window.wait_for(["resize"])
    weed()
  }
}

pub view Notices() { <toasts.ToastList/> }

// The buttons that time a disturbance while it happens.
import calls
import icons { Icon }
import widgets/dialog
import ../../share/night
import ../../src/timer { Timing }
import ./words

pub view StartButton() {
  <button on.click={await Server.timer.start()}><Icon name={icons.timer}/>"It's loud now"</button>
}

pub view TimerBar(timing: Timing) {
  live decision = calls.deciding_on(timing)
  live began = words.day_and_clock(timing.night, night.minute_at(timing.began))

  <div class="card row timer">
    <Icon name={icons.timer}/>
    <p role="status">
      if timing.is_running {
        "Timing the noise since {@began}."
      } else {
        "You timed some noise from {@began}. It will count once you've said how bad it was."
      }
    </p>
    <button
      class="ghost end"
      on.click={
        if await dialog.confirm(
          "Discard these times?",
          accept: "Discard them",
          is_destructive: true,
        ) {
          await Server.timer.discard(@decision.seen)
        }
      }
    >
      "Discard"
    </button>
    if timing.is_running {
      <button class="primary" on.click={await Server.timer.stop(timing.started)}>
        "It's stopped"
      </button>
    } else {
      <a class="button primary" href="/log/timed">"Finish the entry"</a>
    }
  </div>
}

// A warning has to have been on the screen for a moment before the day can pass. Otherwise a
// hasty press could open a crack that nobody saw coming.
import browser
import ./rules/outline { Place }

const time_to_notice = 800ms

pub data Warning { year: Int, day: Int, places: List<Place> }

pub helper pause_for(warning: Warning) {
  var noticed: Warning? = none
  pub live is_over = warning.places.is_empty() or @noticed == warning

  // Timers go on running in a hidden tab and behind a dialog, where nobody can see a warning.
  var is_tab_visible = Window.is_visible()
  var is_covered = false

  task watch_visibility {
    loop {
      await Window.wait_for(["visibilitychange"])
      @is_tab_visible = Window.is_visible()
    }
  }

  task watch_dialogs {
    any_dialog = "dialog[open]"
    loop {
      @is_covered = not Window.find(any_dialog, "open").is_empty()
      await Window.wait_for_match(any_dialog)
    }
  }

  task notice_warning {
    run while @is_tab_visible and not @is_covered
    restart on warning

    @noticed = none
    _ = await Window.next_frame()
    await sleep(time_to_notice)
    @noticed = warning
  }
}

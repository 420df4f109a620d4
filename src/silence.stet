// Names a link in the log once each time that it goes silent.
import ./links { Link }
import ./penalty { Uptime }

pub type SilenceLog {
  logged_to: Uptime = 0s,                 // the log names each link that had gone silent by then
  pub readonly due_at: Uptime = forever,  // and no other goes silent before this
}

pub fn SilenceLog.new() -> SilenceLog { SilenceLog {} }

// Has the next update look at every link again, since one may have come up.
pub fn SilenceLog.note_change(edit self) { @due_at = 0s }

pub fn SilenceLog.update(edit self, mesh: [Link], now: Uptime) {
  if now < @due_at { return }

  @due_at = forever
  for link in mesh {
    end = link.words.up_until else continue
    if now < end {
      @due_at = min(@due_at, end)
    } else if @logged_to < end {
      Log.line("{link.name}: silent")
    }
  }

  @logged_to = now
}

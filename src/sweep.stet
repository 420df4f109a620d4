// The last restores before the program exits, at a stop or after a failed start. Nothing will be
// left to undo a stray, so a sweep restores its links, waits out the strays, and restores again.
import ./clocks
import ./hook { Command, Hook, Outcome }
import ./links { Service }
import ./penalty { Uptime }
import ./strays { Strays }

// When a link's next restore is due. "The wait" is for every stray to end.
pub type Due =
  | now              // and after the wait too, if this try works but a stray may undo it
  | now_and_again    // and after the wait too, if the link has a stray, even if this try fails
  | after_own_stray  // just once, which may be before the wait
  | after_wait
  | done

pub data Entry { link: Text, due: Due }

// Runs the restores that are ready in the order of the entries, and returns their outcomes. It asks
// `must_stop` before each one.
pub fn run(edit hook: Hook, take entries: List<Entry>, must_stop: fn() -> Bool) -> List<Outcome> {
  // An outcome only says that a link is in use if it's no longer held.
  claim every outcome in result {
    if outcome.service is :in_use { not hook.held.has(outcome.link) }
  }

  var outcomes = List<Outcome>()
  for has_waited in [false, true] {
    if has_waited { hook.outwait_strays() }
    while find_ready(entries, hook.strays, has_waited, clocks.uptime()) is some(at) {
      // An entry only changes once its restore has started.
      invariant entries.size == (old entries).size and every position, entry in old entries {
        entries[position].link == entry.link
          and (entries[position] == entry
            or any Hook.start(_, command) returned _ { command.link == entry.link })
      }

      if must_stop() { return outcomes }

      edit entry = entries[at]
      hook.start(Command { action: :restore, link: entry.link })
      outcome = hook.finish()
      entry.due = entry.due_after(outcome?.service, hook.strays)
      if outcome is some(ended) { outcomes.push(ended) }
    }
  }

  outcomes
}

fn find_ready(entries: [Entry], strays: Strays, has_waited: Bool, now: Uptime) -> Size? {
  entries.find_where(entry => match entry.due {
    :now | :now_and_again => true
    :after_own_stray => strays.clear_at(entry.link) <= now
    :after_wait => has_waited
    :done => false
  })
}

fn Entry.due_after(self, service: Service?, strays: Strays) -> Due {
  match @due {
    :now if service is some(:doubted(_)) => :after_wait
    :now_and_again if strays.end(@link) is not none => :after_wait
    else => :done
  }
}

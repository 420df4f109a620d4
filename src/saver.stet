// Decides when the ledger is next saved. A bad disk mustn't stop the daemon, which has links to
// restore, so a save that fails is only logged, and tried again later.
import ./clocks
import ./links { retry_delay }
import ./penalty { Policy, Uptime }
import ./saved { Ledger, are_named_once }
import ./store { Store }

// After a reboot that loses the date, the time since the last save is lost too. So we save this
// often while any link has a penalty, or a power cut would bring back points that had faded.
const checkpoint_interval = 5m

pub type Saver {
  store: Store,
  pub readonly due_at: Uptime = 0s,
  pub readonly is_broken: Bool = false,  // whether the latest save failed
}

pub fn Saver.new(take store: Store) -> Saver { Saver { store } }

// Makes a save due at once.
pub fn Saver.note_change(edit self) { @due_at = 0s }

// Returns whether it worked.
pub fn Saver.save(edit self, ledger: Ledger, policy: Policy) -> Bool {
  proved require are_named_once(ledger)
  claim result == (Store.save(_, ledger) returned _)
  claim @is_broken == not result

  now = clocks.uptime()
  @store.save(ledger) catch e {
    if not @is_broken {
      Log.line("can't save, so no more links will be withheld: {e}")
    }

    @is_broken = true
    @due_at = now + retry_delay
    return false
  }

  if @is_broken { Log.line("saving works again") }
  @is_broken = false
  is_any_fading = ledger.mesh.any(link => link.penalty.points(policy, now) > 0)
  @due_at = if is_any_fading { now + checkpoint_interval } else { forever }
  true
}

// After a start has failed, nothing will watch the links that the last run left withheld.
import ./hook { Hook, Job }
import ./store

// Tries once to restore each of them, and once more after any stray withhold. It saves nothing, so
// the next start finds every penalty as it was, and restores the same links again.
pub fn restore_withheld(folder: Path, take command: Hook) {
  // It only restores, and only while no daemon can be using the folder.
  claim before Hook.start(_, job) { job.action is :restore and store.lock(folder) returned _ }
  claim never uses files except [files.read, store.lock, Hook.start]

  // Only the lock can keep it from looking.
  claim store.lock(folder) called
  claim after store.lock returned _ { store.read_snapshot(folder) called }

  // It restores just the links that the saved state marks, whatever the layout says.
  claim before Hook.start(_, job) {
    last store.read_snapshot(folder) returned some(snapshot)
      and snapshot.links.get(job.link)?.may_be_withheld == true
  }

  claim after store.read_snapshot returned some(snapshot) {
    every name, link in snapshot.links {
      if link.may_be_withheld {
        any Hook.start(_, job) returned _ { job.link == name }
      }
    }
  }

  _lock = store.lock(folder) catch _ { return }
  snapshot = store.read_snapshot(folder) else return
  marked = snapshot.abandoned([])
  command.expect_strays(snapshot.strays)
  restore_each(marked, edit command)
  command.outwait_strays()
  restore_each(marked.filter(link => command.strays.end(link) is not none), edit command)
}

fn restore_each(links: [Text], edit command: Hook) {
  claim every name in links {
    any Hook.start(_, job) returned _ { job.link == name }
  }

  for link in links {
    command.start(Job { action: :restore, link })
    _ = command.finish()
  }
}

// After a start has failed, nothing will watch the links that the last run left withheld.
import ./client
import ./hook { Hook }
import ./store
import ./sweep

// Tries once to restore each of them, and once more after any stray withhold. It saves nothing, so
// the next start finds every penalty as it was, and restores the same links again.
pub fn restore_withheld(folder: Path, socket: Path, take hook: Hook) {
  // It only restores, and only while no daemon can be using the folder or the socket.
  claim before Hook.start(_, command) {
    command.action is :restore and store.lock(folder) returned _
  }

  claim before Hook.start { last client.may_be_listening(socket) returned false }
  claim never uses files except [files.read, store.lock, Hook.start]

  // Only the lock can keep it from looking.
  claim store.lock(folder) called
  claim after store.lock returned _ { store.read_snapshot(folder) called }

  // It restores just the links that the saved state marks, whatever the layout says.
  claim before Hook.start(_, command) {
    last store.read_snapshot(folder) returned some(snapshot)
      and snapshot.links.get(command.link)?.may_be_withheld == true
  }

  claim after store.read_snapshot returned some(snapshot) {
    client.may_be_listening returned true or every name, link in snapshot.links {
      if link.may_be_withheld {
        any Hook.start(_, command) returned _ { command.link == name }
      }
    }
  }

  _lock = store.lock(folder) catch _ { return }
  snapshot = store.read_snapshot(folder) else return
  hook.expect_strays(snapshot.strays)
  entries = snapshot.marked().map(link => sweep.Entry { link, due: :now_and_again })
  _ = sweep.run(edit hook, entries, () => is_taken(socket))
}

// A daemon may come to the socket at any time, and the links are then left to it.
fn is_taken(socket: Path) -> Bool {
  if not client.may_be_listening(socket) { return false }

  Log.line("a daemon may be listening on {socket.display()}, so this start runs no more commands")
  true
}

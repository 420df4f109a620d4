// After a start has failed, nothing will watch the links that the last run left withheld.
import ./client
import ./hook { Hook, Command }
import ./store

// Tries once to restore each of them, and once more after any stray withhold. It saves nothing, so
// the next start finds every penalty as it was, and restores the same links again.
pub fn restore_withheld(folder: Path, socket: Path, take hook: Hook) {
  // It only restores, and only while no daemon can be using the folder or the socket.
  claim before Hook.start(_, command) {
    command.action is :restore and store.lock(folder) returned _
  }

  claim before Hook.start { last client.may_be_listening(socket) returned false }
  claim never uses files except [files.read, store.lock, Hook.start]

  // Only the lock can keep it from looking.
  claim store.lock(folder) called
  claim after store.lock returned _ { store.read_snapshot(folder) called }

  // It restores just the links that the saved state marks, whatever the layout says.
  claim before Hook.start(_, command) {
    last store.read_snapshot(folder) returned some(snapshot)
      and snapshot.links.get(command.link)?.may_be_withheld == true
  }

  claim after store.read_snapshot returned some(snapshot) {
    client.may_be_listening returned true or every name, link in snapshot.links {
      if link.may_be_withheld {
        any Hook.start(_, command) returned _ { command.link == name }
      }
    }
  }

  _lock = store.lock(folder) catch _ { return }
  snapshot = store.read_snapshot(folder) else return
  marked = snapshot.marked()
  hook.expect_strays(snapshot.strays)
  if not restore_each(marked, socket, edit hook) { return }

  hook.outwait_strays()
  doubted = marked.filter(link => hook.strays.end(link) is not none)
  _ = restore_each(doubted, socket, edit hook)
}

// Returns false if it has left them to a daemon on the socket, which may come at any time.
fn restore_each(links: [Text], socket: Path, edit hook: Hook) -> Bool {
  claim if result {
    every name in links {
      any Hook.start(_, command) returned _ { command.link == name }
    }
  }

  for link in links {
    if client.may_be_listening(socket) {
      Log.line(
        "a daemon may be listening on {socket.display()}, so this start runs no more commands"
      )
      return false
    }

    hook.start(Command { action: :restore, link })
    _ = hook.finish()
  }

  true
}

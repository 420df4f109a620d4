// The daemon's folder, which holds state.json.
import error
import io
import json
import ./clocks { Stamp }
import ./layout
import ./links { Link }
import ./saved { Ledger, Snapshot, are_named_once }

pub type Store { folder: Path, boot_id: Text, _lock: io.Lock }

// With no snapshot to go by, any link may be withheld.
fn unknown_ledger(entries: [layout.Entry]) -> Ledger {
  Ledger { mesh: entries.map(entry => Link { ..Link.of(entry), service: :unsure }) }
}

// The system releases the lock however this process ends, so it's never left stale.
pub fn lock(folder: Path) -> io.Lock {
  claim if succeeds { io.lock returned _ }

  io.lock("{folder}/", 0s) catch io.Error { reason: :busy, .. } {
    fail error.other("another daemon is using {folder.display()}")
  }
}

// Returns none if state.json is missing, damaged or can't be read.
pub fn read_snapshot(folder: Path) -> Snapshot? {
  file = io.read("{folder}/state.json") catch _ { return none }
  Snapshot.decode(file)
}

pub fn Store.open(folder: Path) -> Store {
  io.make_folders(folder)
  Store { folder, _lock: lock(folder), boot_id: clocks.boot_id() }
}

pub fn Store.load(self, entries: [layout.Entry]) -> Ledger {
  // The mesh is the layout, and no link counts as a way round yet.
  claim if succeeds {
    result.mesh.size == entries.size and every at, link in result.mesh {
      link.name == entries[at].name
        and link.from == entries[at].from
        and link.to == entries[at].to
        and link.heard is not :in_this_run
        and not result.abandoned.has(link.name)
    }
  }

  // A sound file is resumed, and anything else leaves every link to be restored.
  claim after io.read(_, _) returned file { Snapshot.decode(file) called }
  claim if succeeds {
    Snapshot.decode never returned some(_)
      or (last Snapshot.decode returned some(snapshot)
        and last Stamp.now returned now
        and result == snapshot.resume(entries, now))
  }

  claim if succeeds and Snapshot.decode never returned some(_) {
    every link in result.mesh { link.service is :unsure }
  }

  // A file that can't be read isn't taken for a fresh start.
  claim if succeeds {
    every io.read(_, _) failed problem { problem.reason is :missing }
  }

  // A first start can't be told from one whose file was lost while links were withheld.
  file = io.read("{@folder}/state.json") catch io.Error { reason: :missing, .. } {
    return unknown_ledger(entries)
  }

  if Snapshot.decode(file) is some(snapshot) {
    return snapshot.resume(entries, Stamp.now(@boot_id))
  }

  // Refusing to start would leave links withheld until somebody came to mend the file.
  Log.line("state.json is damaged, so its penalties are lost and every link will be restored")
  io.save("{@folder}/damaged.json", file) catch e { Log.line("couldn't keep a copy of it: {e}") }
  unknown_ledger(entries)
}

pub fn Store.save(self, ledger: Ledger) {
  proved require are_named_once(ledger)

  // The file holds the snapshot of just this ledger.
  claim if succeeds { io.save returned _ }
  claim before io.save(_, file, is_durable) {
    is_durable and last Snapshot.of(ledger, _) returned snapshot and json.spells(file, snapshot)
  }

  snapshot = Snapshot.of(ledger, Stamp.now(@boot_id))
  io.save("{@folder}/state.json", json.encode(snapshot))
}

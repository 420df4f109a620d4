// How the daemon takes in its callers' reports, and answers their requests.
part of daemon

// A batch whose reports have been taken, and whose replies wait for the save.
data TakenBatch {
  batch: Batch,
  refused: Set<Size>,  // the positions of the reports that a link had no room for
}

// Returns the positions of the requests that a link had no room for.
fn Daemon.take_reports(edit self, batch: Batch, now: Uptime) -> Set<Size> {
  // Every report goes to the link that it names, and no other link is touched.
  claim every request in batch.requests {
    if request is :report(monitor, name, state) and (old @positions).get(name) is some(at) {
      Daemon.hear(_, at, monitor, state, now) called
    }
  }

  claim before Daemon.hear(daemon, at, monitor, state, time) {
    time == now
      and at < daemon.ledger.mesh.size
      and batch.requests.has(:report(monitor, daemon.ledger.mesh[at].name, state))
  }

  var refused = Set<Size>()
  for number, request in batch.requests {
    :report(monitor, name, state) = request else continue
    at = @positions.get(name) else continue
    if @hear(at, monitor, state, now) is :refused { refused.add(number) }
  }

  refused
}

fn Daemon.hear(edit self, at: Size, monitor: Monitor, state: State, now: Uptime) -> Hearing {
  // The link hears the report once, and any news is planned on and saved.
  claim Link.hear.calls.size == 1
  claim before Link.hear(link, sender, heard, policy, time) {
    (old @ledger.mesh).get(at) == link
      and sender == monitor
      and heard == state
      and policy == old @policy
      and time == now
  }

  claim every Link.hear(link) returned _ {
    @ledger.mesh == (old @ledger.mesh).with_item_at(at, link)
  }

  claim last Link.hear returned hearing and hearing == result
  claim if result is :news { @plan_at == at_once and @saver.due_at == at_once }

  edit link = @ledger.mesh[at]
  hearing = link.hear(monitor, state, @policy, now)
  if hearing is not :news { return hearing }

  points = link.penalty.points(@policy, now)
  match monitor {
    some(name) => Log.line("{link.name}: {state.name} from {name}, penalty {points}")
    none => Log.line("{link.name}: {state.name}, penalty {points}")
  }

  @plan_at = at_once
  @saver.note_change()
  @silence.note_change()
  :news
}

fn Daemon.answer(self, taken: TakenBatch, edit clients: Callers) {
  clients.answer(taken.batch, at => @reply_to(taken.batch.requests[at], taken.refused.has(at)))
}

fn Daemon.reply_to(self, request: Request, is_refused: Bool) -> Reply {
  match request {
    :report(_, name, _) if not @positions.has(name) => :error("the layout has no such link")
    :report(_, _, _) if is_refused => :error("eight other monitors have this link down")
    :report(_, _, _) if @saver.is_broken => :error("the report was taken, but couldn't be saved")
    :report(_, _, _) => :done
    :status => Reply.of_rows(status.rows(@ledger.mesh, @policy, clocks.uptime(), Clock.now()))
    :monitors => Reply.of_rows(monitors.rows(@ledger.mesh, clocks.uptime()))
    :bad_monitor => :error(bad_monitor_message)
    :malformed => :error("expected [from MONITOR] LINK up or down, status or monitors")
  }
}

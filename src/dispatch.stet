// How the daemon starts the command that the planner chooses, and records its outcome.
part of daemon

fn Daemon.start_next_command(edit self, now: Uptime) {
  // If a restore is owed, some command starts unless one is running, even if the disk has failed.
  claim if not (old @hook).is_busy()
      and now >= 0s
      and is_any_restore_owed(old @ledger.mesh, @policy, now) {
    Hook.start returned _
  }

  // It's a restore in the layout, if the owed one is a first try or has already given way once.
  claim every at, link in old @ledger.mesh {
    if not (old @hook).is_busy()
        and now >= 0s
        and is_owed_restore(old @ledger.mesh, at, @policy, now)
        and not plan.must_give_way(link, old @gave_way_at) {
      any Hook.start(_, command) returned _ {
        command.action is :restore and @positions.has(command.link)
      }
    }
  }

  claim @gave_way_at == old @gave_way_at or @gave_way_at == now
  claim if plan.next_withhold called or Daemon.start_abandoned called { @gave_way_at == now }

  // It asks the planner when that's due, and only a failed save or a way round that has gone
  // silent meanwhile keeps it from starting a withhold.
  claim if not (old @hook).is_busy() and now >= old @plan_at {
    Hook.start called or plan.next_withhold called
  }

  claim after plan.next_withhold returned some(at) {
    Hook.start called
      or Store.save failed _
      or (last clocks.uptime returned later and not cuts_nobody_off(old @ledger.mesh, at, later))
  }

  // It's a planned command, on the planned link, or the restore of one that has left the layout.
  claim before Hook.start(_, command) {
    match command.action {
      :withhold => last plan.next_withhold(old @ledger.mesh, old @policy, now) returned some(at)
        and command.link == (old @ledger.mesh).get(at)?.name
      :restore => (old @ledger.abandoned).by_name.get(command.link) == :untried
        or (last plan.next_restore(old @ledger.mesh, old @policy, now) returned some(at)
          and command.link == (old @ledger.mesh).get(at)?.name)
    }
  }

  if @hook.is_busy() or now < @plan_at { return }

  restore = plan.next_restore(@ledger.mesh, @policy, now)
  if restore is some(at) and not plan.must_give_way(@ledger.mesh[at], @gave_way_at) {
    return @start_restore(at)
  }

  @gave_way_at = now
  if @start_abandoned(now) { return }

  withhold = plan.next_withhold(@ledger.mesh, @policy, now)
  if withhold is some(at) and @start_withhold(at) { return }
  if restore is some(at) { return @start_restore(at) }

  deadline = min(
    plan.next_deadline(@ledger.mesh, @policy, now),
    @ledger.abandoned.next_ready_at(@hook.strays),
  )
  @plan_at = if withhold is none { deadline } else { min(now + retry_delay, deadline) }
}

fn Daemon.start_restore(edit self, at: Size) {
  @plan_at = at_once
  @ledger.mesh[at].service = :unsure
  @hook.start(Command { action: :restore, link: @ledger.mesh[at].name })
}

// Returns whether it started.
fn Daemon.start_withhold(edit self, at: Size) -> Bool {
  // `--min-hold` counts from when the command has started, unless it's a retry.
  claim after Hook.start returned _ {
    (old @ledger.mesh).get(at)?.service is some(:failed(:withhold, _)) or clocks.uptime called
  }

  claim @ledger.mesh.size == (old @ledger.mesh).size and every other, link in old @ledger.mesh {
    if result and other == at and link.service is not :failed(:withhold, _) {
      last clocks.uptime returned now and @ledger.mesh[other].withheld_at == now
    } else {
      @ledger.mesh[other].withheld_at == link.withheld_at
    }
  }

  @plan_at = at_once
  previous = replace(edit @ledger.mesh[at].service, :withholding)

  // The next run has to know what to restore if this one is killed. Planning and saving take time,
  // in which the way round may have gone silent.
  if not @save() or not has_way_round(@ledger.mesh, at, clocks.uptime()) {
    @ledger.mesh[at].service = previous
    return false
  }

  @hook.start(Command { action: :withhold, link: @ledger.mesh[at].name })
  if previous is not :failed(:withhold, _) { @ledger.mesh[at].withheld_at = clocks.uptime() }
  true
}

// Starts to restore a link that has left the layout, or returns false if none is ready for its try.
fn Daemon.start_abandoned(edit self, now: Uptime) -> Bool {
  link = @ledger.abandoned.take_ready(@hook.strays, now) else return false
  @hook.start(Command { action: :restore, link })
  true
}

fn Daemon.end_command(edit self, outcome: Outcome) {
  proved require if outcome.service is :in_use { not @hook.held.has(outcome.link) }

  // The outcome is recorded for the command's own link, and then planned on and saved.
  claim @ledger.mesh.size == (old @ledger.mesh).size and every at, link in old @ledger.mesh {
    @ledger.mesh[at]
      == if link.name == outcome.link { Link { ..link, service: outcome.service } } else { link }
  }

  claim every name, _ in (old @ledger.abandoned).by_name {
    @ledger.abandoned.has(name) == not (outcome.service is :in_use and name == outcome.link)
  }

  claim @plan_at == at_once and @saver.due_at == at_once

  if @positions.get(outcome.link) is some(at) {
    @ledger.mesh[at].service = outcome.service
  } else if outcome.service is :in_use {
    @ledger.abandoned.remove(outcome.link)
  }

  @plan_at = at_once
  @saver.note_change()
}

// The operator's command may fail, hang or print.
import exec { Script }
import sim
import server/scenarios { wait }
import ./machine { commands, report, row, with_ring }
import ./trial { start_with_a_withheld }

with scenarios

test "a restore that fails, hangs or can't start is tried again" {
  with_ring(() => {
    _ = start_with_a_withheld("--timeout 1s")
    stuck = Script { steps: [:sleep(24h)], ignores_signals: true }
    Exec.register_once("route", each(Script { code: 1 }, stuck, Script { runnable: false }))
    report("b", :down)
    wait(3s)
    expect row("a").use is :restore_failed
    wait(5s)
    expect commands() == "restore a, restore a" and row("a").use is :needed
  })
}

test "the end of a command's output is logged if it fails, and otherwise printed" {
  sim.set_max_delay(0ms)  // Output that has to wait is lost.
  with_ring(() => {
    process = start_with_a_withheld().process
    filler = "x".repeat(each(0, 4090, 200_000))
    code = each(0, 1)
    Exec.register("route", Script { steps: [:stdout("{filler}one\n"), :stderr("two\n")], code })
    report("b", :down)
    wait(1s)

    kept = filler.last_bytes(4096 - 8)
    if code == 0 {
      expect process.stdout() == "{kept}one\ntwo\n" and not process.stderr().contains("two")
    } else {
      expect process.stdout() == ""
      label = "\"a\": restore printed:"
      expect process.stderr().ends_with("{label} {kept}one\n{label} two\n")
    }
  })
}

test "a command still runs if there's nothing to take its output" {
  with_ring(() => {
    _ = start_with_a_withheld()
    Exec.register("/proc/self/exe", Script { runnable: false })
    Exec.register("route", Script { steps: [:stdout("x".repeat(200_000))] })
    report("b", :down)
    expect commands() == "restore a" and row("a").use is :needed
  })
}

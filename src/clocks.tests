const noon = Moment.from_seconds(1_800_000_000)
const earlier = Stamp { boot_id: "first", uptime: 5h, date: noon }

test "within one boot, the date doesn't matter" {
  expect Stamp { ..earlier, uptime: 6h, date: noon + each(-24h, 1h, 9000h) }.since(earlier) == 1h
}

test "the time that the machine was off counts" {
  expect Stamp { boot_id: "second", uptime: 1m, date: noon + 20m }.since(earlier) == 20m
}

test "after a reboot that lost the date, the time since the boot still counts" {
  expect Stamp { boot_id: "second", uptime: 3m, date: Moment.epoch() }.since(earlier) == 3m
}

// Data that earlier builds saved still opens. Each scene starts on one of their journals.
import server/scenarios { move_clock, start }
import ../share/workdays { march }
import ./closed_tasks
import ./main
import ./people
import ./scenes { accepts_invitation, account_id, add_holiday, signed_in }
import ./team

with scenarios

// The build before time off saved `busy_team()` in this, and a tick on "Database upgrade".
const before_time_off: [u8] = embed "../test/data/before_time_off.journal"

test "older data opens as it was, and a holiday today doesn't change it" {
  scenarios.run(main.main, autostart: false, files: [("data/state.0", before_time_off)], () => {
    move_clock(8 * 24h)
    start([])
    lea = signed_in("lea")
    if each(false, true) { _ = add_holiday(lea, "Founders' Day", 9, 9) }
    cards = lea.send(Server.team.board()).cards
    expect cards.map(it => (it.progress.finish, it.progress.slip, copy it.progress.missing)) == [
      (march(11), 6, []),
      (march(9), -2, []),
      (march(11), 0, []),
      (march(17), 0, [march(4)]),
      (march(9), 3, []),
      (march(8), 0, [march(5), march(8)]),
    ]
    expect cards.all(card => card.progress.off.is_empty())
    expect lea.send(Server.closed_tasks.latest()).map(it => (copy it.closed_by, it.took, it.slip))
      == [("Cy", 6, 3)]
  })
}

// In this, the build before senders were saved has the first admin's invitation to Zoe.
const before_senders: [u8] = embed "../test/data/before_senders.journal"

test "an invitation from before senders were saved outlasts its sender" {
  scenarios.run(main.main, autostart: false, files: [("data/state.0", before_senders)], () => {
    start(["ADMIN_EMAIL=rescue@example.com", "ADMIN_PASSWORD=a-password"])
    rescue = signed_in("rescue")
    rescue.send(Server.people.set_disabled(account_id(rescue, "admin"), true))
    expect accepts_invitation("7d3eba52a9c47f0d934216e4de6c02bn")
  })
}

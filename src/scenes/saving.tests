// What outlasts a crash or a bad disk.
import server/scenarios { power_loss, start, wait }
import ../giant
import ./client { await_tug, log_in, play, send, sign_up, with_server }
import ./ships { rig_sloop }

with scenarios

test "a player comes back to the ship as they left it" {
  with_server(() => {
    sign_up(["ann"])
    rig_sloop()
    _ = await_tug("ann")  // After that there's no countdown in the view.
    view = send("ann", "look")
    expect view.contains("  jib: sail 2 by 2, opens left; fastened at 21 3; tied slack 0\n")
    expect view.contains("Inside: ann.")

    power_loss()
    start([])
    log_in("back", "ann")
    expect send("back", "look") == view
  })
}

test "whatever fails, each job that was confirmed is kept" {
  set_time_limit(120s)
  with_server(() => {
    sign_up(["ann"])
    _ = play("ann", ["begin flask Minnow"])
    (made, fed) = simulate(() => (send("ann", "hull keel ####"), send("ann", "feed keel")))

    power_loss()
    start([])
    log_in("back", "ann")
    view = send("back", "look")
    if made.starts_with("ann makes keel") { expect view.contains("  keel: hull section") }
    if fed.starts_with("ann feeds keel") { expect view.contains("loose at 26 8") }
  })
}

test "whatever fails, a worker who was told they're out gets their ship on the shelf, once" {
  set_time_limit(120s)
  with_server(() => {
    sign_up(["ann"])
    rig_sloop()
    reply = simulate(() => {
      answer = send("ann", "out")
      wait(giant.interval)
      answer
    })

    wait(2m)  // A tug that couldn't be saved is tried again within a minute.
    log_in("back", "ann")
    yard = send("back", "yard")
    if send("back", "shelf").starts_with("The giant's shelf holds 1 ship.") {
      expect yard == "The yard has 0 unfinished ships.\n"
    } else {
      expect not reply.contains("ann crawls out") and send("back", "look").contains("Inside: ann.")
    }
  })
}

test "a job that can't be saved is refused, and can be done once the disk has room" {
  with_server(() => {
    sign_up(["ann"])
    _ = play("ann", ["begin flask Minnow"])
    scenarios.set_disk_fault(:full)
    expect send("ann", "hull keel ####") == "! That couldn't be saved. Try again later.\n"
    expect not send("ann", "look").contains("keel")

    scenarios.set_disk_fault(:ok)
    wait(1m)
    _ = play("ann", ["hull keel ####"])
  })
}

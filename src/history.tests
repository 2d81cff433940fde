import server/scenarios
import ../share/terms { Figures }
import ./main { play }
import ./reports
import ./team { Pair, pair }

with scenarios

test "the return of an accepted report goes in the history, without its reason, and stays" {
  play(() => {
    team = pair(is_chiefs: true)
    Pair { chief, volume, bo, .. } = team
    own = team.chief_on_a()
    chief.send(Server.reports.accept(own.hand_in("2027-01", 100, 100)))
    own.give(bo.ask(own, 900), 900)
    chief.send(Server.reports.send_back(own.report("2027-01"), "recount"))

    events = bo.client.send(Server.history.list(volume))
    expect events.map(it => it.text) == [
      "Chief editor returned A's report for January 2027, which had been accepted with 100 entries in 100 lines.",
      "Chief editor gave 900 lines from A to B.",
    ]
    expect not bo.client.post_call(Server.history.list(volume)).contains("recount")

    chief.send(
      Server.reports.correct(own.report("2027-01"), Figures { entries: 10, lines: 50 }, "")
    )
    expect bo.client.send(Server.history.list(volume)) == events
    chief.send(Server.reports.send_back(bo.hand_in("2027-01", 5, 50), "recount"))
    expect bo.client.send(Server.history.list(volume)) == events
  })
}

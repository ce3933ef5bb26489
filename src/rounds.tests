import tasks
import server/scenarios
import ./main { play }
import ./people { member, organizer }

// Opens a round that closes in an hour.
pub fn start_round(year: Year) {
  organizer().send(Server.rounds.open(year, Clock.now() + 1h, :usd))
}

test "a round needs a deadline that's ahead, and a year that isn't far off" with scenarios {
  play(() => {
    expect organizer().send(Server.rounds.open(2027, Clock.now() - 1s, :usd)) fails e
      and e.message.contains("already passed")
    expect start_round(2029) fails e and e.message == "It's too early for a 2029 round."
    start_round(2028)
  })
}

test "of three rounds that are opened at once, just one opens" with scenarios {
  play(() => {
    simulate(only: [], () => {
      (admin, closes_at) = (organizer(), Clock.now() + 1h)
      replies =
        tasks.map_index(3, i => admin.post_call(Server.rounds.open(2025 + i, closes_at, :usd)))
      expect replies.count(reply => reply.contains("Another round is still open")) == 2
      expect admin.send(Server.rounds.schedule()).rounds.size == 1
    })
  })
}

test "a member can't open a round or move its deadline" with scenarios {
  play(() => {
    (ann, later) = (member("ann"), Clock.now() + 9h)
    expect ann.send(Server.rounds.open(2027, later, :usd)) fails e and e.kind is :forbidden
    start_round(2027)
    expect ann.send(Server.rounds.move_deadline(2027, Edit.of(later, later))) fails e
      and e.kind is :forbidden
  })
}

import tasks
import server/scenarios { TestClient, kill, start, wait }
import ./account { signed_in }
import ./offers { march, offer }
import ./school { at_school, free_in, listed, set_places, statuses, version_of }

with scenarios

pub fn record_answer(registrar: TestClient, number: Int, answer: Answer) {
  registrar.send(Server.answers.record(version_of(registrar, number), answer))
}

test "a declined offer frees all of its places, for the family that was passed over" {
  at_school((rita, _) => {
    offer(rita, [1])
    expect free_in(rita, [:kg1, :g3]) == [1, 0]
    record_answer(rita, 1, :declined)
    expect free_in(rita, [:kg1, :g3]) == [2, 1]
    expect listed(rita)[0] == "1 Haddad: Lina Sami Noor"
  })
}

test "accepted places stay taken after a restart, and can't be cut" {
  at_school((rita, _) => {
    offer(rita, [1])
    record_answer(rita, 1, :accepted)
    kill()
    start([])
    expect free_in(rita, [:kg1, :g3]) == [1, 0] and listed(rita)[0] == "1 Haddad:"
    expect set_places(rita, [(:kg1, 1), (:g3, 0)]) fails e
      and e.message == "Grade 3 has 1 place offered or accepted, so it can't go down to 0."
    expect free_in(rita, [:kg1]) == [1]
  })
}

test "after a partial offer, a sibling waits at the same position, and may decline alone" {
  at_school((rita, _) => {
    offer(rita, [3])
    record_answer(rita, 3, :accepted)
    set_places(rita, [(:g9, 1)])
    expect listed(rita)[2] == "3 Rossi: Marco"
    offer(rita, [3])
    expect record_answer(rita, 3, :waits_for_all) fails e and e.kind is :invalid
    record_answer(rita, 3, :declined)
    expect statuses(rita, 3) == [:accepted, :declined] and free_in(rita, [:g1, :g9]) == [1, 1]
  })
}

test "a family can turn down a partial offer, and wait for every place" {
  at_school((rita, _) => {
    offer(rita, [1, 3])
    expect record_answer(rita, 1, :waits_for_all) fails e and e.kind is :invalid
    record_answer(rita, 3, :waits_for_all)
    expect listed(rita)[2..4] == ["3 Rossi:", "4 Lindqvist: Elsa Nils"]
  })
}

test "an answer to an offer that was taken back doesn't count for the next one" {
  at_school((rita, _) => {
    offer(rita, [1])
    late = Server.answers.record(version_of(rita, 1), :declined)
    record_answer(rita, 1, :taken_back)
    expect listed(rita)[0] == "1 Okafor: Ada Chidi"
    expect record_answer(rita, 1, :accepted) fails e
      and e.message == "This family has no open offer."
    offer(rita, [1])
    expect rita.send(late) fails e and e.code == "changed_elsewhere"
  })
}

test "of two answers that are recorded at once, only one counts" {
  at_school((rita, _) => {
    offer(rita, [1])
    (seen, registrars) = (version_of(rita, 1), [copy rita, signed_in("admin")])
    given = [Answer.accepted, Answer.declined]
    simulate(only: [], () => {
      replies =
        tasks.map_index(2, i => registrars[i].post_call(Server.answers.record(seen, given[i])))
      expect replies.count(reply => reply.status() == 200) == 1
      winner = if replies[0].status() == 200 { given[0] } else { given[1] }
      expect statuses(rita, 1) == [winner.status, winner.status]
    })
  })
}

test "an overdue offer holds its places until the registrar ends it" {
  at_school((rita, _) => {
    offer(rita, [1, 5], march(1))
    expect record_answer(rita, 1, :no_reply) fails e
      and e.message == "This family still has time to answer."
    wait(11h)
    expect free_in(rita, [:g3, :g5]) == [0, 0]
    record_answer(rita, 1, :no_reply)
    record_answer(rita, 5, :accepted)
    expect free_in(rita, [:g3, :g5]) == [1, 0]
  })
}

test "only the registrar records an answer, or moves an open offer's deadline" {
  at_school((rita, omar) => {
    offer(rita, [1])
    expect record_answer(omar, 1, :accepted) fails e
      and e.message == "Only the registrar can record an answer."
    expect omar.send(Server.offers.move_deadline(version_of(omar, 1), march(9))) fails e
      and e.kind is :forbidden
    expect rita.send(Server.offers.move_deadline(version_of(rita, 2), march(9))) fails e
      and e.kind is :invalid
  })
}

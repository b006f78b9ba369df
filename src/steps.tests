// What the people in a scene do, and what they read back, through the server's calls.
import calls { Edit, ExportCall, Seen }
import time
import server/scenarios { TestClient }
import ../share/answer { Answer }
import ../share/family { Child, Status, Version }
import ../share/grades { Grade, PlaceCount }
import ./answers
import ./corrections
import ./details { Details }
import ./families
import ./history
import ./offers { Proposal }
import ./places { GradePlaces }
import ./reservations { Effect }
import ./samples { details_of, march }
import ./waiting_list

// ## Doing

pub fn enter(
  officer: TestClient,
  name: Str,
  children: [(Str, Grade)],
  accepts_partial: Bool = false,
) {
  _ = officer.send(Server.families.add(details_of(name, children, accepts_partial)))
}

pub fn correct(officer: TestClient, number: Int, change: fn(edit Details)) {
  seen = officer.send(Server.families.one(number)).details
  var typed = copy seen
  change(edit typed)
  _ = officer.send(Server.corrections.save(number, Edit.of(seen, typed)))
}

pub fn set_places(registrar: TestClient, wanted: [(Grade, PlaceCount)]) {
  typed = wanted.map(((grade, count)) => GradePlaces { grade, places: count })
  _ = registrar.send(Server.places.set(Edit.of(registrar.send(Server.places.list()), typed)))
}

// The call that offers these families what the list proposes for them now.
pub fn offering(
  client: TestClient,
  numbers: [Int],
  reply_by: time.Date = march(8),
) -> ExportCall<()> {
  lines = client.send(Server.waiting_list.lines()).filter(line => numbers.has(line.family.number))
  seen = lines.map(line => Proposal {
    number: line.family.number,
    revision: line.family.revision,
    children: line.proposed.map(it => it.id),
  })

  Server.offers.make(Seen.of(seen), reply_by)
}

pub fn offer(registrar: TestClient, numbers: [Int], reply_by: time.Date = march(8)) {
  registrar.send(offering(registrar, numbers, reply_by))
}

pub fn record_answer(registrar: TestClient, number: Int, answer: Answer) {
  registrar.send(Server.answers.record(version_of(registrar, number), answer))
}

// If there's no effect to see, this makes up an empty one, as a page of someone's own could.
pub fn effect_of(client: TestClient, number: Int) -> Effect {
  family = version_of(client, number).value
  client.send(Server.reservations.effect(number))
    else Effect { family, reserved: [], losing: [], gaining: [] }
}

pub fn reserve(registrar: TestClient, number: Int, last_day: time.Date = march(31)) {
  registrar.send(Server.reservations.start(Seen.of(effect_of(registrar, number)), last_day))
}

// ## Reading

pub fn version_of(client: TestClient, number: Int) -> Seen<Version> {
  Seen.of(client.send(Server.families.one(number)).family.version())
}

pub fn statuses(client: TestClient, number: Int) -> List<Status> {
  client.send(Server.families.one(number)).family.children.map(child => child.status)
}

pub fn free_in(client: TestClient, asked: [Grade]) -> List<Int> {
  totals = client.send(Server.waiting_list.by_grade())
  asked.map(grade => totals[Int(grade)].free)
}

// Each line of the list and the children that it proposes, as in "1 Boateng: Ama Kofi".
pub fn listed(client: TestClient) -> List<Text> {
  client.send(Server.waiting_list.lines()).map(line => {
    "{line.position} {line.family.name}:{line.proposed.map(it => " {it.name}").join("")}"
  })
}

pub fn names_of(children: [Child]) -> Text { children.map(it => it.name).join(" ") }

// Every child who is proposed, in the order of the list.
pub fn proposed(client: TestClient) -> Text {
  names_of(client.send(Server.waiting_list.lines()).flat_map(line => line.proposed))
}

// Each running reservation, and the children who have a place in it, as in "Okafor: Ada".
pub fn reserved(client: TestClient) -> List<Text> {
  client.send(Server.waiting_list.lines()).filter_map(line => {
    line.reservation.map(it => "{line.family.name}: {names_of(it.children)}")
  })
}

// The family's history after it was entered, oldest first.
pub fn recorded(client: TestClient, number: Int) -> List<Text> {
  client.send(Server.history.of_family(number)).reversed()[1..].map(it => "{it.author}: {it.text}")
}

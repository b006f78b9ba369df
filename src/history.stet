// Who changed what, newest first.
import server/backend { User }
import ./access
import ./account
import ./state { Entry, State }

pub data FamilyLink { number: Int, name: Text }
pub data Event { key number: Int, at: Moment, author: Text, family: FamilyLink?, text: Text }

// `next` is what to pass as `before` for the following page, if there is one.
pub data EventPage { events: List<Event>, next: Text? }

const page_size = 50

fn shown(db: State, user: User, number: Int, entry: Entry) -> Event {
  family = entry.family.map(it => FamilyLink { number: it, name: access.family(db, user, it).name })
  Event {
    number,
    at: entry.at,
    author: account.name_of(db, entry.author_id),
    family,
    text: entry.text,
  }
}

export query recent(user: User, db: State, before: Text?) -> EventPage {
  newest_first = db.history.all().reversed()
  page =
    newest_first.page(before else "", page_size, (number, entry) => shown(db, user, number, entry))
  EventPage { events: page.items, next: page.next }
}

export query of_family(user: User, db: State, number: Int) -> List<Event> {
  newest_first = db.history.all_with_key(it => it.family, number).reversed()
  newest_first.to_list().map(((key, entry)) => shown(db, user, key, entry))
}

// Every change to a family or to the places.
import avatar { Avatar }
import locale
import ../../src/history { Event }
import ./layout { Shell }

view HistoryScreen(before: Text? = none) at "/history" in Shell {
  live page = await Server.history.recent(before)

  <title>"History"</title>
  <hgroup>
    <h1>"History"</h1>
    <p>"Every change to a family or to the places. Nobody can alter this record."</p>
  </hgroup>
  if @page.events.is_empty() { <p class="empty">"Nothing has happened yet."</p> }
  <Events events={@page.events} names_family={true}/>
  <nav class="row">
    if before is not none { <a href="/history">"Newest"</a> }
    if @page.next is some(next) { <a href="/history?before={next}" class="end">"Older"</a> }
  </nav>
}

pub view Events(events: [Event], names_family: Bool) {
  <ul class="list events">
    for it in events {
      <li>
        <Avatar name={it.author}/>
        <div>
          <p>
            if names_family and it.family is some(family) {
              <a class="family-name" href="/families/{family.number}">{family.name}</a> ": "
            }
            {it.text}
          </p>
          <small>"{it.author} · {locale.date_time(it.at)}"</small>
        </div>
      </li>
    }
  </ul>
}

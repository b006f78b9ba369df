// Each grade's places, which the registrar can change.
import editing { Draft }
import widgets/toasts
import ../../src/account
import ../../src/places
import ./layout { Field, Shell }

view PlacesScreen() at "/places" in Shell {
  live me = await Server.account.me()
  live saved = await Server.places.list()
  var draft = Draft.of(@saved)

  <title>"Places"</title>
  <h1>"Places"</h1>
  <form
    edits={edit @draft}
    key={1}
    on.submit={
      await Server.places.set(form)
      toasts.show("The places are saved.", kind: :success)
    }
  >
    for i, row in @saved {
      <Field
        label="Places in {row.grade.label}"
        type="number"
        value={edit @draft[i].places}
        disabled={not @me.is_registrar}
      />
    }
    if @me.is_registrar { <button class="primary">"Save places"</button> }
  </form>
}

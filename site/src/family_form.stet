// The forms in which an officer enters a family, and corrects one.
import drafts
import editing { Draft }
import icons { Icon }
import router
import ../../share/family { names_and_grades }
import ../../share/grades { Grade }
import ../../src/account
import ../../src/corrections
import ../../src/details { ChildDetails, Details }
import ../../src/families
import ./layout { Field, Shell }

view NewFamilyScreen() at "/families/new" in Shell {
  live me = await Server.account.me()
  var draft = Draft<Details>.blank().preset((edit new) => new.children.add().id.set(0))

  <title>"Add a family"</title>
  <hgroup>
    <h1>"Add a family"</h1>
    <p>"They join the end of the waiting list."</p>
  </hgroup>
  <form
    class="card family-form"
    edits={edit @draft}
    key={1}
    on.submit={
      number = await Server.families.add(form)
      router.push("/families/{number}")
    }
  >
    if not @me.is_registrar { <NamesLimit is_newest={true}/> }
    <FamilyFields draft={edit @draft}/>
    <drafts.Autosave name="new family"/>
    <footer>
      <button class="primary">"Add to the list"</button>
      <button
        type="button"
        on.click={
          form.reset()
          router.push("/")
        }
      >
        "Cancel"
      </button>
    </footer>
  </form>
}

view EditFamilyScreen(number: Int) at "/families/{number}/edit" in Shell {
  live me = await Server.account.me()
  live file = await Server.families.one(number)
  var draft = Draft.of(@file.details)

  <title>"Edit the {@file.family.name} family"</title>
  <hgroup>
    <h1>"Edit the {@file.family.name} family"</h1>
    <p>"A correction doesn't change their position."</p>
  </hgroup>
  <form
    class="card family-form"
    edits={edit @draft}
    key={number}
    on.submit={
      await Server.corrections.save(number, form)
      router.push("/families/{number}")
    }
  >
    if not @me.is_registrar { <NamesLimit is_newest={@file.may_name_children}/> }
    <FamilyFields draft={edit @draft}/>
    if @file.has_reservation
        and (@draft.accepts_partial.value() == true or @draft.children.size == 1) {
      <p class="alert warning" role="alert">
        "Saving this ends the family's reservation, which is only for two or more children who stay together. Undoing the change won't bring it back."
      </p>
    }
    if @file.family.leaves_list_keeping(@draft.children.filter_map(child => child.id.value())) {
      <p class="alert warning" role="alert">
        "Saving this takes the family off the waiting list. {names_and_grades(@file.family.children_who(:waiting))} will stay in the application as withdrawn, and only the registrar can undo that."
      </p>
    }
    <drafts.Autosave name="correction"/>
    <footer>
      <button class="primary">"Save"</button>
      <button
        type="button"
        on.click={
          form.reset()
          router.push("/families/{number}")
        }
      >
        "Cancel"
      </button>
    </footer>
  </form>
}

// Tells an officer what they can't correct, before they type it.
view NamesLimit(is_newest: Bool) {
  <p class="alert names-limit" class.warning={not is_newest}>
    if is_newest {
      "Check the children's names. Once a later application is entered, only the registrar can add a child or change a child's name."
    } else {
      "A later application has been entered, so only the registrar can add a child here or change a child's name."
    }
  </p>
}

view FamilyFields(edit draft: Draft<Details>) {
  <div class="pair">
    <Field label="Family name" value={edit @draft.name} required autofocus autocomplete="off"/>
    <Field label="Parent or guardian" value={edit @draft.parent} required autocomplete="off"/>
    <Field label="Email" type="email" value={edit @draft.email} required autocomplete="off"/>
    <Field
      label="Phone"
      type="tel"
      value={edit @draft.phone}
      placeholder="Optional"
      autocomplete="off"
    />
  </div>
  <fieldset>
    <legend>"Children"</legend>
    for i, child in @draft.children {
      <ChildFields
        child={edit @draft.children[i]}
        number={i + 1}
        can_remove={@draft.children.size > 1}
        on.remove={_ = @draft.children.remove(i)}
      />
    }
    <div>
      <button type="button" on.click={@draft.children.add().id.set(u32(Random.below(1 << 32)))}>
        <Icon name={icons.plus}/>"Add a child"
      </button>
    </div>
  </fieldset>
  <fieldset>
    <legend>"If there's room for only some of them"</legend>
    <label>
      <input type="checkbox" checked={edit @draft.accepts_partial}/>
      "The family would accept a partial offer"
    </label>
    <small class="muted">"Otherwise it's offered every place at once, or none."</small>
  </fieldset>
  <div>
    <label>
      "Notes"
      <textarea
        value={edit @draft.notes}
        placeholder="Where they're moving from, and when"
      ></textarea>
    </label>
  </div>
}

view ChildFields(edit child: Draft<ChildDetails>, number: Int, can_remove: Bool, on.remove) {
  <div class="child-fields">
    <div>
      <input
        aria-label="Name of child {number}"
        placeholder="Child's name"
        value={edit @child.name}
        required
        autocomplete="off"
      />
    </div>
    <div>
      <select aria-label="Grade of child {number}" value={edit @child.grade} required>
        <option value="">"Grade…"</option>
        for grade in Grade.all { <option value={grade.name}>{grade.label}</option> }
      </select>
    </div>
    <button
      type="button"
      class="ghost icon"
      aria-label="Remove child {number}"
      disabled={not can_remove}
      on.click={on.remove()}
    >
      <Icon name={icons.x}/>
    </button>
  </div>
}

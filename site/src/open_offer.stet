// An open offer's deadline, and the buttons with which the registrar records its answer.
import calls
import icons { Icon }
import locale
import widgets/dialog
import widgets/menus
import widgets/toasts
import ../../share/answer { Answer }
import ../../share/calendar { school_day }
import ../../share/family { Family, names_and_grades }
import ../../src/answers
import ../../src/offers
import ./date_dialog { NewDateDialog }

var today = school_day(Clock.now())

// A screen that's left open overnight has to notice the deadlines that pass.
task follow_the_date {
  loop {
    await sleep(1m)
    @today = school_day(Clock.now())
  }
}

pub view Deadline(family: Family) {
  day = family.reply_by else return

  if family.is_overdue(@today) {
    <span class="badge danger deadline">"Was due {locale.date(day)}"</span>
  } else if day == @today {
    <span class="badge warning deadline">"Due today"</span>
  } else {
    <span class="badge deadline">"Due {locale.date(day)}"</span>
  }
}

table button_text(answer: Answer) -> Str {
  :accepted      => "Accepted"
  :declined      => "Declined"
  :waits_for_all => "Will wait for every place"
  :no_reply      => "No reply"
  :taken_back    => "Take the offer back"
}

table effect(answer: Answer) -> Str {
  :accepted              => "The family keeps what it was offered."
  :declined or :no_reply => "Every place in it is freed, and each child in it leaves the list."
  :waits_for_all         => "Every place in it is freed. The family keeps its position, as all or none."
  :taken_back            => "Every place in it is freed, and the family keeps its position."
}

pub view AnswerButtons(family: Family) {
  live decision = calls.deciding_on(family.version())
  live others = [Answer.waits_for_all, Answer.no_reply, Answer.taken_back].filter(
    it => it.refusal(family, @today) is none
  )
  var is_choosing_date = false

  action record(answer: Answer) {
    skip if running

    title = "{family.name}: {button_text(answer)}"
    detail = "The offer is for {names_and_grades(family.children_who(:offered))}. {effect(answer)}"
    if not await dialog.confirm(
      "{title}?",
      detail,
      accept: "Record it",
      is_destructive: answer.status is :declined,
    ) {
      return
    }

    await Server.answers.record(@decision.seen, answer)
    toasts.show("That's recorded.", kind: :success)
  }

  <div class="row">
    for answer in [Answer.accepted, Answer.declined] {
      <button aria-label="{button_text(answer)} by {family.name}" on.click={record(answer)}>
        {button_text(answer)}
      </button>
    }
    <menus.Menu class="ghost icon" aria-label="More for {family.name}">
      view label() { <Icon name={icons.ellipsis}/> }
      <menus.MenuItem on.click={@is_choosing_date = true}>"Move the deadline"</menus.MenuItem>
      for answer in @others {
        <menus.MenuItem on.click={record(answer)}>{button_text(answer)}</menus.MenuItem>
      }
    </menus.Menu>
  </div>
  if @is_choosing_date {
    <NewDateDialog
      noun="deadline"
      family_name={family.name}
      label="Answer by"
      name="reply_by"
      saved={family.reply_by else @today}
      on.submit={
        await Server.offers.move_deadline(@decision.seen, form)
        @is_choosing_date = false
      }
      on.close={@is_choosing_date = false}
    />
  }
}

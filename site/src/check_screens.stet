// Where the keeper records a candling or a hatch, or corrects one.
import calls
import locale
import router
import ../../share/fates { CheckKind }
import ../../src/checks
import ../../src/clutches { Detail }
import ../../src/history { Event }
import ./clock
import ./form_parts { FormButtons, NoteField, WhenField }
import ./layout { KeeperOnly }
import ./progress { schedule_of }
import ./tray { marked_fates, Marks, MarkingTray }

view RecordScreen(id: Text, kind: CheckKind) at "/clutches/{id}/record/{kind}" in KeeperOnly {
  live clutch = await Server.clutches.get(id)
  live decision = calls.deciding_on(@clutch.version)
  live day = schedule_of(@clutch.summary).day_on(clock.today)
  var marks: Marks = Map()

  <title>"Record a {kind.name}"</title>
  <hgroup>
    <h1>"Record a {kind.name}"</h1>
    <p>
      "{@clutch.summary.label} · {@clutch.summary.owner} · Day {@day} of {@clutch.summary.bird.days}"
    </p>
  </hgroup>
  <form
    class="card reading"
    on.submit={
      await Server.checks.record(
        @decision.seen,
        kind,
        marked_fates(@clutch.eggs, @marks, none),
        form,
      )
      router.push("/clutches/{id}")
    }
  >
    if @clutch.events.any(entry => entry.what is :failed(_, _)) {
      <p class="alert warning">
        "These eggs have been through a failure. Lost eggs are waived and infertile ones aren't, so if you can't tell which an egg is, mark it as lost."
      </p>
    }
    <MarkingTray eggs={@clutch.eggs} kind={kind} marks={edit @marks}/>
    <NoteField label="Note for the owner"/>
    <WhenField/>
    <FormButtons accept="Save the {kind.name}" on.cancel={router.push("/clutches/{id}")}/>
  </form>
}

view CorrectionScreen(id: Text, index: Int) at "/clutches/{id}/correct/{index}" in KeeperOnly {
  live clutch = await Server.clutches.get(id)
  live found = @clutch.events.first_where(entry => entry.what is :checked(at, _) and at == index)

  <title>"Correct a check"</title>
  if @found is some(entry) and entry.what is :checked(_, kind) {
    <hgroup>
      <h1>"Correct a {kind.name}"</h1>
      <p>"{@clutch.summary.label} · {locale.date_time(entry.at)}"</p>
    </hgroup>
    <CorrectionForm clutch={@clutch} index={index} kind={kind} entry={entry}/>
  } else {
    <p class="empty">"There's no such check. It may have been undone."</p>
  }
}

view CorrectionForm(clutch: Detail, index: Int, kind: CheckKind, entry: Event) {
  live decision = calls.deciding_on(clutch.version)
  var marks: Marks = Map()

  <form
    class="card reading"
    on.submit={
      await Server.checks.correct(
        @decision.seen,
        index,
        marked_fates(clutch.eggs, @marks, index),
        form,
      )
      router.push("/clutches/{clutch.version.id}")
    }
  >
    <MarkingTray eggs={clutch.eggs} kind={kind} correcting={index} marks={edit @marks}/>
    <NoteField label="Note for the owner" value={entry.note}/>
    <FormButtons
      accept="Save the correction"
      on.cancel={router.push("/clutches/{clutch.version.id}")}
    />
  </form>
}

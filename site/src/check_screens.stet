// Where the keeper records a candling or a hatch, or corrects one.
import calls
import drafts
import editing { Draft }
import form_state
import locale
import router
import ../../share/fates { CheckKind }
import ../../src/checks
import ../../src/clutches { Detail, Version }
import ../../src/incubation { Note }
import ./clock
import ./form_parts { Field }
import ./layout { KeeperOnly }
import ./owners { owner_label }
import ./progress { schedule_of }
import ./tray { Mark, marked_fates, MarkingTray, unchanged_marks }

view RecordScreen(id: Text, kind: CheckKind) at "/clutches/{id}/record/{kind}" in KeeperOnly {
  live clutch = await Server.clutches.get(id)
  live day = schedule_of(@clutch.summary).day_on(clock.today)

  <title>"Record a {kind.name}"</title>
  <hgroup>
    <h1>"Record a {kind.name}"</h1>
    <p>
      "{@clutch.summary.label} · {owner_label(@clutch.summary.owner)} · Day {@day} of {@clutch.summary.bird.days}"
    </p>
  </hgroup>
  <CheckForm clutch={@clutch} kind={kind} name="new check"/>
}

view CorrectionScreen(id: Text, index: Int) at "/clutches/{id}/correct/{index}" in KeeperOnly {
  live clutch = await Server.clutches.get(id)
  live found = @clutch.events.first_where(entry => entry.what is :checked(at, _) and at == index)

  <title>"Correct a check"</title>
  if @found is some(entry) and entry.what is :checked(_, kind) {
    <hgroup>
      <h1>"Correct a {kind.name}"</h1>
      <p>"{@clutch.summary.label} · {locale.date_time(entry.at)}"</p>
    </hgroup>

    // If this check is undone, another may get its index, but not its time.
    name = "check at {entry.at}"
    <CheckForm
      key={name}
      clutch={@clutch}
      kind={kind}
      name={name}
      correcting={index}
      note={entry.note}
    />
  } else {
    <p class="empty">"There's no such check. It may have been undone."</p>
  }
}

// `version` has no field. Since it follows the clutch, any change to that stops the next save once.
data Entry { version: Version, marks: List<Mark>, note: Note, earlier: Earlier? = none }
data Earlier { at: Moment }

// A full tray is a lot of taps, so the entry stays on the device, under `name`, until it's saved or
// canceled. `correcting` is the index of a saved check, and `note` is that check's.
view CheckForm(
  clutch: Detail,
  kind: CheckKind,
  name: Str,
  correcting: Int? = none,
  note: Str = "",
) {
  var draft = Draft.of(Entry { version: clutch.version, marks: unchanged_marks(clutch.eggs), note })

  fn save(change: calls.Edit<Entry>) {
    entry = form_state.typed(change)
    fates = marked_fates(clutch.eggs, entry.marks, correcting)

    // allow(unchecked-edit): Reading the Edit has stopped this save if the version changed.
    seen = calls.Seen.of(entry.version)
    if correcting is some(index) {
      await Server.checks.correct(seen, index, fates, entry.note)
    } else {
      await Server.checks.record(seen, kind, fates, entry.note, entry.earlier?.at)
    }
  }

  <form
    class="card reading"
    edits={edit @draft}
    key={name}
    on.submit={
      await save(form)
      form.reset()
      router.push("/clutches/{clutch.version.id}")
    }
  >
    if follows_failure(clutch, correcting) {
      <p class="alert warning">
        "These eggs have been through a failure. Lost eggs are waived and infertile ones aren't, so if you can't tell which an egg is, mark it as lost."
      </p>
    }
    <drafts.Autosave name={name}/>
    <MarkingTray eggs={clutch.eggs} kind={kind} correcting={correcting} marks={edit @draft.marks}/>
    <div>
      <label>"Note for the owner" <textarea rows="2" value={edit @draft.note}></textarea></label>
    </div>
    if correcting is none {
      <label>
        <input type="checkbox" role="switch" checked={edit @draft.earlier}/>"This happened earlier"
      </label>
      if @draft.earlier.is_on() {
        <Field label="When" type="datetime-local" value={edit @draft.earlier.at} required/>
      }
    }
    <footer>
      <button
        type="button"
        on.click={
          form.reset()
          router.push("/clutches/{clutch.version.id}")
        }
      >
        "Cancel"
      </button>
      <button class="primary">
        if correcting is none { "Save the {kind.name}" } else { "Save the correction" }
      </button>
    </footer>
  </form>
}

// The story is in order, with a failure before a check at the same time. A new check comes last.
fn follows_failure(clutch: Detail, correcting: Int?) -> Bool {
  for entry in clutch.events {
    if entry.what is :failed(_, _) { return true }
    if entry.what is :checked(index, _) and correcting == index { return false }
  }

  false
}

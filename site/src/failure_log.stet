// Recording an incubator's failure, and what came of each one.
import locale
import widgets/dialog
import ../../src/failures { Affected, LoggedFailure }
import ../../src/incubators { Incubator }
import ./form_parts { FormButtons, FormDialog, NoteField, WhenField }
import ./owners { owner_label }

pub view FailureDialog(incubator: Incubator, on.close) {
  <FormDialog heading="{incubator.details.name} failed" on.close={on.close()}>
    <form
      on.submit={
        _ = await Server.failures.record(incubator.id, form)
        on.close()
      }
    >
      <p>
        "Any egg that was developing in it, and is found lost afterward, has its fee waived. "
        <strong>
          "If you've already recorded losses or moved eggs, give the time when it began."
        </strong>
      </p>
      <p>
        "If more eggs went in while it was still broken, record another failure for them, at the time when they went in."
      </p>
      <NoteField label="What happened, for the owners to read"/>
      <WhenField/>
      <FormButtons accept="Record the failure" on.cancel={on.close()}/>
    </form>
  </FormDialog>
}

pub view FailureLog(logged: List<LoggedFailure>) {
  <section>
    <h2>"Failures"</h2>
    if logged.is_empty() { <p class="empty">"Nothing has failed so far."</p> }
    <ul class="list">
      for failure in logged { <FailureRow failure={failure}/> }
    </ul>
  </section>
}

view FailureRow(failure: LoggedFailure) {
  live heading = "{failure.incubator}, {locale.date_time(failure.at)}"

  <li>
    <div class="failure">
      <strong>{@heading}</strong>
      if not failure.note.is_blank() { <blockquote>{failure.note}</blockquote> }
      if failure.affected.is_empty() {
        <p class="muted">"No eggs were developing in it at that time."</p>
      }
      for clutch in failure.affected { <AffectedClutch clutch={clutch}/> }
    </div>
    <button
      class="ghost"
      aria-label="Remove {@heading}"
      on.click={
        detail = "Its waivers will come off every bill that hasn't been accepted."
        if await dialog.confirm(
          "Remove this failure?",
          detail,
          accept: "Remove it",
          is_destructive: true,
        ) {
          await Server.failures.remove(failure.id)
        }
      }
    >
      "Remove"
    </button>
  </li>
}

view AffectedClutch(clutch: Affected) {
  <p class="muted affected">
    <a href="/clutches/{clutch.id}">{clutch.label}</a>
    " · {owner_label(clutch.owner)}: {clutch.caught} developing then, {clutch.lost} lost since"
  </p>
  if clutch.not_waived > 0 {
    <p class="warning">
      "{owner_label(clutch.owner)} had already accepted the bill, so it still charges for {clutch.not_waived} of those."
    </p>
  }
}

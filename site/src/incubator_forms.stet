// The dialogs that add an incubator and edit one.
import editing { Draft }
import ../../src/incubators { Details, Incubator }
import ./form_parts { FormButtons, Field, FormDialog }

pub view NewIncubatorDialog(on.close) {
  var draft = Draft<Details>.blank()

  <FormDialog heading="New incubator" on.close={on.close()}>
    <form
      edits={edit @draft}
      key={1}
      on.submit={
        _ = await Server.incubators.add(form)
        on.close()
      }
    >
      <IncubatorFields details={edit @draft}/>
      <FormButtons accept="Add" on.cancel={on.close()}/>
    </form>
  </FormDialog>
}

pub view IncubatorEditor(incubator: Incubator, on.close) {
  var draft = Draft.of(incubator.details)

  <FormDialog heading="Edit incubator" on.close={on.close()}>
    <form
      edits={edit @draft}
      key={incubator.id}
      on.submit={
        await Server.incubators.update(incubator.id, form)
        on.close()
      }
    >
      <IncubatorFields details={edit @draft}/>
      <label><input type="checkbox" role="switch" checked={edit @draft.is_in_use}/>"In use"</label>
      <FormButtons accept="Save" on.cancel={on.close()}/>
    </form>
  </FormDialog>
}

view IncubatorFields(edit details: Draft<Details>) {
  <Field label="Name" value={edit @details.name} required autofocus/>
  <Field label="Eggs it holds" inputmode="numeric" value={edit @details.capacity} required/>
}

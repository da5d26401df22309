// The dialogs that add a kind of puzzle and edit one.
import editing { Draft }
import ../../src/kinds { KindDetails }
import ./forms { Field, FormButtons, FormDialog }

const reserve_hint = "It's running low when a difficulty has fewer fresh puzzles than this."

pub view NewKindDialog(on.close) {
  <FormDialog title="A new kind of puzzle" on.close={on.close()}>
    <form
      on.submit={
        _ = await Server.kinds.add(form)
        await on.close()
      }
    >
      <Field label="Name" name="name" placeholder="Slitherlink" required autofocus/>
      <Field
        label="Reserve"
        hint={reserve_hint}
        name="reserve"
        inputmode="numeric"
        value="10"
        required
      />
      <FormButtons submit="Add kind" on.cancel={on.close()}/>
    </form>
  </FormDialog>
}

pub view EditKindDialog(id: Text, details: KindDetails, on.close) {
  var draft = Draft.of(details)

  <FormDialog title="Edit this kind" on.close={on.close()}>
    <form
      edits={edit @draft}
      key={id}
      on.submit={
        await Server.kinds.update(id, form)
        await on.close()
      }
    >
      <Field label="Name" value={edit @draft.name} required autofocus/>
      <Field
        label="Reserve"
        hint={reserve_hint}
        inputmode="numeric"
        value={edit @draft.reserve}
        required
      />
      <FormButtons submit="Save" on.cancel={on.close()}/>
    </form>
  </FormDialog>
}

// The dialogs that add a kind of puzzle and edit one.
import ../../src/kinds
import ./forms { Field, FormButtons, FormDialog }

const reserve_hint = "It's running low when a difficulty has fewer fresh puzzles than this."

pub view NewKindDialog(on.close) {
  <FormDialog title="A new kind of puzzle" on.close={on.close()}>
    <form
      on.submit={
        _ = await Server.kinds.add(form)
        await on.close()
      }
    >
      <Field label="Name" name="name" placeholder="Slitherlink" required autofocus/>
      <Field
        label="Reserve"
        hint={reserve_hint}
        name="reserve"
        inputmode="numeric"
        value="10"
        required
      />
      <FormButtons submit="Add kind" on.cancel={on.close()}/>
    </form>
  </FormDialog>
}

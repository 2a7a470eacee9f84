import /share/orders { Explanation }
import ./layout { FormButtons, FormDialog }

// A button for a decision that someone else will want to understand, so it first asks why.
pub view ExplainedButton(
  label: Str,
  title: Str,
  on.explain: Explanation,
  children: view(),
  ...button,
) {
  var is_asking = false

  fn submit(why: Explanation) {
    await on.explain(why)
    @is_asking = false
  }

  <button on.click={@is_asking = true} ...>{label}</button>
  if @is_asking {
    <FormDialog title={title} on.close={@is_asking = false}>
      <form on.submit={await submit(form)}>
        <p class="muted">children()</p>
        <div><label>"Why" <textarea name="why" required autofocus></textarea></label></div>
        <FormButtons submit="{label} it" on.cancel={@is_asking = false}/>
      </form>
    </FormDialog>
  }
}

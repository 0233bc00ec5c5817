// The prices, which everyone can read and a keeper can change.
import editing { Draft }
import widgets/toasts
import ../../src/account
import ../../src/terms { Terms }
import ./form_parts { Field }
import ./layout { Shell }
import ./wording { dollars }

view PricesScreen() at "/prices" in Shell {
  live current = await Server.terms.current()
  live is_keeper = await Server.account.is_keeper()

  <title>"Prices"</title>
  <h1>"Prices"</h1>
  <div class="columns" class.reading={not @is_keeper}>
    if @is_keeper { <TermsForm saved={@current}/> }
    <TermsCard current={@current}/>
  </div>
}

view TermsForm(saved: Terms) {
  var draft = Draft.of(saved)

  <form
    class="card wide"
    edits={edit @draft}
    key={1}
    on.submit={
      await Server.terms.update(form)
      toasts.show("The prices have been saved.", kind: :success)
    }
  >
    <div class="pair">
      <Field
        label="Dollars per egg"
        inputmode="decimal"
        value={edit @draft.prices.per_egg}
        required
      />
      <Field
        label="Dollars per chick"
        inputmode="decimal"
        value={edit @draft.prices.per_chick}
        required
      />
    </div>
    <label>
      "How to bring eggs and pay"
      <textarea rows="3" value={edit @draft.notice}></textarea>
    </label>
    <p class="muted">
      "Anyone who makes an account can read this. Requests and clutches that are already here keep their prices."
    </p>
    <footer><button class="primary">"Save prices"</button></footer>
  </form>
}

pub view TermsCard(current: Terms) {
  <aside class="card stack terms">
    <h2>"What it costs"</h2>
    <dl class="lines">
      <div><dt>"Each egg that's set"</dt><dd>{dollars(current.prices.per_egg)}</dd></div>
      <div><dt>"Each chick that hatches"</dt><dd>{dollars(current.prices.per_chick)}</dd></div>
    </dl>
    <p class="muted">
      "If an incubator fails, there's no fee for an egg that was developing in it and is then lost. Infertile eggs are always charged for."
    </p>
    if not current.notice.is_blank() { <blockquote>{current.notice}</blockquote> }
  </aside>
}

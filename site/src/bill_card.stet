// A clutch's bill, line by line, with the buttons that accept it and mark it as paid.
import calls
import locale
import widgets/dialog
import ../../share/money { Bill, Stage }
import ../../src/bills
import ../../src/clutches { Detail }
import ./owners { owner_label }
import ./wording { dollars }

pub view BillCard(clutch: Detail, how_to_pay: Str) {
  live stage = clutch.summary.stage

  <div class="card stack bill">
    <div class="row">
      <h2>
        if @stage is :incubating { "Bill so far" } else { "Bill" }
      </h2>
      if @stage is not :incubating { <span class="end"><StageBadge stage={@stage}/></span> }
    </div>
    <BillLines bill={clutch.summary.bill}/>
    <p class="muted standing">{standing(clutch)}</p>
    <MissedWaivers clutch={clutch}/>
    if clutch.may_accept {
      <AcceptButton id={clutch.version.id} bill={clutch.summary.bill}/>
    }
    if clutch.may_mark_paid {
      <PaymentButton id={clutch.version.id} is_paid={@stage is :paid}/>
    } else if @stage is :accepted and not how_to_pay.is_blank() {
      <blockquote>{how_to_pay}</blockquote>
    }
  </div>
}

view BillLines(bill: Bill) {
  <dl class="lines">
    <div>
      <dt>"{bill.eggs.with_noun("egg", "eggs")} × {dollars(bill.prices.per_egg)}"</dt>
      <dd>{dollars(bill.egg_fees())}</dd>
    </div>
    <div>
      <dt>"{bill.chicks.with_noun("chick", "chicks")} × {dollars(bill.prices.per_chick)}"</dt>
      <dd>{dollars(bill.chick_fees())}</dd>
    </div>
    if bill.waived > 0 {
      <div class="success">
        <dt>"{bill.waived.with_noun("egg", "eggs")} lost after a failure"</dt>
        <dd>"−{dollars(bill.waived_fees())}"</dd>
      </div>
    }
    <div class="total"><dt>"Total"</dt><dd>{dollars(bill.total())}</dd></div>
  </dl>
}

// A failure that's recorded after a bill is accepted can't lower it.
view MissedWaivers(clutch: Detail) {
  live amount = clutch.summary.bill.prices.per_egg * clutch.missed_waivers
  live fees = clutch.missed_waivers.with_noun("fee", "fees")

  if @amount > 0 {
    <p class="alert warning missed">
      "Failures recorded since this bill was accepted would have waived {@fees}, {dollars(@amount)} in all. "
      if clutch.may_mark_paid {
        "Its owner is told that they can settle that with you."
      } else {
        "You can settle that with the keeper."
      }
    </p>
  }
}

fn standing(clutch: Detail) -> Text {
  if clutch.paid_at is some(at) { return "Marked as paid on {locale.moment_date(at)}." }
  if clutch.accepted_at is some(at) {
    return "Accepted on {locale.moment_date(at)}, so it can't change."
  }

  if clutch.may_accept { return "Once you accept this bill, it can't change." }
  if clutch.summary.stage is :billed {
    return "Waiting for {owner_label(clutch.summary.owner)} to accept it."
  }

  "It will be ready to accept when the hatch is over."
}

view AcceptButton(id: Str, bill: Bill) {
  live decision = calls.deciding_on(bill)

  <button
    class="primary"
    on.click={
      detail = "If something looks wrong, talk to the keeper first. Nobody can change it afterward."
      if await dialog.confirm(
        "Accept this bill for {dollars(bill.total())}?",
        detail,
        accept: "Accept",
      ) {
        await Server.bills.accept(id, @decision.seen)
      }
    }
  >
    "Accept the bill"
  </button>
}

view PaymentButton(id: Str, is_paid: Bool) {
  if is_paid {
    <button on.click={await Server.bills.set_paid(id, false)}>"Mark as unpaid"</button>
  } else {
    <button class="primary" on.click={await Server.bills.set_paid(id, true)}>"Mark as paid"</button>
  }
}

pub view StageBadge(stage: Stage) {
  <span
    class="badge"
    class.primary={stage is :billed}
    class.warning={stage is :accepted}
    class.success={stage is :paid}
  >
    {stage.label}
  </span>
}

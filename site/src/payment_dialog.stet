// Recording a payment.
import calls
import editing { Draft }
import widgets/dialog { Dialog }
import ../../share/money { Dollars, dollars }
import ../../share/paying { Method, PaidAmount }
import ../../src/billing { Bill }
import ../../src/collecting { Balance, Tender }
import ./layout { Field, FormButtons }

// Some bills that a payment could be for, and whose they are.
pub data Choice { walkers: Text, balance: Balance }

pub fn one_bill(walker: Str, bill: Bill) -> Choice {
  Choice { walkers: walker, balance: Balance { bills: :one(bill.pledge_id), left: [bill.left] } }
}

fn Choice.in_full(self) -> PaidAmount? { PaidAmount.of(Dollars.units(@balance.left.sum())) }

// It starts with the `first` choice of bills, and offers the `wider` one if there is one.
// `bill_count` is how many the sponsor has in all.
pub view PaymentDialog(
  sponsor: Str,
  bill_count: Int,
  first: Choice,
  wider: Choice? = none,
  on.close,
) {
  var is_wider = false
  live second = wider else first
  live chosen = if @is_wider { @second } else { first }
  live left = @chosen.balance.left.sum()

  // Each has its own, so that choosing isn't taken for a change by someone else.
  live on_first = calls.deciding_on(first.balance)
  live on_second = calls.deciding_on(@second.balance)

  var draft = Draft<Tender>.blank().preset((edit new) => {
    if first.in_full() is some(amount) { new.amount.set(amount) }
    new.method.set(:cash)
    new.is_gift_meant.set(false)
  })

  live gift = (@draft.amount.value()?.units else 0) - @left

  // A tick is for the gift that was showing.
  task untick {
    restart on @gift

    @draft.is_gift_meant.set(false)
  }

  // An amount that the person has typed stays.
  fn choose(wants_wider: Bool) {
    is_in_full = @draft.amount.value() == @chosen.in_full()
    @is_wider = wants_wider
    if is_in_full and @chosen.in_full() is some(amount) { @draft.amount.set(amount) }
  }

  <Dialog aria-label="New payment" on.close={on.close()}>
    <form
      edits={edit @draft}
      key={first.balance.bills}
      on.submit={
        seen = if @is_wider { @on_second.seen } else { @on_first.seen }
        _ = await Server.collecting.record(seen, form)
        await on.close()
      }
    >
      <h2>"Record a payment from {sponsor}"</h2>
      if wider is not none {
        <fieldset class="row" aria-label="Bills">
          <label>
            <input type="radio" checked={not @is_wider} on.change={choose(false)}/>
            "{first.walkers} alone"
          </label>
          <label>
            <input type="radio" checked={@is_wider} on.change={choose(true)}/>
            "{@second.walkers} together"
          </label>
        </fieldset>
      }
      <Field
        label="Amount ($)"
        hint="{dollars(@left)} is left to pay for {@chosen.walkers}."
        inputmode="decimal"
        value={edit @draft.amount}
        autofocus
        required
      />
      if @gift > 0 and @left > 0 {
        <p class="alert warning" role="status">
          "That's {dollars(@gift)} more than is left, which will be a gift to the school."
        </p>
        if @chosen.balance.left.size < bill_count {
          <p role="status">
            "The gift won't pay {sponsor}'s other bills. An organizer can record one payment for them all."
          </p>
          <div>
            <label>
              <input type="checkbox" checked={edit @draft.is_gift_meant}/>
              "The extra is meant as a gift"
            </label>
          </div>
        }
      }
      <fieldset class="row" aria-label="Method">
        for method in Method.all {
          <label>
            <input type="radio" value={method.name} checked={edit @draft.method}/> {method.label()}
          </label>
        }
      </fieldset>
      <Field label="Note, if any" value={edit @draft.note} autocomplete="off"/>
      <FormButtons submit="Save payment" on.cancel={on.close()}/>
    </form>
  </Dialog>
}

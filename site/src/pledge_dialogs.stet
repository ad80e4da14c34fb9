// Entering a promise, and correcting or removing one.
import calls
import editing { Draft }
import text_search
import widgets/combobox { Combobox }
import widgets/dialog { Dialog }
import widgets/toasts
import ../../share/terms { Terms }
import ../../src/books { Book }
import ../../src/pledges { Details, Written }
import ./layout { Field, FormButtons }

pub view NewPledgeDialog(book: Book, on.close) {
  var draft = Draft<Details>.blank()
    .preset((edit new) => new.terms.set(:per_lap(terms.PerLap { rate: 1.00 })))
  live known = Server.pledges.family_sponsors(book.walker_id)
  live matches = (@known else []).filter(it => text_search.contains(it.name, @draft.name.text()))

  <Dialog aria-label="New promise" on.close={on.close()}>
    <form
      edits={edit @draft}
      key={book.walker_id}
      on.submit={
        _ = await Server.pledges.add(book.walker_id, form)
        toasts.show("Promise added", kind: :success)
        await on.close()
      }
    >
      <h2>"Who's sponsoring {book.profile.name}?"</h2>
      <div>
        <label>
          "Sponsor's name"
          // Picking one of the family's other sponsors fills in the rest.
          <Combobox
            aria-label="Sponsor's name"
            text={@draft.name.text()}
            options={@matches}
            no_options=""
            form-part={edit @draft.name}
            on.input={editing.enter(edit @draft.name, value)}
            on.pick={@draft.set(value)}
            autofocus
          >
            view row(sponsor) {
              <span class="two-lines">{sponsor.name}<small>{sponsor.contact}</small></span>
            }
          </Combobox>
        </label>
      </div>
      <PledgeFields details={edit @draft}/>
      <FormButtons submit="Add promise" on.cancel={on.close()}/>
    </form>
  </Dialog>
}

pub view EditPledgeDialog(pledge: Written, on.close) {
  var draft = Draft.of(pledge.details)
  live decision = calls.deciding_on(pledge)

  action remove() {
    skip if running

    question = "Remove {pledge.details.name}'s promise?"
    if await dialog.confirm(question, accept: "Remove", is_destructive: true) {
      await Server.pledges.remove(@decision.seen)
    }
  }

  <Dialog aria-label="Edit promise" on.close={on.close()}>
    <form
      edits={edit @draft}
      key={pledge.id}
      on.submit={
        await Server.pledges.update(pledge.id, form)
        await on.close()
      }
    >
      <h2>"{pledge.details.name}'s promise"</h2>
      <Field label="Sponsor's name" value={edit @draft.name} required/>
      <PledgeFields details={edit @draft}/>
      <FormButtons submit="Save" on.cancel={on.close()}>
        <button type="button" class="ghost danger" on.click={remove()}>"Remove promise"</button>
      </FormButtons>
    </form>
  </Dialog>
}

view PledgeFields(edit details: Draft<Details>) {
  <Field
    label="Their email or phone"
    hint="Use the same email or phone that they gave their other walkers, so that one cap covers them all."
    value={edit @details.contact}
    autocomplete="off"
    required
  />
  <fieldset class="row" aria-label="Kind of promise">
    <label>
      <input type="radio" value="per_lap" checked={edit @details.terms}/> "So much a lap"
    </label>
    <label><input type="radio" value="flat" checked={edit @details.terms}/> "A flat sum"</label>
  </fieldset>
  if @details.terms.flat.is_on() {
    <Field label="Amount ($)" inputmode="decimal" value={edit @details.terms.flat} required/>
  } else {
    <div>
      <div class="field-pair">
        <Field
          label="For each lap ($)"
          inputmode="decimal"
          value={edit @details.terms.per_lap.rate}
          required
        />
        <Field label="Cap ($), if any" inputmode="decimal" value={edit @details.terms.per_lap.cap}/>
      </div>
      <small class="hint">
        "A cap is the most they'll give in all, to every child they sponsor."
      </small>
    </div>
  }
}

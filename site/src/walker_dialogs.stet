// Adding a walker, and editing or removing one.
import calls
import editing { Draft }
import router
import widgets/dialog { Dialog }
import ../../src/books { Book }
import ../../src/walkers { Profile, Removal }
import ./layout { Field, FormButtons }

pub view NewWalkerDialog(needs_code: Bool, on.close) {
  var draft = Draft<Profile>.blank()

  <Dialog aria-label="New walker" on.close={on.close()}>
    <form
      edits={edit @draft}
      key={1}
      on.submit={
        id = await Server.walkers.add(form)
        router.push("/walkers/{id}")
      }
    >
      <h2>"Who's walking?"</h2>
      <ProfileFields profile={edit @draft}/>
      if needs_code {
        <Field
          label="School code"
          hint="It's on the flyer that the school sent home."
          name="school_code"
          autocomplete="off"
          autocapitalize="characters"
          spellcheck="false"
        />
      }
      <FormButtons submit="Add walker" on.cancel={on.close()}/>
    </form>
  </Dialog>
}

pub view EditWalkerDialog(book: Book, on.close) {
  var draft = Draft.of(book.profile)
  live decision = calls.deciding_on(Removal {
    profile: book.profile,
    counted: book.counted,
    pledges: book.lines.map(line => line.pledge),
  })

  action remove() {
    skip if running

    detail = "Their {book.lines.size.with_noun("promise", "promises")} will be removed too."
    if await dialog.confirm(
      "Remove {book.profile.name}?",
      detail: detail,
      accept: "Remove",
      is_destructive: true,
    ) {
      await Server.walkers.remove(book.walker_id, @decision.seen)
      router.replace("/")
    }
  }

  <Dialog aria-label="Walker's details" on.close={on.close()}>
    <form
      edits={edit @draft}
      key={book.walker_id}
      on.submit={
        await Server.walkers.update(book.walker_id, form)
        await on.close()
      }
    >
      <h2>"Edit {book.profile.name}"</h2>
      <ProfileFields profile={edit @draft}/>
      <FormButtons submit="Save" on.cancel={on.close()}>
        <button type="button" class="ghost danger" on.click={remove()}>"Remove walker"</button>
      </FormButtons>
    </form>
  </Dialog>
}

view ProfileFields(edit profile: Draft<Profile>) {
  <Field
    label="Walker's name"
    hint="First and last, so that the marshal can find them."
    value={edit @profile.name}
    required
    autofocus
  />
  <div class="field-pair">
    <Field label="Class" placeholder="3B" value={edit @profile.class_name} required/>
    <Field label="Lap goal" inputmode="numeric" value={edit @profile.lap_goal} required/>
  </div>
}

// The organizer's list of every payment, and of who has the money.
import calls
import locale
import extra/data_table { DataTable, column }
import ../../share/money { dollars }
import ../../src/payments { Receipt }
import ../../src/treasury { Holder, Listing }
import ./bills { VoidButton }
import ./layout { Shell }
import ./paging
import ./wording { first_three_names_text }

view PaymentsScreen() at "/payments" in Shell {
  live overview = await Server.treasury.overview()

  <title>"Payments"</title>
  <hgroup>
    <h1>"Payments"</h1>
    <p>"A payment is with the family that recorded it, until an organizer receives it."</p>
  </hgroup>
  <dl class="stats">
    <div>
      <dt>"Received"</dt>
      <dd>{dollars(@overview.received.sum(it => it.total))}</dd>
      for takings in @overview.received key takings.method {
        <dd class="by-method">"{takings.method.label()}: {dollars(takings.total)}"</dd>
      }
    </div>
    <div>
      <dt>"With families"</dt><dd>{dollars(@overview.holders.sum(it => it.holding.total))}</dd>
    </div>
    <div>
      <dt>"Gifts"</dt><dd>{dollars(@overview.gifts)}</dd><dd>"Included in the other two"</dd>
    </div>
  </dl>
  <section class="holders">
    <h2>"To be handed in"</h2>
    <Holders holders={@overview.holders}/>
  </section>
  <section class="listings">
    <h2>"Every payment"</h2>
    <Listings listings={@overview.payments}/>
  </section>
}

view Holders(holders: List<Holder>) {
  live columns = [
    column("name", "Family", cell_class: "wrap"),
    column("holding.count", "Payments"),
    column("holding.total", "Holds", cell_class: "card-top"),
    data_table.actions_column("Receive", width: 160),
  ]
  live table = data_table.table(holders, it => it.holding.family_id, @columns, default_sort: "name")

  <data_table.Table table={@table} label="To be handed in" empty="No family is holding any money.">
    view cell(holder, field) {
      match field {
        "name" => <span class="two-lines">
          <b>{holder.name}</b><small>{first_three_names_text(holder.walkers)}</small>
        </span>
        "holding.count" => "{holder.holding.count.with_commas()}"
        "holding.total" => <strong>{dollars(holder.holding.total)}</strong>
        else => <div class="row-buttons screen-only"><ReceiveAllButton holder={holder}/></div>
      }
    }
  </data_table.Table>
  if paging.is_needed(@table) { <data_table.Footer table={@table}/> }
}

view ReceiveAllButton(holder: Holder) {
  live decision = calls.deciding_on(holder.holding)

  <button
    aria-label="Receive all: {holder.name}"
    on.click={await Server.treasury.receive_all(@decision.seen)}
  >
    "Receive all"
  </button>
}

view Listings(listings: List<Listing>) {
  live columns = [
    column("receipt.sponsor", "Sponsor", cell_class: "wrap", also_shows: ["receipt.contact"]),
    column("receipt.amount", "Amount", cell_class: "card-top", searchable: false),
    column("receipt.gift", "Gift", searchable: false),
    column("method", "Method", filter: true, cell_class: "wrap", also_shows: ["receipt.note"]),
    column("at", "Recorded", also_shows: ["recorder"]),
    column("receipt.status.custody", "Status", filter: true, also_shows: ["holder"]),
    data_table.actions_column("Receive or void", width: 160),
  ]
  live table = data_table.table(listings, it => it.receipt.status.id, @columns)

  <DataTable table={@table} label="Every payment" empty="No payments have been recorded yet.">
    view cell(listing, field) {
      receipt = listing.receipt
      match field {
        "receipt.sponsor" => <span class="two-lines">
          <b>{receipt.sponsor}</b><small>{receipt.contact}</small>
        </span>
        "receipt.amount" if listing.voided is not none => <del>{dollars(receipt.amount)}</del>
        "receipt.amount" => <strong>{dollars(receipt.amount)}</strong>
        "receipt.gift" => <span class.muted={receipt.gift == 0}>{dollars(receipt.gift)}</span>
        "method" => <span class="two-lines">
          <span>{listing.method.label()}</span><small>{receipt.note else ""}</small>
        </span>
        "at" => <Signed words={listing.recorder else ""} at={listing.at}/>
        "receipt.status.custody" => <Whereabouts listing={listing}/>
        else => <div class="row-buttons screen-only">
          if receipt.status.custody is :held { <ReceiveButton receipt={receipt}/> }
          if receipt.may_void { <VoidButton receipt={receipt} name={receipt.sponsor}/> }
        </div>
      }
    }
  </DataTable>
}

view Whereabouts(listing: Listing) {
  <div>
    if listing.holder is some(name) { <span class="badge warning">"With {name}"</span> }
    if listing.voided is some(by) { <Signed words="Voided by {by.name}" at={by.at}/> }
    if listing.received is some(by) { <Signed words="Received by {by.name}" at={by.at}/> }
  </div>
}

view Signed(words: Str, at: Moment) {
  <span class="two-lines"><span>{words}</span><small>{locale.date_time(at)}</small></span>
}

view ReceiveButton(receipt: Receipt) {
  live decision = calls.deciding_on(receipt.status)

  <button
    class="small"
    aria-label="Receive {dollars(receipt.amount)}: {receipt.sponsor}"
    on.click={await Server.treasury.receive(@decision.seen)}
  >
    "Receive"
  </button>
}

// The organizer's list of sponsors, and each one's statement.
import icons { Icon }
import extra/data_table { DataTable, FilterOption, Query, column }
import ../../share/money { dollars }
import ../../src/billing { BillStanding }
import ../../src/collecting { Balance }
import ../../src/sponsors { Doubt, Portion, SponsorStanding, Statement, Summary }
import ./bills { Credits, PayButton, StandingBadge }
import ./layout { Shell }
import ./paging
import ./payment_dialog { Choice, PaymentDialog, one_bill }
import ./sums

table label_of(doubt: Doubt) -> Str {
  :caps_differ  => "Caps differ"
  :listed_twice => "Listed twice?"
  :uneven_split => "Uneven split?"
}

table filter_label_of(standing: SponsorStanding) -> Str {
  :waiting      => "Waiting"
  :due          => "Due"
  :collected    => "Collected"
  :nothing_owed => "Nothing owed"
}

// A sponsor has the badge that a bill would.
table badge_of(standing: SponsorStanding) -> BillStanding {
  :waiting      => :waiting
  :due          => :due
  :collected    => :collected
  :nothing_owed => :nothing_owed
}

view SponsorsScreen() at "/sponsors" in Shell {
  live everyone = await Server.sponsors.list()
  live standings =
    SponsorStanding.all.map(it => FilterOption { value: it.name, label: filter_label_of(it) })
  live doubts = Doubt.all.map(it => FilterOption { value: it.name, label: label_of(it) })
  live columns = [
    column("name", "Sponsor", also_shows: ["contact"]),
    column("walkers", "Walkers", cell_class: "wide-only"),
    column("cap", "Cap", cell_class: "wide-only", searchable: false),
    column("owed", "Owes", searchable: false),
    column("collected", "Collected", searchable: false),
    column("standing", "Status", options: @standings),
    column("doubts", "To check", options: @doubts, cell_class: "card-top"),
  ]
  live table = data_table.table(@everyone, it => it.sponsor_key, @columns, default_sort: "name")

  <title>"Sponsors"</title>
  <hgroup>
    <h1>"Sponsors"</h1>
    <p>
      "If someone is listed twice, give their promises the same email or phone to put them under one cap."
    </p>
  </hgroup>
  <DataTable table={@table} label="Sponsors" empty="No promises have been entered yet.">
    view cell(sponsor, field) {
      match field {
        "name" => <span class="two-lines">
          <a class="row-link" href="/sponsors/{sponsor.sponsor_key}">{sponsor.name}</a>
          <small>{sponsor.contact}</small>
        </span>
        "walkers" => "{sponsor.walkers}"
        "cap" => "{cap_text(sponsor)}"
        "owed" => <strong>{dollars(sponsor.owed)}</strong>
        "collected" => "{dollars(sponsor.collected)}"
        "standing" => <StandingBadge
          standing={badge_of(sponsor.standing)}
          unconfirmed={sponsor.unconfirmed}
        />
        else => <span class="row">
          for doubt in sponsor.doubts key doubt {
            <span class="badge danger">{label_of(doubt)}</span>
          }
        </span>
      }
    }
  </DataTable>
}

fn cap_text(sponsor: Summary) -> Text { sponsor.cap.map(cap => dollars(cap)) else "None" }

view StatementScreen(sponsor_key: Text) at "/sponsors/{sponsor_key}" in Shell {
  live statement = await Server.sponsors.statement(sponsor_key)
  live sponsor = @statement.summary
  live to_collect = sums.to_collect(@statement.portions.map(it => it.bill))
  var is_paying = false

  <title>{@sponsor.name}</title>
  <header>
    <hgroup><h1>{@sponsor.name}</h1><p>{@sponsor.contact}</p></hgroup>
    <button class="screen-only" on.click={Window.print()}>
      <Icon name={icons.printer}/>"Print"
    </button>
    if @sponsor.standing is :due and @sponsor.walkers > 1 {
      <button class="primary screen-only" on.click={@is_paying = true}>
        "Record payment for all"
      </button>
    }
  </header>
  <dl class="stats">
    <div><dt>"Earned"</dt><dd>{dollars(@sponsor.earned)}</dd></div>
    <div><dt>"Cap"</dt><dd>{cap_text(@sponsor)}</dd></div>
    <div>
      <dt>
        if @sponsor.unconfirmed > 0 { "Expected to owe" } else { "Owes" }
      </dt>
      <dd>{dollars(@sponsor.owed)}</dd>
    </div>
    <div><dt>"Collected"</dt><dd>{dollars(@sponsor.collected)}</dd></div>
    <div><dt>"To collect"</dt><dd>{dollars(@to_collect)}</dd></div>
  </dl>
  if @sponsor.doubts.has(:caps_differ) {
    <p class="alert warning">
      "These promises disagree about the cap, so the lowest holds. To correct one, open its walker."
    </p>
  }
  if @sponsor.doubts.has(:uneven_split) {
    <p class="alert warning">
      "The cap is divided between families, and these promises aren't all at one rate a lap, so a larger one takes from the other walkers. Check them with the sponsor. To correct one, open its walker."
    </p>
  }
  <Portions portions={@statement.portions}/>
  if @is_paying {
    <PaymentDialog
      sponsor={@sponsor.name}
      bill_count={@sponsor.walkers}
      first={all_bills(@statement)}
      on.close={@is_paying = false}
    />
  }
}

fn all_bills(statement: Statement) -> Choice {
  left = statement.portions.map(it => it.bill.left)
  Choice {
    walkers: left.size.with_noun("walker", "walkers"),
    balance: Balance { bills: :all(statement.summary.sponsor_key), left },
  }
}

view Portions(portions: List<Portion>) {
  live columns = [
    column("walker", "Walker"),
    column("promise", "Promise", cell_class: "wrap", has_data: false),
    column("laps", "Laps"),
    column("earned", "Earned"),
    column("share", "Share", numeric: true, has_data: false),
    column("status", "Status", has_data: false),
    data_table.actions_column("Collect", width: 176),
  ]
  live table = data_table.table(portions, it => it.walker_id, @columns)
  live is_paged = paging.is_needed(@table)
  live one_page = Query { sort: @table.shown_query.sort, page_size: portions.size }
  live whole = data_table.table(portions, it => it.walker_id, @columns, @one_page)
  var paying_id: Text? = none

  <div class="stack" class.screen-only={@is_paged}>
    <PortionTable table={@table} on.pay={@paying_id = value}/>
    if @is_paged { <data_table.Footer table={@table}/> }
  </div>

  // This is drawn ahead of time, since the browser's own Print doesn't wait for the page.
  if @is_paged {
    <div class="print-only"><PortionTable table={@whole}/></div>
  }
  if portions.first_where(it => it.bill.pledge_id == @paying_id) is some(portion) {
    <PaymentDialog
      key={portion.bill.pledge_id}
      sponsor={portion.known_as}
      bill_count={portions.size}
      first={one_bill(portion.walker, portion.bill)}
      on.close={@paying_id = none}
    />
  }
}

view PortionTable(table: data_table.table<Portion>, on.pay: Text) {
  live unconfirmed = table.records.count(it => not it.is_confirmed)

  <data_table.Table table={table} label="Their walkers">
    view cell(portion, field) {
      match field {
        "walker" => <a href="/walkers/{portion.walker_id}?show=promises">{portion.walker}</a>
        "promise" => <span class="two-lines">
          <span>{portion.terms.describe()}</span><small>"as {portion.known_as}"</small>
        </span>
        "laps" if portion.is_confirmed => "{portion.laps}"
        "laps" => <span class="muted">"about {portion.laps}"</span>
        "earned" => "{dollars(portion.earned)}"
        "share" => <strong>{dollars(portion.bill.amount)}</strong>
        "status" => <div>
          <StandingBadge standing={portion.bill.standing} unconfirmed={@unconfirmed}/>
          <Credits bill={portion.bill} credits={portion.credits} name={portion.walker}/>
        </div>
        else => <div class="row-buttons screen-only">
          <PayButton
            bill={portion.bill}
            name={portion.walker}
            on.click={on.pay(portion.bill.pledge_id)}
          />
        </div>
      }
    }
  </data_table.Table>
}

// Shows a walker what their next lap would raise, and lets them try other distances.
import ../../share/money { Cents, dollars }
import ../../share/walking { max_laps }
import ../../src/books { Book }
import ../../src/forecast { Lap }
import ./lap_chart { LapChart }
import ./wording { laps_text }

pub view OneMoreLap(book: Book, forecast: [Lap]) {
  var tried: Int? = none
  var laps_ahead = 10

  // Until the person tries a distance, this follows the marshal's count as it goes up.
  live walked = @tried else Int(book.counted else book.expected_laps)
  live shown = min(max((book.expected_laps + @laps_ahead).ceil_div(5) * 5, @walked), max_laps)

  <div class="card one-more-lap">
    <div class="headline" role="status">
      if forecast.get(@walked + 1) is some(next) {
        <h2>
          if book.is_confirmed { "One more lap would have raised" } else { "One more lap raises" }
        </h2>
        <strong class="gain">{dollars(next.raised)}</strong>
        <p class="outcome">{outcome(@walked + 1, forecast[@walked].total, next.total)}</p>
        if next.moved > 0 {
          <small class="muted">
            "{dollars(next.moved)} of that rise isn't new money, but a bigger share of a full cap."
          </small>
        }
        if next.raised == 0 and not book.is_confirmed {
          <small>"To make every lap count, find another sponsor who pays by the lap."</small>
        }
      } else {
        <h2>"That's as many laps as a marshal can count!"</h2>
      }
    </div>
    <div class="plot">
      <LapChart
        laps={forecast[..@shown + 1]}
        walked={@walked}
        goal={book.profile.lap_goal}
        on.pick={@tried = value - 1}
      />
      <div class="try screen-only">
        <b>"After {laps_text(@walked)}"</b>
        <input
          type="range"
          aria-label="Laps walked"
          min="0"
          max={@shown}
          value={@walked}
          on.input={@tried = value}
        />
        <button class="small" disabled={@shown == max_laps} on.click={@laps_ahead *= 2}>
          "Show more laps"
        </button>
      </div>
    </div>
  </div>
}

fn outcome(number: Int, before: Cents, after: Cents) -> Text {
  if after == before { return "Lap {number} leaves the total at {dollars(after)}." }
  "Lap {number} takes the total from {dollars(before)} to {dollars(after)}."
}

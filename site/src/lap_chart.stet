// A bar for what each lap brings in.
import ../../share/money { Cents, dollars, short_dollars }
import ../../src/forecast { Lap }

// `laps` starts at lap 0, which has no bar. Those up to `walked` are drawn as done.
pub view LapChart(laps: [Lap], walked: Int, goal: Int, on.pick: Int) {
  live tallest = laps.map(lap => lap.raised + lap.moved).max() else 0
  live step = round_step(if @tallest == 0 { 100 } else { @tallest }, 4)
  live top = max(@tallest.ceil_div(@step), 1) * @step
  live label_every = round_step(laps.size - 1, 10)

  <div
    class="chart"
    role="img"
    aria-label="What each lap brings in. The slider reads out its figures."
  >
    for level in 0..=@top / @step {
      <div class="gridline" style.bottom="{percent(level * @step, @top)}%">
        <span>{short_dollars(level * @step)}</span>
      </div>
    }
    for number, lap in laps key number {
      if number == 0 { continue }
      <div
        class="lap"
        role="presentation"
        class.done={number <= walked}
        class.next={number == walked + 1}
        data-tip={describe(number, lap)}
        on.click={on.pick(number)}
      >
        if number == goal { <span class="goal">"Goal"</span> }
        <svg viewBox="0 0 1 {@top}" preserveAspectRatio="none">
          <rect class="moved" width="1" y={@top - lap.raised - lap.moved} height={lap.moved}/>
          <rect class="raised" width="1" y={@top - lap.raised} height={lap.raised}/>
        </svg>
        if number == 1 or number % @label_every == 0 { <span class="tick">"{number}"</span> }
      </div>
    }
  </div>
  <ul class="legend">
    <li><i class="raised"></i>"New money from each lap"</li>
    if laps.any(lap => lap.moved > 0) {
      <li><i class="moved"></i>"A bigger share of a full cap, which comes from other walkers"</li>
    }
  </ul>
}

fn describe(number: Int, lap: Lap) -> Text {
  "Lap {number} raises {dollars(lap.raised)}, for a total of {dollars(lap.total)}"
}

fn percent(amount: Cents, top: Cents) -> F64 { F64(amount) * 100.0 / F64(top) }

// The least of 1, 2, 5, 10, 20, 50 and so on that covers `span` in so many steps.
fn round_step(span: Int, steps: Int) -> Int {
  var scale = 1
  loop {
    for multiple in [1, 2, 5] {
      if multiple * scale * steps >= span { return multiple * scale }
    }

    scale *= 10
  }
}

expect [1, 4, 5, 200, 201].map(span => round_step(span, 4)) == [1, 1, 2, 50, 100]

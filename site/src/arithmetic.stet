// The sum that takes a count to the official moment, set out like a till roll.
import ../../share/stock { Count }
import ../../src/history { Working }
import ../../src/rolling { Step }
import ./parts { amount, movement_name, signed }
import ./times

pub view Arithmetic(working: Working, count: Count, figure: Int) {
  live heading = working.heading
  live is_backward = count.minute >= @heading.moment
  live totals = running_totals(count, working.steps)

  <section class="card stack">
    <hgroup>
      <h2>{title(count.minute - @heading.moment)}</h2>
      <p>
        if working.steps.is_empty() {
          "Nothing has been logged in between, so the count stands as it is."
        } else if @is_backward {
          "What went out since the official moment is put back, and what came in is taken off."
        } else {
          "What went out after the count is taken off, and what came in is added."
        }
      </p>
    </hgroup>
    <table class="sum" aria-label="The arithmetic">
      <thead>
        <tr>
          <th>"Time"</th>
          <th>"Step"</th>
          <th class="number">"Change"</th>
          <th class="number">"Stock"</th>
        </tr>
      </thead>
      <tbody>
        <tr>
          <td>{times.in_count(count.minute, @heading)}</td>
          <td colspan="2">"Counted by {working.line.counter}"</td>
          <td class="number">{amount(count.quantity)}</td>
        </tr>
        for i, step in working.steps key i row_height 40 {
          <tr>
            <td>{times.in_count(step.movement.minute, @heading)}</td>
            <td>
              {movement_name(step.movement)}
              if @is_backward { ", reversed" }
            </td>
            <td class="number">{signed(step.effect)}</td>
            <td class="number">{amount(@totals[i])}</td>
          </tr>
        }
        <tr class="total">
          <td>{times.in_count(@heading.moment, @heading)}</td>
          <td colspan="2">"At the official moment"</td>
          <td class="number">{amount(figure)}</td>
        </tr>
      </tbody>
    </table>
  </section>
}

fn title(minutes_late: Int) -> Text {
  if minutes_late == 0 { return "Counted at the official moment" }
  "Rolled {if minutes_late > 0 { "back" } else { "forward" }} {times.span(minutes_late.abs())}"
}

fn running_totals(count: Count, steps: [Step]) -> List<Int> {
  var total: Int = count.quantity, totals = List<Int>()
  for step in steps {
    total += step.effect
    totals.push(total)
  }

  totals
}

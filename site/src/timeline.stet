// A drawing of the count, the official moment and the movements around them. Stock that came in is
// above the line, and stock that went out is below it.
import ../../share/stock { Count, Movement }
import ../../src/history { Working }
import ./parts { movement_name, signed }
import ./times { in_count }

// The minutes at the drawing's two ends.
data Scale { first: Int, last: Int }

fn scale_for(one: Int, other: Int, margin: Int) -> Scale {
  padding = max(margin * 2, (one - other).abs() / 4)
  Scale { first: min(one, other) - padding, last: max(one, other) + padding }
}

fn Scale.width(self, minutes: Int) -> F64 { 100.0 * F64(minutes) / F64(@last - @first) }
fn Scale.place(self, minute: Int) -> F64 { @width(minute - @first) }

data Mark { movement: Movement, place: F64, is_applied: Bool, has_label: Bool }

// A label needs this percentage of a phone's width.
const label_room = 8.0

fn marks_for(working: Working, scale: Scale) -> List<Mark> {
  applied = Set.of(working.steps.map(step => step.movement.minute))
  var marks = List<Mark>()
  for movement in working.movements.sorted_by(it => it.minute) {
    if not (scale.first <= movement.minute <= scale.last) { continue }
    place = scale.place(movement.minute)
    neighbor = marks.last_where(
      it => it.has_label and it.movement.kind.adds_stock == movement.kind.adds_stock
    )
    has_label = place - (neighbor?.place else -label_room) >= label_room
    marks.push(Mark { movement, place, is_applied: applied.has(movement.minute), has_label })
  }

  marks
}

pub view Timeline(working: Working, count: Count) {
  live heading = working.heading
  live scale = scale_for(count.minute, @heading.moment, @heading.margin)

  <figure class="card">
    <div
      class="timeline"
      role="img"
      aria-label="The movements around the count and the official moment"
    >
      <div
        class="rolled"
        style.left="{@scale.place(min(count.minute, @heading.moment))}%"
        style.width="{@scale.width((count.minute - @heading.moment).abs())}%"
      ></div>
      <div
        class="margin"
        style.left="{@scale.place(count.minute - @heading.margin)}%"
        style.width="{@scale.width(@heading.margin * 2)}%"
      ></div>
      <div class="pin count" style.left="{@scale.place(count.minute)}%">
        <span><strong>"Counted"</strong>{in_count(count.minute, @heading)}</span>
      </div>
      <div class="pin moment" style.left="{@scale.place(@heading.moment)}%">
        <span><strong>"Official moment"</strong>{in_count(@heading.moment, @heading)}</span>
      </div>
      for i, mark in marks_for(working, @scale) key i {
        <div
          class="mark"
          class.up={mark.movement.kind.adds_stock}
          class.applied={mark.is_applied}
          style.left="{mark.place}%"
          data-tip="{movement_name(mark.movement)} at {in_count(mark.movement.minute, @heading)}"
        >
          if mark.has_label { <span>{signed(mark.movement.change())}</span> }
        </div>
      }
    </div>
    <figcaption class="row">
      <span class="key used">"Applied"</span>
      <span class="key">"Not applied"</span>
      <span class="key near">"Within {@heading.margin} min of the count"</span>
    </figcaption>
  </figure>
}

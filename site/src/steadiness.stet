// Stops an Accept if someone else's work has only just put its result there. Stet does that only
// for a pointer that was already on the button, and not for one that was on its way.
import calls
import page
import router
import ../../src/decisions
import ../../src/entries
import ../../src/restoring
import ../../src/results { Line }

// How long it takes a person to notice a change, and stop their hand.
const time_to_notice = 1s

// A result on the screen, and how far down the window its Accept is, if it has one. The times are
// when someone else's work last moved that button, and last brought the result or changed it.
data Sighting { line: Line, top: F64?, moved: MonotonicTime?, changed: MonotonicTime? }

// These aren't the view's own, since a screen starts over if Back finds it out of date.
var sightings = Map<Text, Sighting>()
var last_drawn: List<Line>? = none

task forget_the_last_screen {
  restart on router.url

  (@sightings, @last_drawn) = (Map(), none)
}

// A screen that has an Accept draws this once. `lines` has all its results, and `shown` those on
// the table's page. Each result's own Accept has to say `data-accepts={line.id}`.
pub view WatchForChanges(lines: List<Line>, shown: List<Line>) {
  live is_entering = not (Server.entries.count.pending.is_empty()
    and Server.entries.log.pending.is_empty()
    and Server.entries.strike.pending.is_empty()
    and Server.restoring.restore.pending.is_empty())
  live deciding = Server.decisions.accept.pending.flat_map(call => call.args.seen.value)
    + Server.decisions.ask_for_recount.pending.map(call => call.args.seen.value)

  // This tab's own save is pending until just before its outcome is drawn.
  var was_entering = false
  var was_deciding = List<Line>()

  task watch {
    restart on lines, shown, @is_entering, @deciding

    await next_draw()
    is_others_work = not @was_entering
      and @last_drawn is some(before)
      and differ_but_for(@was_deciding, before, lines)
    (@last_drawn, @was_entering, @was_deciding) = (lines, @is_entering, @deciding)
    look_at(shown, is_others_work)
    loop {
      await Window.wait_for(["scroll", "resize"])
      look_at(shown, is_others_work: false)
    }
  }
}

// Whether anything has changed, apart from those results being decided.
fn differ_but_for(decided: [Line], before: [Line], after: [Line]) -> Bool {
  before.size != after.size or any i, line in after {
    line != before[i] and not (decided.has(before[i]) and line.status is :accepted | :recount_asked)
  }
}

fn look_at(shown: [Line], is_others_work: Bool) {
  now = Clock.monotonic()
  var seen = Map<Text, Sighting>()
  for line in shown {
    (last, top) = (@sightings.get(line.id), page.rect("[data-accepts='{line.id}']")?.y)
    seen[line.id] = Sighting {
      line,
      top,
      moved: if is_others_work and last?.top != top { now } else { last?.moved },
      changed: if is_others_work and last?.line != line { now } else { last?.changed },
    }
  }

  @sightings = seen
}

// For a result's own button. If the result changes where it is, `calls.deciding_on` stops that.
pub fn check_has_stayed(line: Line) { check_is_past(@sightings.get(line.id)?.moved, line) }

// For a button that takes several, whose order makes no difference.
pub fn check_are_unchanged(lines: [Line]) {
  for line in lines { check_is_past(@sightings.get(line.id)?.changed, line) }
}

fn check_is_past(change: MonotonicTime?, line: Line) {
  if change is some(then) and Clock.monotonic() - then < time_to_notice {
    fail calls.invalid(
      "Nothing was accepted, as someone else's work has only just put “{line.name}” there. Check it, and press again."
    )
  }
}

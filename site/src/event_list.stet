// Everything that has been entered for an item, with the newest first.
import widgets/dialog
import ../../share/stock
import ../../share/stock { Movement }
import ../../src/entries
import ../../src/history { Event }
import ../../src/restoring
import ../../src/results { Line }
import ../../src/stocktakes { Heading }
import ./action_ids { afresh }
import ./entry_forms { announce }
import ./parts { amount, movement_name }
import ./times { in_count }

pub view EventList(heading: Heading, item_id: Text, item: Text, events: List<Event>) {
  if events.is_empty() {
    <p class="empty">"Nothing has been entered for this item."</p>
  }
  <ul class="list events">
    for entry in events.reversed() row_height 64 {
      <li>
        <div>
          <span class.struck={entry.struck_by is not none}>{describe(entry, heading)}</span>
          <small>
            if entry.is_from_till { "From the till. " }
            "{entry.author}, entered at {in_count(entry.entered, heading)}"
            for i, restoring in entry.restorings key i {
              ". Struck out by {restoring.struck_by}. Restored by {restoring.restored_by}"
            }
            if entry.struck_by is some(name) { ". Struck out by {name}" }
          </small>
        </div>
        <StrikeOrRestore heading={heading} item_id={item_id} item={item} entry={entry}/>
      </li>
    }
  </ul>
}

// It's one button, since a question is withdrawn if its button goes. So a supervisor who's still
// confirming when someone else restores the movement gets the server's reason for refusing.
pub view StrikeOrRestore(heading: Heading, item_id: Text, item: Text, entry: Event) {
  live what = describe(entry, heading)
  live label = if entry.may_restore { "Restore" } else { "Strike out" }

  fn strike() {
    detail = "{@what}. It will stay in the history, but no longer affect the result."
    if await dialog.confirm(
      "Is this a mistake?",
      detail,
      accept: "Strike it out",
      is_destructive: true,
    ) {
      saved =
        await afresh(it => await Server.entries.strike(heading.id, item_id, entry.position, it))
      announce("Struck out.", saved)
    }
  }

  fn send_restoring(is_separate: Bool) -> Line {
    await afresh(
      it => await Server.restoring.restore(heading.id, item_id, entry.position, is_separate, it)
    )
  }

  fn restore() {
    detail = "{item}: {@what}. It will stand again, as if it had never been struck out."
    if not await dialog.confirm("Restore this movement?", detail, accept: "Restore it") { return }
    saved = await send_restoring(is_separate: false) catch refusal {
      if refusal.code != stock.looks_logged { fail refusal }
      if not await dialog.confirm(
        "Is it a separate one?",
        "{@what}. {refusal.message} If you restore it, both will stand.",
        accept: "It's separate, so restore it",
      ) {
        return
      }

      await send_restoring(is_separate: true)
    }

    announce("Restored.", saved)
  }

  if entry.may_strike or entry.may_restore {
    <button
      class="ghost small"
      aria-label="{@label}: {@what}"
      on.click={if entry.may_restore { await restore() } else { await strike() }}
    >
      {@label}
    </button>
  }
}

fn describe(entry: Event, heading: Heading) -> Text {
  match entry.fact {
    :counted(count) => "Counted {amount(count.quantity)} at {in_count(count.minute, heading)}"
    :moved(moved) => describe_movement(moved, heading)
    :recount_asked(reason) => "Recount asked for{aside(reason)}"
    :accepted(figure) => "Accepted as {amount(figure)}"
    :sent_back(figure) => "Sent back, as the result was no longer {amount(figure)}"
  }
}

pub fn describe_movement(moved: Movement, heading: Heading) -> Text {
  "{movement_name(moved)} at {in_count(moved.minute, heading)}{aside(moved.reference)}"
}

fn aside(text: Str) -> Text {
  if text.is_blank() { "" } else { " ({text})" }
}

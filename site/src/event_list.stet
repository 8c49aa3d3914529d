// Everything that has been entered for an item, with the newest first.
import widgets/dialog
import ../../share/stock { Movement }
import ../../src/entries
import ../../src/history { Event }
import ../../src/stocktakes { Heading }
import ./entry_forms { announce }
import ./parts { amount, movement_name }
import ./times { in_count }

pub view EventList(heading: Heading, item_id: Text, events: List<Event>) {
  if events.is_empty() {
    <p class="empty">"Nothing has been entered for this item."</p>
  }
  <ul class="list events">
    for entry in events.reversed() row_height 64 {
      <li>
        <div>
          <span class.struck={entry.struck_by is not none}>{describe(entry, heading)}</span>
          <small>
            if entry.is_from_till { "From the till. " }
            "{entry.author}, entered at {in_count(entry.entered, heading)}"
            if entry.struck_by is some(name) { ". Struck out by {name}" }
          </small>
        </div>
        <StrikeButton heading={heading} item_id={item_id} entry={entry}/>
      </li>
    }
  </ul>
}

pub view StrikeButton(heading: Heading, item_id: Text, entry: Event) {
  live what = describe(entry, heading)

  fn strike() {
    detail = "{@what}. It will stay in the history, but no longer affect the result."
    if await dialog.confirm(
      "Is this a mistake?",
      detail,
      accept: "Strike it out",
      is_destructive: true,
    ) {
      saved = await Server.entries.strike(heading.id, item_id, entry.position)
      announce("Struck out.", saved)
    }
  }

  if entry.may_strike {
    <button class="ghost small" aria-label="Strike out: {@what}" on.click={await strike()}>
      "Strike out"
    </button>
  }
}

fn describe(entry: Event, heading: Heading) -> Text {
  match entry.fact {
    :counted(count) => "Counted {amount(count.quantity)} at {in_count(count.minute, heading)}"
    :moved(moved) => describe_movement(moved, heading)
    :recount_asked(reason) => "Recount asked for{aside(reason)}"
    :accepted(figure) => "Accepted as {amount(figure)}"
    :sent_back(figure) => "Sent back, as the result was no longer {amount(figure)}"
  }
}

pub fn describe_movement(moved: Movement, heading: Heading) -> Text {
  "{movement_name(moved)} at {in_count(moved.minute, heading)}{aside(moved.reference)}"
}

fn aside(text: Str) -> Text {
  if text.is_blank() { "" } else { " ({text})" }
}

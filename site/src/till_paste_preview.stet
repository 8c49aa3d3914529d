// The parts of a paste's preview.
import extra/data_table
import extra/data_table { column }
import ../../src/paste_plan { Choice, Effects, Named, Preview, Question }
import ../../src/stocktakes { Heading }
import ./event_list { describe_movement }
import ./parts { amount }

pub view Totals(preview: Preview) {
  live skipped = preview.skipped

  <dl class="stats">
    <div><dt>"New movements"</dt><dd>{amount(preview.new)}</dd></div>
    <div><dt>"Already there"</dt><dd>{amount(preview.already_there)}</dd></div>
  </dl>
  if not @skipped.codes.is_empty() {
    <p class="names">"Skipped, as no item has the code: {@skipped.codes.join(", ")}"</p>
  }
  if @skipped.uncoded > 0 {
    <p>"Skipped, with no code: {@skipped.uncoded.with_noun("row", "rows")}"</p>
  }
}

fn id_of(question: Question) -> Text { "{question.item_id} {question.position}" }

table label_of(choice: Choice) -> Str {
  :strike => "Strike out"
  :keep   => "Keep"
}

// `on.answer` gets all of the questions, with their choices as they now are.
pub view Questions(heading: Heading, questions: List<Question>, on.answer: List<Question>) {
  live columns = [
    column("item", "Item", sortable: false, cell_class: "wrap"),
    column("typed", "Typed", sortable: false, cell_class: "wrap", has_data: false),
    column("till", "From the till", sortable: false, cell_class: "wrap", has_data: false),
    column("choice", "The typed one", sortable: false),
  ]
  live table = data_table.table(questions, question => id_of(question), @columns)

  fn choose(choice: Choice, only: Text? = none) {
    on.answer(questions.map(it => if only is none or only == id_of(it) {
      Question { ..it, choice }
    } else {
      it
    }))
  }

  <hgroup>
    <h3>
      "{questions.size.with_noun("typed movement looks", "typed movements look")} like the till's"
    </h3>
    <p>
      "Strike out one that's the same sale, and keep one that's separate. The till's is saved either way."
    </p>
  </hgroup>
  <div class="row">
    <button type="button" on.click={choose(:strike)}>"Strike them all out"</button>
    <button type="button" on.click={choose(:keep)}>"Keep them all"</button>
  </div>
  <data_table.Table table={@table} label="Typed movements">
    view cell(question, field) {
      typed = describe_movement(question.typed, heading)
      match field {
        "item" => "{question.item}"
        "typed" => "{typed}"
        "till" => "{describe_movement(question.till, heading)}"
        else => <div class="segmented">
          for choice in Choice.all {
            <button
              type="button"
              aria-label="{label_of(choice)}: {question.item}, {typed}"
              aria-pressed={question.choice == choice}
              on.click={choose(choice, only: id_of(question))}
            >
              {label_of(choice)}
            </button>
          }
        </div>
      }
    }
  </data_table.Table>
  <data_table.Footer table={@table}/>
}

pub view EffectsList(effects: Effects) {
  if effects.sent_back.is_empty() {
    <p>"No accepted result will be sent back."</p>
  } else {
    <p class="alert danger names">"Accepted, and will be sent back: {names(effects.sent_back)}"</p>
  }
  if not effects.to_recount.is_empty() {
    <p class="alert warning names">"Will need a recount: {names(effects.to_recount)}"</p>
  }
}

fn names(items: [Named]) -> Text { items.map(item => item.name).sorted().join(", ") }

// Swapping a wool for a stand-in, and the swaps that have been made.
import ../rules/outlook { Suggestion }
import ../rules/swaps { Placed }
import ../rules/wool { Wool }
import ../workshop
import ./shelf { Dab, WoolField }
import ./telling

pub view Swapping() {
  <section class="stack part" aria-labelledby="swaps">
    <h2 id="swaps">"Swap a wool"</h2>
    <NewSwap/>
    if not workshop.plan.swaps.is_empty() {
      <ul class="list swaps">
        for index, placed in workshop.plan.swaps key index { <Made placed={placed}/> }
      </ul>
    }
  </section>
}

// Left blank, the row is the one that's suggested.
view NewSwap() {
  var chosen: Wool? = none
  var stand_in: Wool? = none
  var typed: i32? = none

  live first_short = workshop.stocks.first_where(it => it.shortage is not none)?.weighing.wool
  live replaced = @chosen else @first_short
  live suggestion = if @replaced is some(it) {
    outlook.suggestion(workshop.rug, workshop.plan, it)
  } else {
    none
  }

  live first = if @typed is some(number) { Int(number) - 1 } else { @suggestion?.first }

  fn swap() {
    if workshop.swap(@replaced else return, @stand_in else return, @first else return) {
      (@chosen, @stand_in, @typed) = (none, none, none)
    }
  }

  <form class="fields" on.submit={swap()}>
    <WoolField label="Wool to swap" chosen={@replaced} on.change={@chosen = value}/>
    <WoolField label="Its stand-in" chosen={@stand_in} on.change={@stand_in = value}/>
    <label>
      "Starting row"
      <input
        inputmode="numeric"
        placeholder={@suggestion.map(it => "{it.first + 1}")}
        value={edit @typed}
      />
    </label>
    <button disabled={@replaced is none or @stand_in is none or @first is none}>
      if @first is some(position) { "Swap from row {position + 1}" } else { "Swap" }
    </button>
  </form>
  <small class="muted">
    if @suggestion is some(it) { <span class="suggestion">{explain(it)}</span> " " }
    "If you've changed wool already, give the row where you did."
  </small>
}

fn explain(suggestion: Suggestion) -> Text {
  why = match suggestion.reason {
    :start_of_repeat => "the first of the repeat where it runs out"
    :runs_out => "where it runs out"
    :next_row => "your next"
  }

  "The suggested start is row {suggestion.first + 1}, {why}."
}

view Made(placed: Placed) {
  live words = telling.swap(placed, workshop.plan.total_rows())

  <li>
    <Dab wool={placed.swap.wool}/>
    <Dab wool={placed.swap.stand_in}/>
    <div>{@words}</div>
    <button
      class="ghost small"
      aria-label="Remove the swap: {@words}"
      on.click={workshop.remove_swap(placed.swap.id)}
    >
      "Remove"
    </button>
  </li>
}

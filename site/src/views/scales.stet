// The wool in hand: what the weaver has weighed, and whether it will last.
import ../rules/outlook { Stock }
import ../rules/weighings { Grams }
import ../rules/wool { Wool }
import ../workshop
import ./shelf { Dab, WoolField }
import ./telling

pub view Scales() {
  var weighed = Wool.ivory

  // The weight stays in its field, so that a second press doesn't forget it.
  var grams = weight_of(Wool.ivory)
  var is_refused = false

  fn record() {
    @is_refused = false
    workshop.weigh(@weighed, @grams)
  }

  <section class="stack part" aria-labelledby="in-hand">
    <h2 id="in-hand">"Wool in hand"</h2>
    <form class="fields" on.submit={record()}>
      <WoolField
        label="Wool to weigh"
        chosen={@weighed}
        on.change={(@weighed, @grams, @is_refused) = (value, weight_of(value), false)}
      />
      <label>
        "What you have now (g)"
        <input inputmode="numeric" value={edit @grams} on.invalid={@is_refused = true}/>
      </label>
      <button>"Record the weight"</button>
    </form>
    if @is_refused {
      <small class="danger" role="alert">"Give a whole number of grams, from 0 to 99,999."</small>
    }
    <small class="muted">
      "Every knot that you tie afterward counts, even if you unpick it. Leave the weight blank to forget it."
    </small>
    if not workshop.stocks.is_empty() {
      <ul class="list stocks">
        for index, stock in workshop.stocks key index { <Weighed stock={stock}/> }
      </ul>
    }
  </section>
}

fn weight_of(weighed: Wool) -> Grams? { workshop.rug.weighing_of(weighed)?.grams }

view Weighed(stock: Stock) {
  weighing = stock.weighing
  when = if weighing.woven == 0 { "before row 1" } else { "at row {weighing.woven}" }

  <li>
    <Dab wool={weighing.wool}/>
    <div>
      if stock.shortage is some(short) {
        <strong class="danger">
          {telling.shortage(weighing.wool, short, workshop.rug.woven.size)}
        </strong>
      } else {
        <span>"There's enough {weighing.wool.noun()}."</span>
      }
      <small>"{weighing.grams.with_commas()} g, weighed {when}"</small>
    </div>
  </li>
}

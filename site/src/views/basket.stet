// The wool that the remaining rows will take.
import fields
import extra/data_table
import ../rules/rug { Order }
import ../rules/yarn { Need, Yarn }
import ../workshop
import ./scales { Scales }
import ./swapping { Swapping }
import ./words

pub data Skein { wool: Text, knots: Int, meters: Int, grams: Int }
pub Skein is fields.Fields

const columns = [
  data_table.column("wool", "Wool"),
  data_table.column("knots", "Knots to tie", numeric: true),
  data_table.column("meters", "Yarn", numeric: true),
  data_table.column("grams", "Weight", numeric: true),
]

live settings = workshop.rug.order.yarn
live needs = yarn.needs(workshop.plan.remaining_rows(), @settings)

pub view Basket() {
  live skeins = @needs.map(it => Skein {
    wool: it.wool.label,
    knots: it.knots,
    meters: it.meters,
    grams: it.grams,
  })

  live table = data_table.table(@skeins, it => it.wool, columns, default_sort: "-knots")

  if not @needs.is_empty() {
    <p class="lead total">
      "The last {words.rows(workshop.plan.remaining().size)} will take "
      <strong>"{@needs.sum(it => it.grams).with_commas()} g"</strong>
      " of wool. That's {@needs.sum(it => it.meters).with_commas()} m of yarn, for {@needs.sum(it => it.knots).with_commas()} knots."
    </p>
  }
  <data_table.Table
    table={@table}
    label="Wool needed"
    cards={false}
    empty="No more wool is needed."
  >
    view cell(skein, field) {
      match field {
        "wool" => for need in @needs key need.wool {
          if need.wool.label == skein.wool { <Hank need={need}/> }
        }
        "knots" => "{skein.knots.with_commas()}"
        "meters" => "{skein.meters.with_commas()} m"
        else => "{skein.grams.with_commas()} g"
      }
    }
  </data_table.Table>
  <Settings/>
  <Scales/>
  <Swapping/>
}

// A wool's name, and a length of it that's in proportion to how much is needed.
view Hank(need: Need) {
  most = @needs.map(it => it.knots).max() else need.knots

  <span class="hank">
    <span>{need.wool.label}</span>
    <span>
      <i style.width="{need.knots * 100 / most}%" style.background-color={need.wool.color}></i>
    </span>
  </span>
}

view Settings() {
  fn set(changed: Yarn) {
    workshop.set_order(Order { ..workshop.rug.order, yarn: changed })
  }

  <div class="fields">
    <label>
      "Yarn in a knot (mm)"
      <input
        inputmode="numeric"
        value={@settings.knot_length}
        on.change={set(Yarn { ..@settings, knot_length: value })}
      />
    </label>
    <label>
      "Weight of 100 m (g)"
      <input
        inputmode="numeric"
        value={@settings.weight}
        on.change={set(Yarn { ..@settings, weight: value })}
      />
    </label>
    <label>
      "Spare (%)"
      <input
        inputmode="numeric"
        value={@settings.spare}
        on.change={set(Yarn { ..@settings, spare: value })}
      />
    </label>
  </div>
  <small class="muted">
    "Each wool includes the spare and is rounded up. Only the pile is counted, and not the warp or the weft."
  </small>
}

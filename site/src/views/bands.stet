// The design's bands, to put in order and to mark as flexible.
import icons { Icon }
import extra/sortable { Sortable }
import ../rules/design { Band, Leeway, Repeats }
import ../rules/editing
import ../workshop
import ./knots { Swatch }

// A low motif is repeated to fill its sample.
const sample_height = 8

live design = workshop.rug.design

pub view Bands() {
  fn reorder(move: sortable.Move<Int>) {
    var ids = @design.bands.map(band => band.id)
    move.apply(edit ids, id => id)
    workshop.edit_design(:order_bands(ids))
  }

  <p class="lead">
    "The first band is woven first. Length is only ever adjusted in the flexible ones."
  </p>
  <Sortable
    items={@design.bands}
    id={band => band.id}
    name={band => "band {number_of(band)}"}
    label="Bands"
    by_handle_only
    on.move={reorder(value)}
  >
    view row(band) { <BandFields band={band}/> }
  </Sortable>
  <div>
    <button on.click={workshop.edit_design(:add_band)}>
      <Icon name={icons.plus}/>"Add a band"
    </button>
  </div>
}

fn number_of(band: Band) -> Int {
  (@design.bands.find_where(it => it.id == band.id) else 0) + 1
}

fn set(band: Band) { workshop.edit_design(:set_band(band)) }

view BandFields(band: Band) {
  live number = number_of(band)
  live rows = @design.rows_of(@number - 1)

  <div class="band" class.flexible={band.leeway is not none}>
    <b>"{@number}"</b>
    <Swatch
      class="sample"
      rows={@rows.repeat(Int(sample_height).ceil_div(@rows.size))}
      preserveAspectRatio="xMidYMid slice"
      aria-hidden="true"
    />
    <select
      aria-label="Motif of band {@number}"
      value={band.motif}
      on.change={set(Band { ..band, motif: value })}
    >
      for index, motif in @design.motifs key index { <option value={index}>{motif.name}</option> }
    </select>
    <span class="group">
      "×"
      <Count
        label="Repeats of band {@number}"
        count={band.repeats}
        on.change={set(editing.with_repeats(band, value))}
      />
      <button
        class="ghost icon small"
        aria-label="Weave band {@number} upside down"
        data-tip="Upside down"
        aria-pressed={band.is_flipped}
        on.click={set(Band { ..band, is_flipped: not band.is_flipped })}
      >
        <Icon name={icons.arrow_down_up}/>
      </button>
    </span>
    <Flexibility band={band} number={@number}/>
    <button
      class="ghost icon small end"
      aria-label="Remove band {@number}"
      disabled={@design.bands.size == 1}
      on.click={workshop.edit_design(:remove_band(band.id))}
    >
      <Icon name={icons.trash_2}/>
    </button>
  </div>
}

view Flexibility(band: Band, number: Int) {
  <span class="group">
    <label>
      <input
        type="checkbox"
        aria-label="Band {number} is flexible"
        checked={band.leeway is not none}
        on.change={set(editing.with_flexibility(band, checked))}
      />
      "Flexible"
    </label>
    if band.leeway is some(leeway) {
      <Count
        label="Fewest repeats of band {number}"
        count={leeway.least}
        on.change={set(Band { ..band, leeway: Leeway { ..leeway, least: value } })}
      />
      "to"
      <Count
        label="Most repeats of band {number}"
        count={leeway.most}
        on.change={set(Band { ..band, leeway: Leeway { ..leeway, most: value } })}
      />
    }
  </span>
}

view Count(label: Str, count: Repeats, on.change: Repeats) {
  <input
    class="count"
    inputmode="numeric"
    aria-label={label}
    value={count}
    on.change={on.change(value)}
  />
}

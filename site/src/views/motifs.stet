// Draws the design's motifs, knot by knot.
import icons { Icon }
import ../rules/design { Motif }
import ../rules/painting { Spread }
import ../rules/wool { Row }
import ../workshop
import ./painter { Painter, Palette }
import ./words

type Period = Int where 2 <= it <= 160, "Give a number from 2 to 160, or leave it blank."

var wanted = 0
var is_mirrored = true
var period: Period? = none

live design = workshop.rug.design

// The motif that was chosen may have gone, by Undo or with the whole rug.
live index = min(@wanted, @design.motifs.size - 1)
live motif = @design.motifs[@index]
live bands_using = @design.bands.count(band => band.motif == @index)

fn set(motif: Motif) { workshop.edit_design(:set_motif(@index, motif)) }
fn set_rows(rows: [Row]) { set(Motif { ..@motif, rows }) }

fn add_motif() {
  workshop.edit_design(:add_motif)
  @wanted = @design.motifs.size - 1
}

pub view Motifs() {
  live spread = Spread { is_mirrored: @is_mirrored, period: @period, border: @design.border() }

  <div class="fields">
    <label>
      "Motif"
      <select value={@index} on.change={@wanted = value}>
        for position, each_motif in @design.motifs key position {
          <option value={position}>{each_motif.name}</option>
        }
      </select>
    </label>
    <label>
      "Its name"
      <input
        key={@index}
        maxlength="40"
        value={@motif.name}
        on.change={if not value.is_blank() { set(Motif { ..@motif, name: value.trim() }) }}
      />
    </label>
    <div class="row actions">
      <button on.click={add_motif()}><Icon name={icons.plus}/>"New motif"</button>
      <button
        class="ghost icon"
        aria-label="Delete this motif"
        disabled={@bands_using > 0}
        on.click={workshop.edit_design(:remove_motif(@index))}
      >
        <Icon name={icons.trash_2}/>
      </button>
    </div>
  </div>
  <div class="row tools">
    <Palette/>
    <label><input type="checkbox" checked={edit @is_mirrored}/>"Mirror"</label>
    <span class="row" style.--gap=".35rem">
      "Repeat every"
      <input
        class="period"
        aria-label="Repeat every so many knots"
        inputmode="numeric"
        placeholder="–"
        value={edit @period}
      />
      "knots"
    </span>
  </div>
  <div class="easel">
    <div style.--knots="{@design.width}">
      <Painter
        key={@index}
        label="The motif's knots"
        rows={@motif.rows}
        spread={@spread}
        on.paint={set_rows(value)}
      />
    </div>
  </div>
  <Height/>
}

view Height() {
  live top = @motif.rows.size - 1

  <div class="row">
    <button class="small" on.click={set_rows(@motif.rows + @motif.rows[@top..])}>
      "Add a row on top"
    </button>
    <button class="small" disabled={@top == 0} on.click={set_rows(@motif.rows[..@top])}>
      "Remove the top row"
    </button>
    <small class="muted usage">
      "{words.rows(@motif.rows.size)}. "
      if @bands_using == 0 {
        "Choose it under Bands to weave it."
      } else {
        "Used in {@bands_using.with_noun("band", "bands")}."
      }
    </small>
  </div>
}

// The bands whose twins are lower in the rug, to match or release. A printout has only the marks.
import ../rules/matches
import ../workshop

live design = workshop.rug.design

pub view Matching() {
  live twins = List.filled_by(@design.bands.size, band => matches.lower_twin(@design, band))

  if @twins.any(it => it is not none) {
    <div class="stack part" class.screen-only={workshop.plan.matched.is_empty()}>
      <small class="muted screen-only">
        "Match a band to give it as many repeats as you wove of its twin at the other end."
      </small>
      <ul class="list twins" aria-label="Bands and their twins">
        for index, band in @design.bands key band.id {
          twin = @twins[index] else continue
          <Twin band={index} twin={twin}/>
        }
      </ul>
    </div>
  }
}

view Twin(band: Int, twin: Int) {
  live id = @design.bands[band].id
  live is_matched = workshop.plan.matched.any(it => it.band == band)
  live is_asked_for = workshop.rug.matches.any(it => it.band == @id)
  live verb = if @is_asked_for { "Release" } else { "Match" }

  <li class.screen-only={not @is_matched}>
    <div>
      "{band + 1}. {@design.motif_of(band).name} "
      if @is_matched {
        <MatchMark band={band}/>
      } else if @is_asked_for {
        <small class="waiting">"Waiting to match band {twin + 1}"</small>
      } else {
        <small>"Its twin is band {twin + 1}"</small>
      }
    </div>
    <button
      class="small screen-only"
      aria-label="{@verb} band {band + 1}"
      on.click={if @is_asked_for { workshop.release(@id) } else { workshop.match_band(@id) }}
    >
      {@verb}
    </button>
  </li>
}

// It's empty unless the band is matched.
pub view MatchMark(band: Int) {
  if workshop.plan.matched.first_where(it => it.band == band) is some(it) {
    <small class="matched">
      "Matched to band {it.twin + 1}, with {it.repeats.with_noun("repeat", "repeats")}"
    </small>
  }
}

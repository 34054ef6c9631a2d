// Choosing a wool from the shelf, and showing which one is meant.
import ../rules/wool { Wool }

pub view WoolField(label: Str, chosen: Wool?, on.change: Wool) {
  <label>
    {label}
    <select value={chosen} on.change={on.change(value else return)}>
      if chosen is none { <option value="">"Choose…"</option> }
      for it in Wool.all { <option value={it.name}>{it.label}</option> }
    </select>
  </label>
}

pub view Dab(wool: Wool) { <i style.background-color={wool.color}></i> }

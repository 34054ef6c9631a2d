// The weaver's bench has a tab for each part of her work.
import widgets/tabs
import ../workshop
import ./basket { Basket }
import ./comparison { Comparison }
import ./drafting { Drafting }
import ./findings { Findings }
import ./remaining { Remaining }
import ./weave { Weave }

pub table Tab | label: Str {
  departures  | "Departures"
  weave       | "Weave"
  comparison  | "Compare"
  remaining   | "Chart"
  wool        | "Wool"
  design      | "Design"
}

var shown = Tab.departures

pub fn show(tab: Tab) { @shown = tab }

pub view Bench() {
  live undecided = workshop.findings.count(finding => finding.accepted is none)
  live looks_ahead =
    @shown is :weave | :remaining | :wool and not workshop.plan.remaining().is_empty()

  <tabs.Tabs
    id="bench"
    aria-label="The bench"
    items={Tab.all}
    selected={@shown}
    on.select={@shown = value}
  >
    view label(tab) {
      {tab.label}
      if tab == :departures and @undecided > 0 {
        " " <span class="badge primary">"{@undecided}"</span>
      }
    }
  </tabs.Tabs>
  <tabs.Panel id="bench">
    if @undecided > 0 and @looks_ahead {
      <p class="undecided">
        "{@undecided.with_noun("departure is", "departures are")} undecided, so the rows ahead may change. "
        <button class="link screen-only" on.click={@shown = :departures}>"Decide now"</button>
      </p>
    }
    match @shown {
      :departures => <Findings/>
      :weave => <Weave/>
      :comparison => <Comparison/>
      :remaining => <Remaining/>
      :wool => <Basket/>
      :design => <Drafting/>
    }
  </tabs.Panel>
}

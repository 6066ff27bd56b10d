import widgets/tabs
import ../rules/spread { Band }
import ./limit_chart { LimitChart }
import ./spread_chart { SpreadChart }

table Chart | label: Str {
  amounts   | "By amount"
  limit     | "Against the limit"
}

pub view Charts(edit band: Band?) {
  var chart = Chart.amounts

  <section class="panel" aria-label="The spread">
    <header>
      <h2>"The spread"</h2>
      <tabs.Tabs
        id="charts"
        aria-label="Charts"
        items={Chart.all}
        selected={@chart}
        on.select={@chart = value}
      >
        view label(choice) { {choice.label} }
      </tabs.Tabs>
    </header>
    <tabs.Panel id="charts" class="chart">
      match @chart {
        :amounts => <SpreadChart chosen={edit @band}/>
        :limit => <LimitChart/>
      }
    </tabs.Panel>
  </section>
}

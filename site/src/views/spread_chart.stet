// How many letters ask for each size of amount.
import ../desk
import ../rules/spread { Band, bands }
import ./amounts { ordinals }

pub view SpreadChart(edit chosen: Band?) {
  live counts = bands.map(band => band.counts(desk.entries))
  live tallest = @counts.flat_map(it => it).max() else 0

  <ul class="legend">
    for rung, ordinal in ordinals key rung { <li class="rung-{rung}">"{ordinal} amount"</li> }
  </ul>
  if @tallest == 0 {
    <p class="empty">"Nobody gets a letter. Raise the limit, or skip fewer people."</p>
  } else {
    <div class="bands">
      for at, band in bands {
        <button
          class="plain band"
          aria-label="{band.label()}: {@counts[at][0]} first, {@counts[at][1]} second, {@counts[at][2]} third"
          aria-pressed={@chosen == band}
          on.click={@chosen = if @chosen == band { none } else { band }}
        >
          <Bars counts={@counts[at]} tallest={@tallest}/>
          <span class="range">{band.label()}</span>
        </button>
      }
    </div>
  }
  <p class="hint">"Each bar counts letters. Pick a range to list the supporters who are in it."</p>
}

view Bars(counts: [Int], tallest: Int) {
  <span class="bars">
    for rung, count in counts key rung {
      <span class="bar rung-{rung}" style.height="{(count * 100).ceil_div(tallest)}%">
        if count > 0 { <small>"{count}"</small> }
      </span>
    }
  </span>
}

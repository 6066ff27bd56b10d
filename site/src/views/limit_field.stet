import ../desk
import ../rules/money { usd_text }
import ./download_gate { GatedInput }

pub view LimitField() {
  <section class="panel limit">
    <label for="limit">"Contribution limit"</label>
    <div class="input">
      <span>"$"</span>
      <GatedInput
        id="limit"
        class="number"
        inputmode="decimal"
        value={desk.plan.limit}
        on.change={desk.change(it => it.plan.limit = value)}
      />
    </div>
    <p class="about">
      "The most that one person may give. Gifts and scheduled pledges count toward it, and refunds come off."
    </p>
    <p class="refusal">
      "Enter an amount such as 1500, without the $. The limit is still {usd_text(desk.plan.limit)}."
    </p>
  </section>
}

import ../desk

pub view LimitField() {
  <section class="panel limit">
    <label for="limit">"Contribution limit"</label>
    <div class="input">
      <span>"$"</span>
      <input
        id="limit"
        inputmode="decimal"
        value={desk.plan.limit}
        on.change={desk.change(it => it.plan.limit = value)}
      />
    </div>
    <p>
      "The most that one person may give. Gifts and scheduled pledges count toward it, and refunds come off."
    </p>
  </section>
}

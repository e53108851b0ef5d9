import ../format

pub data Entry { key label: Text, pence: Int }

// A few sums of money, and what they add up to.
pub view Ledger(entries: [Entry], total: Str) {
  <dl class="ledger">
    for entry in entries {
      <div><dt>{entry.label}</dt><dd>{format.pounds(entry.pence)}</dd></div>
    }
    <div class="total">
      <dt>{total}</dt><dd>{format.pounds(entries.sum(entry => entry.pence))}</dd>
    </div>
  </dl>
}

#!/bin/sh
# Callers copy the expressions in README.md's table of units. So this passes each of them two items
# that are the least step apart, and out of order, and expects a refusal.
. test/caller_project.sh

advice() { grep "^| A $1 |" "$package/README.md" | cut -d '`' -f 2; }

cat > src/main.tests << END
import local/falls { OutOfOrder, Series }
import time { Date }

type Usd = Decimal(2)

data Item { at: Moment, date: Date, price: Usd, score: F64 }
data BadScore {}

const first_day = Date.of(2025, 1, 1) else panic("that's a date")

fn backward() -> List<Item> {
  [2, 1].map(step => Item {
    at: Moment.epoch() + 1us * step,
    date: first_day.plus_days(step) else panic("that's a date"),
    price: Usd.units(step),
    score: F64(step) / 1000.0,
  })
}

expect Series.of(backward(), item => $(advice Moment), _ => 0) fails OutOfOrder { index: 1 }
expect Series.of(backward(), item => $(advice Date), _ => 0) fails OutOfOrder { index: 1 }
expect Series.of(backward(), item => $(advice Decimal), _ => 0) fails OutOfOrder { index: 1 }
expect Series.of(backward(), item => $(advice float), _ => 0) fails OutOfOrder { index: 1 }
END
stet test

import ./samples { date, month }

fn contract(fields: Str) -> Contract {
  json.decode_strict<Terms>(
    `{"exclusion_days": 30, "partners": {"acme": {` + fields + "}}}"
  ).partners["acme"]
}

test "a price holds from its date until the next, in whatever order they're listed" {
  acme = contract(`"dispute_days": 9, "prices": {"2026-03-15": 45.50, "2026-01-01": 40}`)
  expect acme.price_on(date("2025-12-31")) is none
  expect acme.price_on(date("2026-01-01")) == 40.00
  expect acme.price_on(date("2026-03-14")) == 40.00
  expect acme.price_on(date("2026-03-15")) == 45.50
  expect acme.price_on(date("9999-12-31")) == 45.50
}

test "a cap holds from its month until it's changed or lifted" {
  acme = contract(
    `"dispute_days": 9, "prices": {}, "caps": {"2027-01": null, "2026-02": 5, "2026-11": 0}`
  )
  expect acme.cap_in(month("2026-01")) is none
  expect acme.cap_in(month("2026-02")) == 5
  expect acme.cap_in(month("2026-10")) == 5
  expect acme.cap_in(month("2026-12")) == 0
  expect acme.cap_in(month("2027-01")) is none
}

test "terms that are out of range, ambiguous or misspelled are refused" {
  fields = each(
    `"dispute_days": -1, "prices": {}`,
    `"dispute_days": 9, "prices": {"2026-01-01": -0.01}`,
    `"dispute_days": 9, "prices": {"2026-01-01": 0.001}`,
    `"dispute_days": 9, "prices": {"2026-01-01": 1, "2026-01-01": 2}`,
    `"dispute_days": 9, "prices": {}, "caps": {"2026-01": -1}`,
    `"dispute_days": 9, "prices": {}, "cap": {"2026-01": 1}`,
  )
  expect contract(fields) fails json.Error { .. }
}

test "a holdback and a minimum payout are 0 unless they're given" {
  plain = contract(`"dispute_days": 9, "prices": {}`)
  expect plain.holdback_percent == 0 and plain.minimum_payout == 0
  given =
    contract(`"dispute_days": 9, "prices": {}, "holdback_percent": 100, "minimum_payout": 0.01`)
  expect given.holdback_percent == 100 and given.minimum_payout == 0.01
}

test "a holdback or a minimum payout that's out of range is refused" {
  field = each(
    `"holdback_percent": -1`,
    `"holdback_percent": 101`,
    `"holdback_percent": 12.5`,
    `"holdback_percent": null`,
    `"minimum_payout": -0.01`,
    `"minimum_payout": 0.001`,
  )
  expect contract(`"dispute_days": 9, "prices": {}, ` + field) fails json.Error { .. }
}

fn exclusion(value: Str) -> Exclusion {
  json.decode_strict<Terms>(`{"partners": {}, "exclusion_days": ` + value + "}").exclusion_days
}

test "a plain exclusion period holds for all time" {
  expect exclusion("30").days_on(date(each("0000-01-01", "9999-12-31"))) == 30
}

test "a scheduled one holds from its date until the next, in whatever order they're listed" {
  schedule = exclusion(`{"2026-02-01": 7, "2026-01-01": 30}`)
  expect schedule.days_on(date("2025-12-31")) is none
  expect schedule.days_on(date("2026-01-01")) == 30
  expect schedule.days_on(date("2026-01-31")) == 30
  expect schedule.days_on(date("2026-02-01")) == 7
  expect schedule.days_on(date("9999-12-31")) == 7
  expect exclusion("\{}").days_on(date("2026-01-01")) is none
}

test "an exclusion period that's out of range, ambiguous or of another kind is refused" {
  value = each(
    "0",
    "1.5",
    `"30"`,
    "null",
    "[30]",
    `{"2026-01-01": 0}`,
    `{"2026-01-01": null}`,
    `{"2026-01": 30}`,
    `{"2026-01-01": 30, "2026-01-01": 7}`,
  )
  expect exclusion(value) fails json.Error { .. }
}

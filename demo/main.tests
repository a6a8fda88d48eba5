test "the demo's advice, worked by hand" {
  expect report() == [
    "20 in 0 days: nothing arrives in time",
    "30 in 7 days: 30 from Corner Hardware for $75.00",
    "90 in 7 days: 90 from Midland Fasteners for $195.00, or 100 from Midland Fasteners for $175.00",
    "400 in 7 days: 400 from Midland Fasteners for $655.00",
    "400 in 30 days: 400 from Midland Fasteners for $655.00, or 500 from Harbor Imports for $570.00",
  ]
}

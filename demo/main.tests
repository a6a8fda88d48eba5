test "the demo's advice, worked by hand" {
  expect report() == [
    "20 bearings in 0 days: nothing arrives in time",
    "30 bearings in 7 days: 30 from Corner Hardware for $75.00",
    "90 bearings in 7 days: 90 from Midland Fasteners for $195.00, or 100 from Midland Fasteners for $175.00",
    "400 bearings in 7 days: 400 from Midland Fasteners for $655.00",
    "400 bearings in 30 days: 400 from Midland Fasteners for $655.00, or 500 from Harbor Imports for $570.00",
    "290 resistors in 7 days: 290 from Corner Hardware for $34.80, or 300 from Midland Fasteners for $30.00",
    "584 resistors in 7 days: nobody sells just that many, so 600 from Midland Fasteners for $60.00",
    "750 resistors in 30 days: 750 from Midland Fasteners for $75.00, or 1000 from Harbor Imports for $70.00",
    "5000 resistors in 7 days: supply is short, and the most is 2000 from Midland Fasteners for $200.00",
    "5000 resistors in 30 days: 5000 from Harbor Imports for $350.00",
    "10 hinges in 7 days: 10 from Corner Hardware for $10.50",
    "48 hinges in 7 days: 48 from Corner Hardware for $50.40, or 50 from Midland Fasteners for $50.00",
    "60 hinges in 7 days: 60 from Midland Fasteners for $60.00",
  ]
}

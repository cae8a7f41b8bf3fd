import ./samples { sample_report }

// Rice sold three times what soup did at 13:00, so it missed three times soup's sales at night:
// half of the hour from 01:00 is 1.5, and the hour from 03:00 is 6. Nothing was stocked after
// 22:00.
test "the whole report" {
  var text = ""
  write(sample_report(), piece => text.add(piece))
  expect text == """
    2027-01-04 to 2027-01-04: 1 of 3 stores reported
    Store hill is left out: register 1 hasn't uploaded; register 2 has only uploaded up to 2027-01-04 21:00; the stock log hasn't uploaded
    Store mall is left out: batch a\u{fffd}b is listed twice

    == Store quay ==

    Demand
    Product  Sold  Missed  Demand  Hours out  Hours unclear
    rice        5    7.5+   12.5+       14.5            0.0
    soup        4       ?    4.0+        2.0            0.0

    Delivery slots
    Product  Slot   Opening  Delivered  Sold  Waste  Unlogged  Sellouts  Hours out  Missed
    (all)    night        2          9     6      5         0         2       12.5    7.5+
    (all)    noon         0          5     3      2         1         1        4.0    0.0+
    rice     noon         0          5     3      2         1         1        4.0    0.0+
    rice     night        2          0     2      0         0         1       10.5     7.5
    soup     night        0          9     4      5         0         1        2.0       ?

    Sellouts
    Product  Slot   From                  Until      Hours  Missed  Based on
    rice     night  Mon 2027-01-04 01:30  Mon 12:00   10.5     7.5  store's shape
    rice     noon   Mon 2027-01-04 20:00  Tue 00:00    4.0    0.0+  store's shape, nothing comparable for 2.0 h
    soup     night  Mon 2027-01-04 22:00  Tue 00:00    2.0       ?  nothing comparable for 2.0 h

    Stock balance
    Product  Opening  Delivered  Sold  Discarded  Closing  Discrepancy  Remarks
    rice           2          5     5          1        0            1  1 short at the count
    soup           0          9     4          7        0           -2  not counted, 2 discarded without stock

    """
}

OPEN WITH A REDUCED MENU: 3 of 6 dishes available

Available
  Burger
  Fries
  Soda

Backups to use
  spare fryer, in place of fryer

Blocked
  Chicken sandwich
    chicken > walk-in: "walk-in temperature" hasn't passed
    chicken: the stock of chicken is unusable
  Chicken salad
    chicken > walk-in: "walk-in temperature" hasn't passed
    chicken: the stock of chicken is unusable
    lettuce: the stock of lettuce is unusable
  Side salad
    lettuce > walk-in: "walk-in temperature" hasn't passed
    lettuce: the stock of lettuce is unusable

Fixes, best first
  1. Restores 3 dishes: Chicken sandwich, Chicken salad, Side salad
     - replace chicken with fresh stock in reach-in
     - check "chicken is in date", which must be yes
     - replace lettuce with fresh stock in reach-in
     Then: OPEN FULLY

Checks not passed
  sign is lit (advisory): failed; was no, must be yes
  walk-in temperature (critical): awaiting a recheck; was 48.5 °F, must be 33 to 41 °F
  fryer temperature (critical): failed; was 290 °F, must be 340 to 360 °F

Unusable food
  chicken: ruled out by "walk-in temperature"
  lettuce: ruled out by "walk-in temperature"

What each failure affects
  "walk-in temperature" hasn't passed
    stops walk-in, chicken, lettuce
    blocks Chicken sandwich, Chicken salad, Side salad
  "fryer temperature" hasn't passed
    stops fryer
    blocks no dishes
  the stock of chicken is unusable
    stops chicken
    blocks Chicken sandwich, Chicken salad
  the stock of lettuce is unusable
    stops lettuce
    blocks Chicken salad, Side salad

Entries that didn't count
  entry 14: a recheck counts only after the corrective action

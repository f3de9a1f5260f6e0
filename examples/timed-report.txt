OPEN WITH A REDUCED MENU: 3 of 6 dishes available
As of 08:01

Food on the clock
  lettuce: 121 minutes used, 119 left; usable until 10:00

Available
  Burger
  Fries
  Soda

Blocked
  Chicken sandwich
    chicken > walk-in: "walk-in temperature" hasn't passed
    chicken: the stock of chicken is unusable
  Chicken salad
    chicken > walk-in: "walk-in temperature" hasn't passed
    chicken: the stock of chicken is unusable
  Side salad
    lettuce > walk-in: "walk-in temperature" hasn't passed

Fixes, best first
  Planned as if done now, at 08:01
  1. Restores 3 dishes: Chicken sandwich, Chicken salad, Side salad
     - replace chicken with fresh stock in reach-in
     - check "chicken is in date", which must be yes
     - move lettuce to reach-in
     Then: OPEN FULLY

Checks not passed
  walk-in temperature (critical): failed; was 44 °F, must be 33 to 41 °F
  boards are clean (standard): expired; passed at 05:00, good for 180 minutes

Unusable food
  chicken: ruled out by "walk-in temperature"

What each failure affects
  "walk-in temperature" hasn't passed
    stops walk-in, chicken, lettuce
    blocks Chicken sandwich, Chicken salad, Side salad
  the stock of chicken is unusable
    stops chicken
    blocks Chicken sandwich, Chicken salad

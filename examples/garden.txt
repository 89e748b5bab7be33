# A spiral, a wave and two tendrils. The two halves pass their gates together, and then all four
# tips fall at once. The spiral's coils are too close for the cart to pass between them.
floor 4000 2400
depot 200,200
hopper 150
supply 1000

start trunk 200,1200 900,1200
branch north from trunk 1200,800 1600,700 *gates
branch south from trunk 1150,1700 1750,1750 *gates

branch spiral from north 1900,250 2750,250 2750,900 2150,900 2150,350 2650,350
  2650,800 2250,800 2250,450 2550,450 2550,650 *bloom
branch wave from north 1950,1150 2300,1400 2600,1050 2900,1400 3200,1000 3700,1300
  3750,400 3200,300 3200,650 *bloom
branch vine from south 2100,1550 3750,1550 3750,1850 3000,1850 3000,1680 3300,1680 *bloom
branch root from south 2100,1900 2700,1900 2700,2230 500,2230 500,1700 850,1700 *bloom

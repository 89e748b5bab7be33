# The far branch is too long for spacing to balance, so a timer holds the near one.
floor 4000 2000
depot 200,200

start stem 300,1000 wait 400 900,1000
branch near from stem 1200,700 1500,700 wait 0..3000 *bang
branch far from stem 1200,1300 3700,1300 *bang

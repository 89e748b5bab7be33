# One run forks in two. The lower branch is much longer, but both end at the same moment.
floor 2400 1200
depot 150,150
hopper 60

start stem 200,600 800,600
branch upper from stem 1100,300 1900,300 *bang
branch lower from stem 1100,1000 2000,1000 2200,700 *bang

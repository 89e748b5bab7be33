Laying order
  0:00:01  upper  45 dominoes from 824,586 to 1900,300
  0:00:23  lower  106 dominoes from 2200,700 to 824,614
  0:01:07  stem   30 dominoes from 800,600 to 200,600

Refill stops
  0:00:00  load 1   for upper at 824,586
  0:00:05  load 60  for upper at 848,578
  0:00:31  load 60  for lower at 2032,919
  0:00:55  load 60  for lower at 1113,941

Arrival times
  stem at 800,600    0.586 s
  upper at 1900,300  1.894 s
  lower at 2200,700  1.894 s

Finales
  *bang                together, within 0 ms
    upper at 1900,300  1.894 s
    lower at 2200,700  1.894 s

Took 181 dominoes from the supply, and laid 181.
The cart drove 16 m in 0:01:16.
181 fell in 1.985 s, with at most 13 in motion at once.

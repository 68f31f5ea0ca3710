Ada after two years of dark dye: 300 mm long
Ada after a year without it: 450 mm long
Ada if she went blond today: 450 mm long
  a band from 186 to 222 mm, with a contrast of 45
  a band from 222 to 228 mm, with a contrast of 12
  a band from 258 to 264 mm, with a contrast of 13
  a band from 294 to 300 mm, with a contrast of 12
  a band from 330 to 336 mm, with a contrast of 12
  a band from 366 to 372 mm, with a contrast of 12
  a band from 402 to 408 mm, with a contrast of 12
  a band from 438 to 444 mm, with a contrast of 12
Bea bleached and dyed violet: 380 mm long
Bea after twenty washes: 404 mm long
Bea after a retouch that overlapped: 404 mm long
  a band from 24 to 36 mm, with a contrast of 56
Bea if the next one kept to the new roots: 428 mm long
  a band from 48 to 60 mm, with a contrast of 53
Bea if it were pulled through to the ends: 48 mm long
  a band from 24 to 48 mm, with a contrast of 50
  a break at 48 mm on day 120, which loses 380 mm

Ada after two years of dark dye: 300 mm long
Ada after a year without it: 450 mm long
Ada if she went blond today: 450 mm long
  a band from 186 to 222 mm, with a contrast of 45
  a band from 222 to 228 mm, with a contrast of 12
  a band from 258 to 264 mm, with a contrast of 13
  a band from 294 to 300 mm, with a contrast of 12
  a band from 330 to 336 mm, with a contrast of 12
  a band from 366 to 372 mm, with a contrast of 12
  a band from 402 to 408 mm, with a contrast of 12
  a band from 438 to 444 mm, with a contrast of 12
Ada if she had a correction to auburn: 450 mm long
  a band from 438 to 444 mm, with a contrast of 12
  a zone from 0 to 186 mm: bleach and a gloss
  a zone from 186 to 222 mm: bleach
  a zone from 222 to 228 mm: bleach and a booster
  a zone from 228 to 258 mm: bleach
  a zone from 258 to 264 mm: bleach and a booster
  a zone from 264 to 294 mm: bleach
  a zone from 294 to 300 mm: bleach and a booster
  a zone from 300 to 330 mm: bleach
  a zone from 330 to 336 mm: bleach and a booster
  a zone from 336 to 366 mm: bleach
  a zone from 366 to 372 mm: bleach and a booster
  a zone from 372 to 402 mm: bleach
  a zone from 402 to 408 mm: bleach and a booster
  a zone from 408 to 450 mm: bleach
  a shortfall from 438 to 444 mm, with a contrast of 11: too fragile
Bea bleached and dyed violet: 380 mm long
Bea after twenty washes: 404 mm long
Bea after a retouch that overlapped: 404 mm long
  a band from 24 to 36 mm, with a contrast of 56
Bea if the next one kept to the new roots: 428 mm long
  a band from 48 to 60 mm, with a contrast of 53
Bea if it were pulled through to the ends: 48 mm long
  a band from 24 to 48 mm, with a contrast of 50
  a break at 48 mm on day 120, which loses 380 mm

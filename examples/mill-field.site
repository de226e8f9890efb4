# Mill Field, trench 4. The site and its rates are invented.

occupation  800 BC to 50 BC  300 small Iron Age pottery
deposit     800 BC to 50 BC  30 cm
deposit     50 BC to 1200    35 cm  # Hillwash, with no finds of its own.
occupation  1200 to 1400     some small Medieval pottery  # The catalog settles how many.
occupation  1200 to 1400     30 large Medieval pottery
deposit     1200 to 1400     15 cm
plowing     1600 to 1974     20 cm
erosion     1850 to 1974     5 cm  leaving large

# Worms move small things often, and mostly down. Moles and rabbits move anything, but seldom.
burrowing  800 BC to 1974  small  0 to 25 cm   1.5 per century   up 3 cm   down 4 cm
burrowing  800 BC to 1974  small  25 to 60 cm  0.3 per century   up 2 cm   down 3 cm
burrowing  800 BC to 1974  all    0 to 50 cm   0.02 per century  up 20 cm  down 35 cm

interval  0 to 20 cm   Plowsoil
interval  20 to 32 cm  Spit 1
interval  32 to 45 cm  Spit 2
interval  45 to 60 cm  Spit 3
interval  60 to 75 cm  Spit 4
interval  75 to 90 cm  Spit 5

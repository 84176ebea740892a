# A short name, drummed quickly between two villages that can almost see each other.
title   A son, born on the threshing floor
pulse   125
river   340

name    Weimo Niyau = / L . H \

praise  flail  = L L H . L L      # The grain is coming in.
praise  chaff  = H H \ . . .      # Let the wind take what is bad.
praise  goat   = . H H H L .      # He shouts already.
praise  store  = L / . L L H      # The granary is full to the thatch.

indigo  flail x3 chaff
ochre   goat x2 store x2 chaff

# A first child, born to the ferry house in the rainy season.
title   A daughter, born in the first rains

# The drums have four words: H is "ni", L is "mo", / is "wei" and \ is "yau".
name    Nimowei Yaumoni = H L / . \ L H

praise  rain   = H H . H H L . .    # The roof is talking.
praise  ferry  = L L . / L . L L    # Her mother crosses everyone over.
praise  heron  = . H \ . H H \ .    # May she stand long in the shallows.
praise  millet = . L L H . L L /    # There will be enough.

indigo  rain x2 heron x2
ochre   ferry x3 millet

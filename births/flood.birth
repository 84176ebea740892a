# A long name for a long-awaited child, drummed slowly across the flooded valley.
title   A child, born after nine floods
pulse   170
river   900

name    Momowei Niniyau Moni = L L / . H H \ . L H

praise  waiting  = L L . . L L . . / /     # Nine times the water rose.
praise  elders   = H H L . H H L . \ L     # The old ones said it would be so.
praise  lamp     = . . H H . . H / H .     # Put a lamp in every boat.
praise  hippo    = L L L . \ L . L L .     # Even the hippo has come to look.

indigo  waiting x2 elders
ochre   lamp x2 hippo x2

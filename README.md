# Rural water shuttle plan

A library for C programs. It works out the water flow that a fire company's tankers can sustain at a
property without hydrants, and what limits it.

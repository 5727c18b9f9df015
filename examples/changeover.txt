# Load the ship from TK-1, and then change over to TK-2.
allow TK-1 -> JETTY
allow TK-2 -> JETTY

initially unknown V9   # its indicator is broken
initially closed *

close V9
open V1
open V5
start P1               # too soon: V7 is still closed
open V7
open V3                # too soon: V1 is still open
close V1

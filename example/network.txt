# Each line gives the least distance allowed between a worksite and a possession's limit.
# The markers below it are on that line.

line "Down Main" 220y
marker "Ashby Junction"   10m00ch
marker "Barrow Viaduct"   11m20ch
marker "Cotes Crossing"   12m34ch
marker "Dishley Tunnel"   13m60ch
marker "King's Meadow"    15m00ch

line "Up Main" 220y
marker "Ashby Junction"   10m00ch
marker "Barrow Viaduct"   11m20ch
marker "Cotes Crossing"   12m34ch
marker "Dishley Tunnel"   13m60ch
marker "King's Meadow"    15m00ch

line "Quarry Branch" 110y
marker "Ashby Junction"    0m00ch
marker "Mill Lane"         1m15ch
marker Quarry              2m40ch

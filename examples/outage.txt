# All five servers answer, so the leader sends fragments.
elect A
put hall 4MB
put street "Rathausplatz 1"

# With two servers down, fragments aren't safe, and the leader sends full copies.
crash D E
put dock 2MB
restart D E
wait 1s

# The leader crashes before it hears that this update arrived. Its successor rebuilds it.
send hall 4MB
crash A
wait 5ms
elect B
wait 1s
restart A
wait 1s

# This one reaches a single follower. Replies prove that it was never committed.
split B C
send street "Rathausplatz 2"
crash B
wait 5ms
heal
elect C
wait 1s
restart B
wait 1s

# Any three servers can give every tile back.
crash A C

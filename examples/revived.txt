# An update that one leader discards and the next commits. The timing is for the default seed.
elect A
wait 1s

# The update reaches B and C, and A crashes before it's committed.
split A B C
send hall 9
crash A
wait 5ms

# D and E tell B that they have none of it, so B discards it.
split A C
elect B
wait 12ms

# B is cut off before it commits anything. A still has the update, and wins its second election.
split B
restart A
elect A
elect A

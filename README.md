# The Other Tent

A party game for three to eight friends, served over TCP to any line-by-line client.

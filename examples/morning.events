# Ann and Bob listen at the same moments, and their tower carries one page in each.
0 background bob
1 data ann
2 voice ann
# Ann has moved to the next tower.
22 answer ann bridge

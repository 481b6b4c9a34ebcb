
275492105 6967 5 3 6670
1

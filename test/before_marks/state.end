
1889664829 13355 32 2 5196
